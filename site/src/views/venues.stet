// How a case stands with the neighbours, and the buttons that record their answers.
import ../changing
import ../deciding
import ../rules/cases { Case }
import ../rules/neighbours { Enquiry, by_answer }
import ../state
import ../words/dates { span_text }
import ../words/places { spaces_text }
import ../words/reasons { reply_text }

pub view Venues(case: Case) {
  live enquiries = state.desk.told.neighbours.enquiries(case.bookings)
    .filter(it => not state.marae.is_closed(it.request.spot))

  for group in by_answer(@enquiries) key (group[0].request.spot.venue, group[0].request.is_firm) {
    <section class="enquiry">
      <ul>
        for enquiry in group key enquiry.request.booking { <Standing enquiry={enquiry}/> }
      </ul>
      <VenueAnswers enquiries={group.filter(it => can_be_answered(case, it))}/>
    </section>
  }
}

// Like any decision, an answer is for the bookings that are ticked. They can't be while an offer
// is held.
fn can_be_answered(case: Case, enquiry: Enquiry) -> Bool {
  not enquiry.request.spot.span.has_passed(state.today)
    and (case.has_hold() or deciding.chosen.any(it => it.id == enquiry.request.booking))
}

view Standing(enquiry: Enquiry) {
  live request = enquiry.request

  <li>
    <span class="reply" class.confirmed={enquiry.reply == :confirmed}>
      {reply_text(state.marae, enquiry)}
    </span>
    " "
    <small class="muted">
      "{spaces_text(state.marae, @request.spot.spaces)} for {@request.title}, {span_text(@request.spot.span)}"
    </small>
  </li>
}

// In a call, which may cover several cases, `about` says which one these buttons answer for.
pub view VenueAnswers(enquiries: [Enquiry], about: Str? = none) {
  live unconfirmed = enquiries.filter(it => it.reply != :confirmed)

  if enquiries.is_empty() { return }
  <div class="actions">
    if about is some(titles) { <small class="muted">"{titles}:"</small> }
    if not @unconfirmed.is_empty() {
      <button
        class="small"
        aria-label={about.map(it => "The venue said yes: {it}")}
        on.click={deciding.note_venue_yes(@unconfirmed)}
      >
        "The venue said yes"
      </button>
    }
    <button
      class="small"
      aria-label={about.map(it => "The venue can't take them: {it}")}
      on.click={changing.note_venue_closed(enquiries.map(it => it.request.spot))}
    >
      "The venue can't take them"
    </button>
  </div>
}
