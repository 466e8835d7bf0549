// One case: its bookings, what's wrong with them, and whatever is to be done next.
import icons { Icon }
import ../deciding
import ../rules/booking { Booking }
import ../rules/cases { Case, trouble }
import ../state
import ../words/places { spot_text }
import ../words/reasons { case_title, needs_text, trouble_text }
import ./calls { CallList }
import ./hold { Hold, PassedUnconfirmed }
import ./options { Options }
import ./queue { Badges }
import ./venues { Venues }

pub view CasePanel(case: Case) {
  <article id="case" class="sheet case" tabindex="-1" aria-label="The open case">
    <header>
      <h2 id="case-title">{case_title(case)}</h2>
      <Badges case={case}/>
      if case.stage != :to_decide and deciding.next_case is some(next) {
        <button class="small next" on.click={deciding.go_to_case(next.party)}>
          "Next to decide"<Icon name={icons.arrow_right}/>
        </button>
      }
    </header>
    <ul class="bookings">
      for booking in case.whole_party() { <BookingSummary booking={booking} case={case}/> }
    </ul>
    if case.is_flagged {
      <div class="alert warning flag" role="alert">
        <span>
          "These bookings are linked, but haven't moved together. Bring them back together, or unlink them if that's what the whānau want."
        </span>
        <button class="small" disabled={case.has_hold()} on.click={deciding.unlink(case.party)}>
          "Unlink them"
        </button>
      </div>
    }
    <Venues case={case}/>
    <PassedUnconfirmed case={case}/>
    if case.has_hold() {
      <Hold case={case}/>
    } else if case.stage == :settled {
      <details><summary>"Change this arrangement"</summary><Options case={case}/></details>
    } else {
      <Options case={case}/>
    }
    <CallList
      calls={state.calls.filter(call => case.whole_party().any(it => call.is_about(it.id)))}
    />
  </article>
}

view BookingSummary(booking: Booking, case: Case) {
  live gathering = booking.gathering
  live is_linked = case.whole_party().size > 1

  <li>
    if @is_linked and case.has_hold() {
      <strong>{@gathering.title}</strong>
    } else if @is_linked {
      <label class="choice">
        <input
          type="checkbox"
          aria-label="Include {@gathering.title}"
          checked={deciding.chosen.any(it => it.id == booking.id)}
          on.change={deciding.choose(booking.id, checked)}
        />
        <strong>{@gathering.title}</strong>
      </label>
    }
    <p class="spot" class.struck={booking.standing != :on}>
      {spot_text(state.marae, booking.spot)}
    </p>
    <p class="muted details">
      "{needs_text(@gathering.needs)} · {@gathering.contact} {@gathering.phone}"
    </p>
    if not @gathering.note.is_empty() { <p class="muted"><i>{@gathering.note}</i></p> }
    <Position booking={booking} is_past={case.past.has(booking)}/>
    if booking.first_spot is some(first) and first != booking.spot {
      <p class="muted history">"First booked for {spot_text(state.marae, first)}"</p>
    }
    if booking.lost_hold is some(lost) {
      <p class="muted history">"We had to withdraw the offer of {spot_text(state.marae, lost)}"</p>
    }
  </li>
}

view Position(booking: Booking, is_past: Bool) {
  if booking.went_ahead and booking.standing == :on {
    <p class="position">"Recorded as having gone ahead."</p>
  } else if is_past and booking.standing == :on {
    <p class="position">"Its date has passed. If it didn't go ahead, it can still move."</p>
  } else if trouble(state.grounds, booking, state.today) is some(found) {
    <p class="position" class.trouble={found is :must_move(_) | :lost_date}>
      {trouble_text(state.grounds, booking, found)}
    </p>
    if found is :must_move(_) and booking.has_lost_its_date(state.today) {
      <p class="position trouble">{trouble_text(state.grounds, booking, :lost_date)}</p>
    }
  } else if booking.standing == :waiting {
    <p class="position">"Waiting for a new date. Its spaces have been freed."</p>
  } else if booking.standing == :cancelled {
    <p class="position">"Cancelled. Its spaces have been freed."</p>
  } else if booking.is_unconfirmed() {
    <p class="position">"Agreed, if the venue confirms."</p>
  } else if booking.first_spot is none {
    <p class="position">"Nothing is in the way of this booking."</p>
  } else if state.grounds.alongside(booking.spot).is_empty() {
    <p class="position agreed">"Agreed."</p>
  } else {
    <p class="position agreed">"Agreed, sharing the grounds with the tangihanga."</p>
  }
}
