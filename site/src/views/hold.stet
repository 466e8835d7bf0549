// What's being held for a case, the answers that can end the hold, and those for a date that has
// passed.
import icons { Icon }
import ../deciding
import ../rules/booking { Booking, PartyId }
import ../rules/cases { Case, has_passed_unconfirmed, needs_deciding }
import ../state
import ../words/places { listed, spot_text }
import ../words/reasons { contacts_text, during_the_funeral }

pub view Hold(case: Case) {
  live offered = case.bookings.filter(it => it.held is not none)
  live undecided = case.bookings.filter(it => needs_deciding(state.grounds, it, state.today))

  <section class="hold">
    <h3><Icon name={icons.lock}/>"Held for {contacts_text(@offered)} alone, until they answer"</h3>
    <ul>
      for booking in @offered {
        spot = booking.held else continue
        <li>
          if case.whole_party().size > 1 { <b>"{booking.gathering.title}: "</b> }
          {spot_text(state.marae, spot)}
          if not state.grounds.alongside(spot).is_empty() { ", alongside the tangihanga" }
        </li>
      }
    </ul>
    if not @undecided.is_empty() {
      <p>
        "Once they've answered, there's still {listed(@undecided.map(it => it.gathering.title))} to decide."
      </p>
    }
    if state.diary.has_passed_offer(case.party, state.today) {
      <PassedOffer party={case.party} offered={@offered}/>
    } else {
      <Answers party={case.party} offered={@offered}/>
    }
  </section>
}

view Answers(party: PartyId, offered: [Booking]) {
  if offered.any(it => state.desk.told.families.has_missed_a_funeral(state.grounds, it)) {
    <p class="caution">
      "{during_the_funeral} Tell them, and mark the call as made, or a yes won't cover that."
    </p>
  }
  <div class="actions">
    <button class="primary" on.click={deciding.answer(party, :yes)}>"They said yes"</button>
    <button on.click={deciding.answer(party, :no)}>"They said no"</button>
    <button class="ghost" on.click={deciding.release(party)}>"Withdraw the offer"</button>
  </div>
}

view PassedOffer(party: PartyId, offered: [Booking]) {
  live to_come = offered.filter(it => not it.has_passed_offer(state.today))

  <p class="caution">
    "Its date has passed. Did it go ahead?"
    if not @to_come.is_empty() {
      " If so, {listed(@to_come.map(it => it.gathering.title))} will be booked too."
    }
  </p>
  <DidItGoAhead
    on.answer={deciding.answer(party, if value { :went_ahead } else { :still_need_date })}
  />
}

// One question is asked at a time, and an offer's comes first.
pub view PassedUnconfirmed(case: Case) {
  live passed = case.bookings.filter(it => has_passed_unconfirmed(state.grounds, it, state.today))

  if @passed.is_empty() or state.diary.has_passed_offer(case.party, state.today) { return }
  <section class="hold">
    <p class="caution">
      "The venue never confirmed {listed(@passed.map(it => it.gathering.title))}. Its date has passed. Did it go ahead?"
    </p>
    <DidItGoAhead on.answer={deciding.answer_for_unconfirmed(case.party, value)}/>
  </section>
}

view DidItGoAhead(on.answer: Bool) {
  <div class="actions">
    <button on.click={on.answer(true)}>"It went ahead"</button>
    <button on.click={on.answer(false)}>"They still need a date"</button>
  </div>
}
