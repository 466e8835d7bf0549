// What the page knows. The desk is saved in the browser, and all else is worked out from it.
import locale
import storage
import time
import ./example { example_desk }
import ./rules/booking { PartyId }
import ./rules/cases

pub var today = current_day()

// The area :unsent outlasts a browser that's killed.
live store = storage.slot("desk", example_desk(@today), area: :unsent)

pub live desk = @store.value
pub live diary = @desk.diary
pub live grounds = @diary.grounds
pub live marae = @grounds.marae
pub live queue = cases.queue(@diary, @today)

var chosen_party: PartyId? = none

// Until a case is chosen, it's the most pressing.
pub live open_case =
  @queue.first_where(it => it.party == @chosen_party) else @queue.min_by(it => Int(it.stage))

pub fn choose_case(party: PartyId?) { @chosen_party = party }

fn current_day() -> Int {
  now = Clock.now()
  (locale.local_date(now) else time.date(now)).day_number()
}

// The page may be left open for all the days of a tangihanga.
task follow_the_date {
  loop {
    await sleep(1m)
    @today = current_day()
  }
}
