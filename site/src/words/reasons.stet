// Why a booking is in the queue, and why it can't have a spot, in words.
import ../rules/booking { Booking }
import ../rules/cases { Case, trouble }
import ../rules/grounds { Grounds }
import ./dates { relative_day_text }

pub fn case_title(case: Case) -> Text { case.bookings.map(it => it.gathering.title).join(" + ") }

pub fn departure_text(case: Case, today: Int) -> Text {
  first = case.bookings.min_by(it => it.departure()) else panic("a case has a booking")
  from = if first.gathering.travel_from.is_empty() {
    ""
  } else {
    " from {first.gathering.travel_from}"
  }

  verb = if case.departure < today { "were to set out" } else { "set out" }
  "Guests {verb}{from} {relative_day_text(case.departure, today)}"
}

pub fn must_move(grounds: Grounds, booking: Booking) -> Bool {
  trouble(grounds, booking) is some(:must_move(_))
}
