// How each booking stands, as its family should be told it. What a family does know is in
// families.stet.
import ./booking { Booking }
import ./cases { has_passed_unconfirmed, is_over, needs_deciding, trouble }
import ./diary { Diary }
import ./grounds { Grounds }
import ./span { day_of }
import ./spot { Spot }

// What a family should know about one of its bookings.
pub type News =
  | going_ahead(Spot)
  | awaiting_venue(Spot)
  | must_move
  | could_share
  | linked_in_doubt
  | offered(spot: Spot, is_alongside: Bool)
  // Some of what's held for its party has passed. The spot is this booking's part.
  | offer_passed(Spot)
  | passed_unconfirmed(Spot)
  | waiting
  | cancelled

pub fn News.place(self) -> Spot? {
  match self {
    :going_ahead(spot)
      | :awaiting_venue(spot)
      | :offered(spot, _)
      | :offer_passed(spot)
      | :passed_unconfirmed(spot) => spot
    else => none
  }
}

pub fn news_of(diary: Diary, booking: Booking, today: Int) -> News {
  claim if result is :offered(spot, _) { day_of(spot.span.last) >= today }

  if booking.held is some(spot) {
    if booking.has_passed_offer(today) or diary.has_passed_offer(booking.party, today) {
      return :offer_passed(spot)
    }

    return :offered(spot, not diary.grounds.alongside(spot).is_empty())
  }

  if booking.standing == :waiting { return :waiting }
  if booking.standing == :cancelled { return :cancelled }
  if is_over(diary.grounds, booking, today) { return :going_ahead(booking.spot) }
  if has_passed_unconfirmed(diary.grounds, booking, today) {
    return :passed_unconfirmed(booking.spot)
  }

  match trouble(diary.grounds, booking, today) {
    some(:must_move(_) | :lost_date) => :must_move
    some(:could_share(_)) => :could_share
    some(:needs_date) => :waiting
    none if has_undecided_link(diary, booking, today) => :linked_in_doubt
    none if booking.is_unconfirmed() => :awaiting_venue(booking.spot)
    none => :going_ahead(booking.spot)
  }
}

fn has_undecided_link(diary: Diary, booking: Booking, today: Int) -> Bool {
  party = diary.bookings.filter(it => it.party == booking.party)
  party.any(
    it => needs_deciding(diary.grounds, it, today) and not is_over(diary.grounds, it, today)
  )
}

// A place that it has to leave, or that it has been to, is no longer waiting on anyone.
pub fn unconfirmed_places(grounds: Grounds, booking: Booking, today: Int) -> List<Spot> {
  claim if booking.held is some(held) and booking.lacks_yes_for(held) { result.has(held) }
  claim if booking.is_unconfirmed()
      and not booking.went_ahead
      and trouble(grounds, booking, today) is none {
    result.has(booking.spot)
  }

  booking.places().filter(
    spot => booking.lacks_yes_for(spot)
      and (booking.held == spot
        or (trouble(grounds, booking, today) is none and not booking.went_ahead))
  )
}
