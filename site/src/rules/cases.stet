// The queue. A case is a party that a tangihanga has touched. Cases aren't stored, but are worked
// out afresh from the diary, which is how an extension comes to reopen just the right ones.
import ./booking { Booking, BookingId, PartyId, sets_out_no_sooner, sets_out_on }
import ./diary { Diary }
import ./grounds { Grounds, Obstacle }
import ./span { day_of }
import ./spot { home }
import ./tangihanga { Tangihanga, TangihangaId }

// A booking that could share the grounds is in trouble too, until its family has agreed to. One
// that has lost its date is given as must_move for as long as something is still in its way.
pub type Trouble = must_move(Obstacle) | lost_date | could_share(TangihangaId) | needs_date

pub table Stage | label: Str {
  to_decide     | "To decide"
  held          | "Awaiting an answer"
  venue         | "Waiting on the venue"
  apart         | "Linked, but apart"
  waiting       | "Waiting for a date"
  settled       | "Settled"
}

pub data Case {
  key party: PartyId,
  // These are in the order that they were to begin when they were linked.
  bookings: List<Booking>,
  // Its linked bookings that are over. They need no decision, but may have been left behind.
  past: List<Booking>,
  stage: Stage,
  // The day when the first of its guests set out, and from where, if that's known.
  departure: Int,
  travel_from: Text,
  // Whether its bookings have failed to move together. This can be so at any stage.
  is_flagged: Bool,
}

pub fn trouble(grounds: Grounds, booking: Booking, today: Int) -> Trouble? {
  claim (result is none) == not is_in_trouble(grounds, booking, today)

  if booking.standing != :on { return none }
  if grounds.obstacle(booking.gathering.needs.kind, booking.spot) is some(obstacle) {
    return :must_move(obstacle)
  }

  if booking.has_lost_its_date(today) { return :lost_date }
  if grounds.tangihanga.first_where(it => is_unagreed(booking, it)) is some(host) {
    return :could_share(host.id)
  }

  if booking.needs_date { :needs_date } else { none }
}

pub fn must_move(grounds: Grounds, booking: Booking, today: Int) -> Bool {
  trouble(grounds, booking, today) is some(:must_move(_) | :lost_date)
}

fn is_unagreed(booking: Booking, host: Tangihanga) -> Bool {
  host.is_during(booking.spot) and not booking.has_agreed_to(host)
}

spec fn is_in_trouble(grounds: Grounds, booking: Booking, today: Int) -> Bool {
  booking.standing == :on
    and (not grounds.allows(booking.gathering.needs.kind, booking.spot)
      or (booking.was_barred and day_of(booking.spot.span.last) < today)
      or booking.needs_date
      or any it in grounds.tangihanga {
        it.is_during(booking.spot) and not booking.has_agreed_to(it)
      })
}

// Whether a funeral's own days have come over what's held for a booking, or else over a spot where
// it agreed to share just the preparation or clearing up.
pub fn is_overtaken(grounds: Grounds, booking: Booking) -> Bool {
  if booking.held is some(held) {
    return grounds.funerals_during(held).any(id => not booking.offered_funerals.has(id))
  }

  grounds.tangihanga.any(it => booking.beside.has(it.id) and not booking.has_agreed_to(it))
}

// Every case, starting with those whose guests set out soonest.
pub fn queue(diary: Diary, today: Int) -> List<Case> {
  spec to_come = diary.bookings.filter(it => not is_over(diary.grounds, it, today))
  claim every at in 1..result.size { result[at - 1].departure <= result[at].departure }
  claim every case in result { is_true_to_its_bookings(diary.grounds, case, today) }
  claim every case in result {
    every it in case.bookings { to_come.has(it) and it.party == case.party }
  }

  claim every case in result {
    every it in to_come {
      if it.party == case.party { case.bookings.has(it) }
    }
  }

  claim every case in result {
    every it in diary.bookings {
      if it.party == case.party { case.past.has(it) == is_over(diary.grounds, it, today) }
    }
  }

  claim every it in to_come {
    if is_touched(diary, it, today) {
      any case in result { case.party == it.party }
    }
  }

  current = diary.bookings.filter(it => not is_over(diary.grounds, it, today))
  over = diary.bookings.filter(it => is_over(diary.grounds, it, today))
  prove every it in diary.bookings { over.has(it) == is_over(diary.grounds, it, today) }

  var cases = List<Case>()
  for done, booking in current {
    invariant every case in cases {
      (every it in case.bookings { current.has(it) and it.party == case.party })
        and every it in current { it.party != case.party or case.bookings.has(it) }
    }

    invariant every case in cases {
      every it in diary.bookings {
        if it.party == case.party { case.past.has(it) == over.has(it) }
      }
    }

    invariant every it in current[..done] {
      if is_touched(diary, it, today) {
        any case in cases { case.party == it.party }
      }
    }

    if cases.any(it => it.party == booking.party) { continue }
    if is_touched(diary, booking, today) {
      cases.push(case_of(diary.grounds, current, over, booking.party, today))
    }
  }

  cases.sort_by(case => (case.departure, case.bookings[0].spot.span.first))
  cases
}

// Whether a booking is in a case, at any stage, and isn't over.
pub fn is_queued(diary: Diary, id: BookingId, today: Int) -> Bool {
  queue(diary, today).any(case => case.bookings.any(it => it.id == id))
}

fn is_touched(diary: Diary, booking: Booking, today: Int) -> Bool {
  has_history(booking)
    or booking.is_unconfirmed()
    or trouble(diary.grounds, booking, today) is not none
    or diary.bookings.any(other => other.party == booking.party and not are_in_step(booking, other))
}

fn case_of(
  grounds: Grounds,
  current: [Booking],
  over: [Booking],
  party: PartyId,
  today: Int,
) -> Case {
  claim result.party == party and is_true_to_its_bookings(grounds, result, today)
  claim every it in result.bookings { current.has(it) and it.party == party }
  claim every it in current {
    if it.party == party { result.bookings.has(it) }
  }

  claim result.past == over.filter(it => it.party == party)

  bookings = current.filter(it => it.party == party).sorted_by(it => it.linked_at)
  past = over.filter(it => it.party == party)
  is_flagged = bookings.any(
    a => bookings.any(b => not are_in_step(a, b)) or past.any(b => not are_in_step(a, b))
  )
  soonest = bookings.filter(it => it.expects_guests()).min_by(it => it.departure())
    else bookings.min_by(it => it.departure())
    else panic("a case has a booking")
  Case {
    party,
    stage: stage_of(grounds, bookings, is_flagged, today),
    departure: soonest.departure(),
    travel_from: soonest.gathering.travel_from,
    bookings,
    past,
    is_flagged,
  }
}

spec fn is_true_to_its_bookings(grounds: Grounds, case: Case, today: Int) -> Bool {
  (case.stage == :to_decide)
      == (any it in case.bookings { is_in_trouble(grounds, it, today) and it.held is none })
    and (case.stage is :to_decide | :held
      or every it in case.bookings { not is_in_trouble(grounds, it, today) })
    and (case.stage == :to_decide
      or (case.stage == :held) == any it in case.bookings { it.held is not none })
    and (case.stage is :to_decide | :held
      or (case.stage == :venue) == any it in case.bookings { it.is_unconfirmed() })
    and (case.stage != :settled
      or (not case.is_flagged and every it in case.bookings { it.standing != :waiting }))
    and (every it in case.bookings { sets_out_no_sooner(it, case.departure) })
    and if any it in case.bookings { it.standing == :on or it.held is not none } {
      any it in case.bookings { sets_out_on(it, case.departure) }
    } else {
      (every it in case.bookings { case.departure <= it.departure() })
        and any it in case.bookings { case.departure == it.departure() }
    }
    and case.is_flagged != (every a in case.bookings {
      (every b in case.bookings { moved_together(a, b) })
        and every b in case.past { moved_together(a, b) }
    })
}

pub spec fn moved_together(a: Booking, b: Booking) -> Bool {
  a.standing == b.standing
    and (a.standing != :on
      or (a.spot.venue == b.spot.venue
        and a.spot.span.first - b.spot.span.first == a.linked_at - b.linked_at))
}

fn stage_of(grounds: Grounds, bookings: [Booking], is_flagged: Bool, today: Int) -> Stage {
  if bookings.any(it => needs_deciding(grounds, it, today)) { return :to_decide }
  if bookings.any(it => it.held is not none) { return :held }
  if bookings.any(it => it.is_unconfirmed()) { return :venue }
  if is_flagged { return :apart }
  if bookings.any(it => it.standing == :waiting) { :waiting } else { :settled }
}

pub fn are_in_step(a: Booking, b: Booking) -> Bool {
  if a.standing != :on or b.standing != :on { return a.standing == b.standing }
  a.spot.venue == b.spot.venue and a.shift() == b.shift()
}

fn has_history(booking: Booking) -> Bool {
  booking.standing != :on or booking.held is not none or booking.first_spot is not none
}

// A gathering that lost its place, or the offer of a later one, still needs a new one after its own
// date has passed, unless the secretary has said that it went ahead. So may one whose neighbour
// never confirmed.
pub fn is_over(grounds: Grounds, booking: Booking, today: Int) -> Bool {
  if not booking.has_passed(today) { return false }
  if booking.held is not none or booking.standing == :waiting { return false }
  if booking.went_ahead or booking.standing == :cancelled { return true }
  if booking.has_lost_its_date(today) or booking.needs_date or booking.is_unconfirmed() {
    return false
  }

  has_agreed = not grounds.tangihanga.any(it => is_unagreed(booking, it))
  match grounds.obstacle(booking.gathering.needs.kind, booking.spot) {
    none => has_agreed or not booking.was_offered
    // One that has shared the grounds as agreed isn't brought back by a later change of tikanga.
    some(:may_not_share(_)) => has_agreed
    some(:set_aside(_) | :venue_closed) => false
  }
}

// Whether all that's left is to ask if it went ahead, at a neighbour that never confirmed.
pub fn has_passed_unconfirmed(grounds: Grounds, booking: Booking, today: Int) -> Bool {
  booking.is_unconfirmed()
    and booking.has_passed(today)
    and booking.held is none
    and not booking.went_ahead
    and trouble(grounds, booking, today) is none
}

// Whether one of its bookings is to be decided again, after something had been offered or agreed.
pub fn Case.is_reopened(self, grounds: Grounds, today: Int) -> Bool {
  @bookings.any(
    it => needs_deciding(grounds, it, today)
      and (it.first_spot is not none or it.lost_hold is not none)
  )
}

pub fn needs_deciding(grounds: Grounds, booking: Booking, today: Int) -> Bool {
  booking.held is none and trouble(grounds, booking, today) is not none
}

// All of its bookings, whether they're over or not, in the order that they were to begin.
pub fn Case.whole_party(self) -> List<Booking> { (@past + @bookings).sorted_by(it => it.linked_at) }

pub fn Case.has_hold(self) -> Bool { @bookings.any(it => it.held is not none) }

// Its spaces are set aside, a neighbour has turned it down, or the tikanga keeps it off the
// grounds. That last doesn't count if it had agreed to share them, and was over before it was
// barred. Or one of those was so when its date passed. None of them counts once it has passed, and
// the secretary has said that it went ahead.
pub spec fn is_displaced(grounds: Grounds, booking: Booking, today: Int) -> Bool {
  spot = booking.spot
  booking.standing == :on
    and not (booking.went_ahead and booking.held is none and day_of(spot.span.last) < today)
    and ((booking.was_barred and day_of(spot.span.last) < today)
      or (any it in grounds.tangihanga { it.takes(spot) })
      or (spot.venue != home and grounds.marae.is_closed(spot))
      or (not grounds.marae.tikanga.may_share.has(booking.gathering.needs.kind)
        and any it in grounds.tangihanga {
          it.is_during(spot) and (day_of(spot.span.last) >= today or not booking.has_agreed_to(it))
        }))
}

// A booking that has been displaced is never out of the queue, or shown as settled.
pub proof fn nobody_is_forgotten(diary: Diary, today: Int, booking: Booking) {
  require diary.bookings.has(booking) and is_displaced(diary.grounds, booking, today)
  claim any case in queue(diary, today) {
    case.bookings.has(booking) and (case.stage == :to_decide or case.stage == :held)
  }

  // It's in trouble, and its date going by doesn't end that.
  prove is_in_trouble(diary.grounds, booking, today)
  prove not is_over(diary.grounds, booking, today)
}

// A booking that's still to come has moved together with each that it's linked to, even one whose
// date has passed, or is in a flagged case.
pub proof fn together_or_flagged(diary: Diary, today: Int, a: Booking, b: Booking) {
  require diary.bookings.has(a) and diary.bookings.has(b) and a.party == b.party
  require day_of(a.spot.span.last) >= today
  claim moved_together(a, b) or any case in queue(diary, today) {
    case.is_flagged
      and case.bookings.has(a)
      and (case.bookings.has(b) or (case.past.has(b) and day_of(b.spot.span.last) < today))
  }
}
