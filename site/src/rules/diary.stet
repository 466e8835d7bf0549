// The marae's diary. Only this module can change a booking, and every function here has to keep the
// claims on Diary, as does a diary that's read from the browser's storage or from a file.
import json { Json }
import ./booking { Booking, BookingId, Gathering, PartyId, Standing, Terms, has_yes }
import ./grounds { Grounds }
import ./objection { Objection, breaks_the_rules, keeps_the_rules, rival, unsuitable }
import ./span { day_of }
import ./spot { Spot, home }
import ./tikanga { Kind }

part older/bookings

pub type Diary { pub readonly grounds: Grounds, pub readonly bookings: List<Booking>, next_id: Int }
  // No space or time that's set aside for a tangihanga is on offer to anyone. Nor is a spot that
  // the tikanga rules out, or that a neighbour has said is closed.
  claim every booking in @bookings {
    if booking.held is some(held) { @grounds.allows(booking.gathering.needs.kind, held) }
  }
  // What's held for one booking is neither held for another nor booked by another.
  // allow(slow-guard): a marae's diary has some hundreds of bookings.
  claim every a in @bookings {
    every b in @bookings {
      if a.id != b.id and a.held is some(held) { not b.blocks(held) }
    }
  }
  // No space is booked twice at once.
  // allow(slow-guard): as above.
  claim every a in @bookings {
    every b in @bookings {
      if a.id != b.id and a.standing == :on { not b.occupies(a.spot) }
    }
  }
  // allow(slow-guard): as above.
  claim every later in 0..@bookings.size {
    every earlier in 0..later { @bookings[earlier].id != @bookings[later].id }
  }
  claim every booking in @bookings { Int(booking.id) < @next_id and Int(booking.party) < @next_id }
  // No family has agreed to share the grounds with a tangihanga that's yet to be entered.
  claim every booking in @bookings {
    every host in booking.beside { Int(host) < @grounds.next_id }
  }
  // While two bookings stay linked, nothing changes how far apart they're meant to be, so nothing
  // can pass off two that have parted as being together.
  claim every method { keeps_links_as_measured(old @bookings, @bookings) }
  // Only add and revise can put a booking where it may not be, if it was taken beforehand.
  claim every method except [add, revise] { enters_only_where_allowed(old self, self) }
  // Deciding a case never changes what's set aside, the places or the tikanga.
  claim every method except [change_grounds] { @grounds == old @grounds }
  // Nothing else makes a booking count as having gone ahead, or lets it keep that in another spot.
  claim every method except [mark_gone_ahead] { marks_no_more(old @bookings, @bookings) }
  // However else an offer ends, only a yes forgets that it was made.
  claim every method except [accept] { forgets_no_offer(old @bookings, @bookings) }
  // Only a move, or noting what's still to come, forgets that a booking couldn't stay where it is.
  claim every method except [accept, revise, note_barred] {
    forgets_no_bar(old @bookings, @bookings)
  }
  // The day of a booking that's waiting or cancelled is the one that its family is told is off. So
  // it only changes when the booking is on again, with its spaces kept for it.
  claim every method { keeps_days_that_are_off(old @bookings, @bookings) }
  // Nothing else gives a booking a neighbour's yes, widens one, or brings back one that has ended.
  claim every method except [note_yes, confirm_agreed_moves] {
    gains_no_yes(old @bookings, @bookings)
  }
  // No booking is lost, unless it's deleted.
  claim every method except [remove] {
    old @bookings.size <= @bookings.size
      and every at, before in old @bookings { @bookings[at].id == before.id }
  }

pub Diary is Json

// One booking's part in an alternative.
pub data Move { booking: BookingId, spot: Spot }

// A booking that was taken before a tangihanga was known of can be entered in its spaces. It then
// joins the queue, like any other that has to move.
pub type Taken = now | before_tangihanga

// Why a booking can't be corrected to a date, however free that is.
pub type DateRefusal = is_waiting | is_cancelled | would_be_over

spec fn keeps_links_as_measured(before: [Booking], after: [Booking]) -> Bool {
  every a in before {
    every b in before {
      every a_now in after {
        every b_now in after {
          if a.id == a_now.id
              and b.id == b_now.id
              and a.party == b.party
              and a_now.party == b_now.party {
            a_now.linked_at - b_now.linked_at == a.linked_at - b.linked_at
          }
        }
      }
    }
  }
}

spec fn marks_no_more(before: [Booking], after: [Booking]) -> Bool {
  every now in after {
    not now.went_ahead
      or any it in before { it.id == now.id and it.went_ahead and it.spot == now.spot }
  }
}

spec fn forgets_no_offer(before: [Booking], after: [Booking]) -> Bool {
  every was in before {
    every now in after { now.id != was.id or now.was_offered or not was.was_offered }
  }
}

spec fn forgets_no_bar(before: [Booking], after: [Booking]) -> Bool {
  every was in before {
    every now in after { now.id != was.id or now.was_barred or not was.was_barred }
  }
}

spec fn keeps_days_that_are_off(before: [Booking], after: [Booking]) -> Bool {
  every was in before {
    every now in after {
      now.id != was.id
        or now.standing == :on
        or day_of(now.spot.span.first) == day_of(was.spot.span.first)
    }
  }
}

spec fn gains_no_yes(before: [Booking], after: [Booking]) -> Bool {
  every now in after {
    (now.standing != :on and now.held is none)
      or (now.spot_yes is none and now.held_yes is none)
      or any was in before { was.id == now.id and has_no_more_yes(was, now) }
  }
}

spec fn has_no_more_yes(was: Booking, now: Booking) -> Bool {
  (if now.standing == :on and now.spot_yes is some(yes) {
    has_yes(was, yes)
      or (was.standing == :on
        and was.spot_yes is some(wider)
        and wider.covers(yes.spot, yes.guests))
  })
    and if now.held is not none and now.held_yes is not none {
      was.held == now.held and was.held_yes == now.held_yes
    }
}

// A booking that's on is where the grounds allow it, unless it was on in that spot already.
pub spec fn enters_only_where_allowed(before: Diary, after: Diary) -> Bool {
  every now in after.bookings {
    now.standing != :on
      or after.grounds.allows(now.gathering.needs.kind, now.spot)
      or any it in before.bookings {
        it.id == now.id and it.standing == :on and it.spot == now.spot
      }
  }
}

// Every other party still has just the bookings, holds and links that it had.
pub spec fn leaves_others_alone(before: [Booking], after: [Booking], party: PartyId?) -> Bool {
  after.size == before.size and every at, booking in before {
    after[at].party == booking.party and (booking.party == party or after[at] == booking)
  }
}

pub fn Diary.new(take grounds: Grounds) -> Diary { Diary { grounds, bookings: [], next_id: 1 } }

pub fn Diary.booking(self, id: BookingId) -> Booking? { @bookings.first_where(it => it.id == id) }

pub fn Diary.add(edit self, take gathering: Gathering, take spot: Spot, taken: Taken) -> BookingId {
  claim if taken == :now { enters_only_where_allowed(old self, self) }
  claim if succeeds and taken == :now { @grounds.allows(gathering.needs.kind, spot) }
  claim if fails { identical(self, old self) }
  claim succeeds
    == (@grounds.marae.has_spot(spot)
      and (taken == :before_tangihanga or @grounds.allows(gathering.needs.kind, spot))
      and every other in old @bookings { not other.blocks(spot) })

  claim if succeeds {
    added = @bookings[old @bookings.size]
    @bookings == old @bookings + [added]
      and added
        == Booking { id: result, party: added.party, gathering, spot, linked_at: spot.span.first }
      and is_alone(@bookings, added)
  }

  id = BookingId(@next_id)
  @check_entry(id, gathering.needs.kind, spot, taken)
  party = PartyId(@next_id)
  @next_id += 1
  @bookings.push(Booking { id, party, gathering, linked_at: spot.span.first, spot })
  id
}

// Corrects a booking. If its time, spaces or needs change, then what was held for its party may no
// longer suit, and is let go. One that's waiting or cancelled only gets a new day by an offer.
pub fn Diary.revise(
  edit self,
  id: BookingId,
  take gathering: Gathering,
  take spot: Spot,
  taken: Taken,
) {
  claim if taken == :now { enters_only_where_allowed(old self, self) }
  claim if succeeds and taken == :now and (old self).booking(id)?.spot != spot {
    @grounds.allows(gathering.needs.kind, spot)
  }

  claim if fails { identical(self, old self) }
  claim leaves_others_alone(old @bookings, @bookings, (old self).booking(id)?.party)
  claim if succeeds and (old self).booking(id) is some(revised) {
    keeps_hold = spot == revised.spot and gathering.needs == revised.gathering.needs
    every at, before in old @bookings {
      held = if before.party == revised.party and not keeps_hold { none } else { before.held }
      if before.id == id {
        beside = if spot == before.spot { before.beside } else { [] }
        went_ahead = before.went_ahead and spot == before.spot
        needs_date = before.needs_date and spot == before.spot
        spot_yes = if spot == before.spot { before.spot_yes } else { yes_after_move(before, spot) }
        was_barred = before.was_barred
          and (spot == before.spot or not @grounds.allows(gathering.needs.kind, spot))
        @bookings[at] == Booking {
          ..before,
          gathering,
          spot,
          held,
          beside,
          went_ahead,
          needs_date,
          spot_yes,
          was_barred,
        }
      } else {
        @bookings[at] == Booking { ..before, held }
      }
    }
  }

  // A yes ends once the booking keeps none of what it was for.
  claim every at, before in old @bookings {
    now = @bookings[at]
    if now.spot != before.spot and now.spot_yes is some(yes) { yes.spot.clashes_with(now.spot) }
  }

  at = @bookings.find_where(it => it.id == id) else fail Objection.no_such_booking
  before = copy @bookings[at]
  if day_of(spot.span.first) != day_of(before.spot.span.first) {
    if before.standing == :waiting { fail DateRefusal.is_waiting }
    if before.standing == :cancelled { fail DateRefusal.is_cancelled }
  }

  if spot != before.spot { @check_entry(id, gathering.needs.kind, spot, taken) }
  if spot != before.spot or gathering.needs != before.gathering.needs { @release(before.party) }
  if spot != before.spot {
    @bookings[at].beside.clear()
    @bookings[at].went_ahead = false
    @bookings[at].needs_date = false
    @bookings[at].was_barred = before.was_barred and not @grounds.allows(gathering.needs.kind, spot)
    @bookings[at].spot_yes = yes_after_move(before, spot)
  }

  @bookings[at].gathering = gathering
  @bookings[at].spot = spot
}

// A booking that keeps none of what a neighbour said yes to has given up the place.
fn yes_after_move(booking: Booking, spot: Spot) -> Terms? {
  yes = try booking.spot_yes
  if yes.spot.clashes_with(spot) { yes } else { none }
}

fn Diary.check_entry(self, id: BookingId, kind: Kind, spot: Spot, taken: Taken) {
  if not @grounds.marae.has_spot(spot) { fail Objection.no_such_spaces }
  if rival(@bookings, id, spot) is some(objection) { fail objection }
  if taken == :now and @grounds.obstacle(kind, spot) is some(obstacle) {
    fail Objection.obstacle(obstacle)
  }
}

pub fn Diary.remove(edit self, id: BookingId) {
  claim every it in old @bookings { @bookings.has(it) == (it.id != id) }
  claim every it in @bookings { (old @bookings).has(it) }

  @bookings.retain(it => it.id != id)
}

// Why a spot can't be offered to a booking, if it can't.
pub fn Diary.objection(self, booking: Booking, spot: Spot, today: Int) -> Objection? {
  claim (result is none)
    == (@is_free_for(booking, spot) and unsuitable(@grounds.marae, booking, spot, today) is none)

  if @grounds.obstacle(booking.gathering.needs.kind, spot) is some(obstacle) {
    return :obstacle(obstacle)
  }

  if rival(@bookings, booking.id, spot) is some(objection) { return objection }
  unsuitable(@grounds.marae, booking, spot, today)
}

pub fn Diary.is_free_for(self, booking: Booking, spot: Spot) -> Bool {
  @grounds.allows(booking.gathering.needs.kind, spot)
    and @bookings.all(other => other.id == booking.id or not other.blocks(spot))
}

// Holds all of an alternative for a party, or none of it. A party has one on offer at a time.
pub fn Diary.hold(edit self, party: PartyId, moves: [Move], today: Int) {
  claim if fails { identical(self, old self) }
  claim if succeeds {
    every move in moves {
      any it in @bookings { it.id == move.booking and it.held == move.spot }
    }
  }

  claim leaves_others_alone(old @bookings, @bookings, party)

  // Nothing moves, nothing more is held than was asked for, and no hold is replaced.
  claim every at, before in old @bookings {
    now = @bookings[at]
    now == before
      or (before.held is none and any move in moves {
        move.booking == before.id
          and now == Booking {
            ..before,
            held: move.spot,
            offered_funerals: @grounds.funerals_during(move.spot),
            lost_hold: none,
            was_offered: true,
            held_yes: none,
          }
      })
  }

  claim every at, before in old @bookings {
    if before.held is none and @bookings[at].held is some(held) {
      keeps_the_rules(@grounds.marae, before, held, today)
    }
  }

  if @bookings.any(it => it.party == party and it.held is not none) { fail Objection.already_held }
  var changed = copy self
  for move in moves { changed.hold_one(party, move, today) }

  self = changed
}

fn Diary.hold_one(edit self, party: PartyId, move: Move, today: Int) {
  at = @bookings.find_where(it => it.id == move.booking and it.party == party)
    else fail Objection.no_such_booking
  if @bookings[at].held is not none { fail Objection.already_held }
  if @objection(@bookings[at], move.spot, today) is some(objection) { fail objection }
  @bookings[at].held = move.spot
  @bookings[at].offered_funerals = @grounds.funerals_during(move.spot)
  @bookings[at].lost_hold = none
  @bookings[at].was_offered = true
  @bookings[at].held_yes = none
}

// The family said yes. Everything that's held for the party is booked at once, and it can't fail.
// Those that are unaware of a funeral that has come over their offer don't agree to share with it.
pub fn Diary.accept(edit self, party: PartyId, unaware: [BookingId] = []) {
  claim leaves_others_alone(old @bookings, @bookings, party)

  // A move can't hide from the flag by changing what it's measured from.
  claim every at, before in old @bookings {
    @bookings[at].party == before.party and @bookings[at].linked_at == before.linked_at
  }

  claim every at, before in old @bookings {
    if before.party == party and before.held is some(held) {
      now = @bookings[at]
      now.spot == held
        and now.standing == :on
        and now.held is none
        and not (now.went_ahead or now.was_barred)
        and now.gathering == before.gathering
        and now.spot_yes == before.yes_for(held)
        and (if now.spot_yes is some(yes) { yes.spot.includes(held) })
        and (now.first_spot, now.first_needs)
          == if before.first_spot is none {
            (some(before.spot), some(before.gathering.needs))
          } else {
            (before.first_spot, before.first_needs)
          }
        and now.beside_funerals
          == if unaware.has(before.id) { [] } else { @grounds.funerals_during(held) }
        and every host in now.beside {
          any it in @grounds.tangihanga { it.id == host and it.is_during(held) }
        }
    } else {
      @bookings[at] == before
    }
  }

  @bookings = @bookings.map(booking => {
    if booking.party != party { return booking }
    accepted(booking, @grounds, unaware.has(booking.id))
  })
}

fn accepted(booking: Booking, grounds: Grounds, is_unaware: Bool) -> Booking {
  spot = booking.held else return booking
  first_spot = booking.first_spot else booking.spot
  first_needs = if booking.first_spot is none {
    some(booking.gathering.needs)
  } else {
    booking.first_needs
  }

  Booking {
    ..booking,
    spot,
    first_spot,
    first_needs,
    standing: :on,
    held: none,
    was_offered: false,
    was_barred: false,
    needs_date: false,
    went_ahead: false,
    spot_yes: booking.yes_for(spot),
    beside: grounds.alongside(spot),
    beside_funerals: if is_unaware { [] } else { grounds.funerals_during(spot) },
  }
}

// A neighbour has said yes to a booking's place, or to what's held for it. Once that has passed,
// all that can be asked is whether it went ahead.
pub fn Diary.note_yes(edit self, id: BookingId, terms: Terms, today: Int) {
  spec can_be_had =
    day_of(terms.spot.span.last) >= today and not (old @grounds).marae.is_closed(terms.spot)
  claim @bookings.size == old @bookings.size
  claim every at, before in old @bookings {
    now = @bookings[at]
    is_theirs = can_be_had and before.id == id
    if is_theirs and before.standing == :on and before.spot == terms.spot {
      now == Booking { ..before, spot_yes: terms }
    } else if is_theirs and before.held == terms.spot {
      now == Booking { ..before, held_yes: terms }
    } else {
      now == before
    }
  }

  if terms.spot.span.has_passed(today) or @grounds.marae.is_closed(terms.spot) { return }
  @bookings = @bookings.map(it => if it.id == id { confirmed(it, terms) } else { it })
}

fn confirmed(booking: Booking, terms: Terms) -> Booking {
  if booking.standing == :on and booking.spot == terms.spot {
    return Booking { ..booking, spot_yes: terms }
  }

  if booking.held == terms.spot { Booking { ..booking, held_yes: terms } } else { booking }
}

// A neighbour has been told that a spot is no longer needed. If its yes took in some of that, it
// now covers only what the booking still has.
pub fn Diary.give_back(edit self, id: BookingId, spot: Spot) {
  claim @bookings.size == old @bookings.size
  claim every at, before in old @bookings {
    now = @bookings[at]
    now == Booking { ..before, spot_yes: now.spot_yes } and (before.id == id or now == before)
  }

  @bookings = @bookings.map(booking => {
    yes = booking.spot_yes else return booking
    if booking.id != id or not yes.spot.clashes_with(spot) { return booking }
    Booking { ..booking, spot_yes: cut_back(yes, booking.spot) }
  })
}

// The family said no, so the alternative is freed, and isn't suggested to them again.
pub fn Diary.decline(edit self, party: PartyId) {
  claim leaves_others_alone(old @bookings, @bookings, party)
  claim every at, before in old @bookings {
    if before.party == party {
      now = @bookings[at]
      now == Booking { ..before, held: none, declined: now.declined }
        and if before.held is some(held) {
          now.declined == before.declined + [held]
        } else {
          now == before
        }
    }
  }

  @bookings = @bookings.map(it => if it.party == party { declined(it) } else { it })
}

fn declined(booking: Booking) -> Booking {
  spot = booking.held else return booking
  Booking { ..booking, held: none, declined: booking.declined + [spot] }
}

// Once any of a party's offer has passed, all that can be asked is whether it went ahead.
pub fn Diary.has_passed_offer(self, party: PartyId, today: Int) -> Bool {
  @bookings.any(it => it.party == party and it.has_passed_offer(today))
}

// The offer has passed, and didn't go ahead. One that was put off or cancelled waits for a date.
pub fn Diary.seek_another_date(edit self, party: PartyId) {
  claim leaves_others_alone(old @bookings, @bookings, party)
  claim every at, before in old @bookings {
    if before.party == party and before.held is not none {
      standing: Standing = if before.standing == :on { :on } else { :waiting }
      @bookings[at]
        == Booking { ..before, standing, held: none, needs_date: true, went_ahead: false }
    } else {
      @bookings[at] == before
    }
  }

  @bookings = @bookings.map(booking => {
    if booking.party != party or booking.held is none { return booking }
    standing: Standing = if booking.standing == :cancelled { :waiting } else { booking.standing }
    Booking { ..booking, standing, held: none, needs_date: true, went_ahead: false }
  })
}

// These didn't go ahead where they were booked, and are to be decided again.
pub fn Diary.mark_needing_date(edit self, ids: [BookingId]) {
  claim @bookings.size == old @bookings.size
  claim every at, before in old @bookings {
    @bookings[at]
      == if ids.has(before.id) { Booking { ..before, needs_date: true } } else { before }
  }

  @bookings =
    @bookings.map(it => if ids.has(it.id) { Booking { ..it, needs_date: true } } else { it })
}

pub fn Diary.release(edit self, party: PartyId) {
  claim leaves_others_alone(old @bookings, @bookings, party)
  claim every at, before in old @bookings {
    if before.party == party { @bookings[at] == Booking { ..before, held: none } }
  }

  @bookings = @bookings.map(it => if it.party == party { Booking { ..it, held: none } } else { it })
}

// Enters a tangihanga, extends one, or changes the marae or its tikanga. No booking moves. A party
// loses its hold, and all of it, just if some of that hold is no longer allowed or breaks the
// rules. A neighbour's yes ends where it has closed.
pub fn Diary.change_grounds(edit self, take grounds: Grounds, today: Int) {
  require grounds.next_id >= @grounds.next_id
  claim @grounds == grounds and @bookings.size == old @bookings.size
  claim every at, before in old @bookings {
    @bookings[at].spot == before.spot and @bookings[at].standing == before.standing
  }

  claim every at, before in old @bookings {
    spot_yes = unrefused_yes(before, grounds)
    if any it in old @bookings {
      it.party == before.party and is_hold_lost(it, grounds, today)
    } {
      @bookings[at] == Booking { ..before, spot_yes, held: none, lost_hold: before.held }
    } else {
      @bookings[at] == Booking { ..before, spot_yes }
    }
  }

  claim every it in @bookings {
    if it.spot_yes is some(yes) {
      not grounds.marae.is_closed(it.spot) and not grounds.marae.is_closed(yes.spot)
    }
  }

  losers = @bookings.filter(it => is_hold_lost(it, grounds, today))
  @bookings = @bookings.map(booking => {
    kept = Booking { ..booking, spot_yes: unrefused_yes(booking, grounds) }
    if losers.any(it => it.party == booking.party) { withdrawn(kept) } else { kept }
  })

  @grounds = grounds
}

// A diary that's opened may have been saved with an offer that the rules had come to forbid, so its
// offers are judged as they would be after any change to the grounds.
pub fn Diary.review_offers(edit self, today: Int) { @change_grounds(copy @grounds, today) }

fn is_hold_lost(booking: Booking, grounds: Grounds, today: Int) -> Bool {
  held = booking.held else return false
  not grounds.allows(booking.gathering.needs.kind, held)
    or breaks_the_rules(grounds.marae, booking, held, today)
}

// If they've only closed what the booking has stopped using, the rest of their yes stands.
fn unrefused_yes(booking: Booking, grounds: Grounds) -> Terms? {
  yes = try booking.spot_yes
  if grounds.marae.is_closed(booking.spot) { return none }
  if grounds.marae.is_closed(yes.spot) { cut_back(yes, booking.spot) } else { yes }
}

fn cut_back(yes: Terms, spot: Spot) -> Terms? {
  if yes.covers(spot, yes.guests) { Terms { ..yes, spot } } else { none }
}

fn withdrawn(booking: Booking) -> Booking {
  Booking { ..booking, held: none, lost_hold: booking.held }
}

// Notes which of the bookings to come can't stay where they are. Once a date has passed, nothing
// else would tell one that was turned away from one that was only displaced afterward.
pub fn Diary.note_barred(edit self, today: Int) {
  claim @bookings.size == old @bookings.size
  claim every at, before in old @bookings {
    if day_of(before.spot.span.last) < today {
      @bookings[at] == before
    } else {
      was_barred = not @grounds.allows(before.gathering.needs.kind, before.spot)
      @bookings[at] == Booking { ..before, was_barred }
    }
  }

  for edit booking in @bookings {
    if booking.has_passed(today) { continue }
    booking.was_barred = not @grounds.allows(booking.gathering.needs.kind, booking.spot)
  }
}

// Puts bookings off, or cancels them. Their spots are freed, and so is what's held for the party.
pub fn Diary.stand_down(edit self, party: PartyId, ids: [BookingId], standing: Standing) {
  require standing != :on
  claim leaves_others_alone(old @bookings, @bookings, party)
  claim every at, before in old @bookings {
    if before.party == party and ids.has(before.id) {
      @bookings[at] == Booking { ..before, standing, held: none, lost_hold: none }
    } else if before.party == party {
      @bookings[at] == Booking { ..before, held: none }
    }
  }

  @release(party)
  @bookings = @bookings.map(booking => {
    is_chosen = booking.party == party and ids.has(booking.id)
    if is_chosen { Booking { ..booking, standing, lost_hold: none } } else { booking }
  })
}

// The secretary says that these took place. That can only be so of those that have passed.
pub fn Diary.mark_gone_ahead(edit self, ids: [BookingId], today: Int) {
  claim @bookings.size == old @bookings.size
  claim every at, before in old @bookings {
    if ids.has(before.id)
        and before.standing == :on
        and before.held is none
        and day_of(before.spot.span.last) < today {
      @bookings[at] == Booking { ..before, went_ahead: true }
    } else {
      @bookings[at] == before
    }
  }

  @bookings = @bookings.map(booking => {
    could_have = booking.standing == :on and booking.held is none and booking.has_passed(today)
    if could_have and ids.has(booking.id) {
      Booking { ..booking, went_ahead: true }
    } else {
      booking
    }
  })
}

// Makes these bookings a party of their own. To unlink a booking, link it alone. Those that were
// already linked stay as far out of step as they were, and the first of them that's on is put in
// step with the rest. A hold was made for a party as it was, so each party that changes loses it.
pub fn Diary.link(edit self, ids: [BookingId]) {
  claim @bookings.size == old @bookings.size
  claim every at, before in old @bookings {
    now = @bookings[at]
    if ids.has(before.id) {
      now == Booking { ..before, party: now.party, linked_at: now.linked_at, held: none }
    } else if any it in old @bookings { ids.has(it.id) and it.party == before.party } {
      now == Booking { ..before, held: none }
    } else {
      now == before
    }
  }

  // Those that are named are linked with each other, and with nobody else.
  claim every at, a in old @bookings {
    every other, b in old @bookings {
      if ids.has(a.id) {
        (@bookings[at].party == @bookings[other].party) == ids.has(b.id)
      }
    }
  }

  // Unless it had parted from one that's named with it, a booking is measured from where it is now.
  claim every at, before in old @bookings {
    if ids.has(before.id) and every it in old @bookings {
      if ids.has(it.id) and it.party == before.party { it.shift() == before.shift() }
    } {
      @bookings[at].linked_at == before.spot.span.first
    }
  }

  party = PartyId(@next_id)
  @next_id += 1
  named = ids.filter_map(id => @booking(id))
  @bookings = @bookings.map(booking => {
    anchor = anchor_for(booking.party, named) else return booking
    if not ids.has(booking.id) { return Booking { ..booking, held: none } }
    Booking { ..booking, party, linked_at: booking.linked_at + anchor.shift(), held: none }
  })
}

// Of a party's bookings that are being linked afresh, the one that's to count as not having moved.
fn anchor_for(party: PartyId, named: [Booking]) -> Booking? {
  named.first_where(it => it.party == party and it.standing == :on)
    else named.first_where(it => it.party == party)
}

pub fn Diary.unlink(edit self, party: PartyId) {
  claim @bookings.size == old @bookings.size
  claim every at, before in old @bookings {
    now = @bookings[at]
    if before.party == party {
      now == Booking { ..before, party: now.party, linked_at: now.linked_at, held: none }
        and is_alone(@bookings, now)
    } else {
      now == before
    }
  }

  members = @bookings.filter(it => it.party == party)
  for done, booking in members {
    invariant @bookings.size == old @bookings.size
    invariant every at, before in old @bookings {
      now = @bookings[at]
      if any it in members[..done] { it.id == before.id } {
        now == Booking { ..before, party: now.party, linked_at: now.linked_at, held: none }
          and is_alone(@bookings, now)
      } else {
        now == before or (before.party == party and now == Booking { ..before, held: none })
      }
    }

    @link([booking.id])
  }
}

pub spec fn is_alone(bookings: [Booking], booking: Booking) -> Bool {
  every it in bookings { it.party != booking.party or it.id == booking.id }
}

// Links a booking with just these others. If that's how it stands, nothing changes, so a party that
// has come apart stays flagged.
pub fn Diary.link_with(edit self, id: BookingId, others: [BookingId]) {
  claim @bookings.size == old @bookings.size
  claim every at, before in old @bookings {
    now = @bookings[at]
    if any it in old @bookings {
      (it.id == id or others.has(it.id)) and it.party == before.party
    } {
      now == Booking { ..before, party: now.party, linked_at: now.linked_at, held: now.held }
    } else {
      now == before
    }
  }

  claim every a in @bookings {
    every b in @bookings {
      if a.id == id and b.id != id { (a.party == b.party) == others.has(b.id) }
    }
  }

  // Nothing comes to be held, and nobody who isn't named changes party.
  claim every at, before in old @bookings {
    now = @bookings[at]
    (now.held is none or now.held == before.held)
      and (before.id == id or others.has(before.id) or now.party == before.party)
  }

  // One that stood alone, where it was first booked, is still measured from there.
  claim every at, before in old @bookings {
    if is_alone(old @bookings, before) and before.shift() == 0 { @bookings[at].shift() == 0 }
  }

  // Correcting a booking goes through here, and mustn't cost its party a hold.
  claim if every it in others {
    any other in (old self).linked_with(id) { other.id == it }
  } {
    if every it in (old self).linked_with(id) { others.has(it.id) } { identical(self, old self) }
  }

  linked = @linked_with(id).map(it => it.id)
  if others.all(it => linked.has(it)) and linked.all(it => others.has(it)) { return }
  @link([id] + others)
}

pub fn Diary.linked_with(self, id: BookingId) -> List<Booking> {
  party = @booking(id)?.party
  @bookings.filter(it => it.party == party and it.id != id)
}
