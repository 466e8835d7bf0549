// Looks for somewhere else for a case to go. The search only proposes, and the diary decides what
// may be offered.
import ./booking { Booking, Needs }
import ./cases { Case, trouble }
import ./diary { Diary, Move }
import ./marae { Space }
import ./objection { keeps_the_rules, lack_of_room }
import ./span { Span, day_of, parts_a_day }
import ./spot { SpaceId, Spot, VenueId, home }

const most_dates = 4
const most_arrangements = 2

pub table Avenue | label: Str {
  same_date      | "Same date, here"
  neighbour      | "Same date, nearby"
  other_date     | "Another date"
}

// It has a move for each of the bookings that it was sought for, in their order.
pub data Alternative { avenue: Avenue, moves: List<Move> }

// The alternatives for some of a case's bookings, each of which moves them all together.
pub fn alternatives(diary: Diary, case: Case, chosen: [Booking], today: Int) -> List<Alternative> {
  claim every found in result { can_offer(diary, chosen, found.moves, today) }
  claim every found in result { moves_together(chosen, found.moves) }
  claim every found in result {
    every at, move in found.moves { not already_meets(diary, chosen, chosen[at], move.spot.span) }
  }

  var found = List<Alternative>()
  if chosen.is_empty() { return found }
  for moves in proposals(diary, case, chosen, today) {
    if found.any(it => it.moves == moves) or not can_offer(diary, chosen, moves, today) { continue }
    if is_worth_asking(diary, chosen, moves, today) {
      found.push(Alternative { avenue: avenue_of(chosen, moves), moves })
    }
  }

  found
}

// They're all at one venue, and as far apart in time as they were linked to be.
spec fn moves_together(chosen: [Booking], moves: [Move]) -> Bool {
  moves.size == chosen.size and every at, move in moves {
    move.spot.venue == moves[0].spot.venue
      and move.spot.span.first - moves[0].spot.span.first
        == chosen[at].linked_at - chosen[0].linked_at
  }
}

fn can_offer(diary: Diary, chosen: [Booking], moves: [Move], today: Int) -> Bool {
  claim if result {
    moves.size == chosen.size and every at, move in moves {
      move.booking == chosen[at].id
        and diary.is_free_for(chosen[at], move.spot)
        and keeps_the_rules(diary.grounds.marae, chosen[at], move.spot, today)
    }
  }

  if moves.size != chosen.size { return false }
  for at, move in moves {
    if move.booking != chosen[at].id { return false }
    if diary.objection(chosen[at], move.spot, today) is not none { return false }
    if moves[..at].any(it => it.spot.clashes_with(move.spot)) { return false }
  }

  true
}

// It isn't if the family has turned it down, if it would leave all as it is to no purpose, or if
// they already meet then.
fn is_worth_asking(diary: Diary, chosen: [Booking], moves: [Move], today: Int) -> Bool {
  claim if result {
    every at, booking in chosen {
      not already_meets(diary, chosen, booking, moves[at].spot.span)
    }
  }

  var is_new = false, is_change = false
  for at, booking in chosen {
    spot = moves[at].spot
    if already_meets(diary, chosen, booking, spot.span) { return false }
    if not booking.declined.has(spot) { is_new = true }
    if spot != booking.spot or booking.standing != :on { is_change = true }
    if trouble(diary.grounds, booking, today) is not none { is_change = true }
  }

  is_new and is_change
}

// Whether a new time for a booking runs into another of the same group's, such as a later week of a
// class. Those that are moving with it will have left theirs.
fn already_meets(diary: Diary, chosen: [Booking], booking: Booking, span: Span) -> Bool {
  span != booking.spot.span
    and diary.bookings.any(
      other => other.gathering.title == booking.gathering.title
        and other.gathering.contact == booking.gathering.contact
        and not chosen.any(it => it.id == other.id)
        and other.places().any(it => it.span.overlaps(span))
    )
}

fn avenue_of(chosen: [Booking], moves: [Move]) -> Avenue {
  if moves.map(it => it.spot.span) != chosen.map(it => it.spot.span) { return :other_date }
  if moves[0].spot.venue == home { :same_date } else { :neighbour }
}

fn proposals(diary: Diary, case: Case, chosen: [Booking], today: Int) -> List<List<Move>> {
  claim every moves in result { moves_together(chosen, moves) }

  var found = List<List<Move>>()
  as_first_booked = chosen.map(it => Move { booking: it.id, spot: it.first_spot else it.spot })
  if keeps_together(chosen, as_first_booked) { found.push(as_first_booked) }

  // Trying the date of each booking in the case lets one that was left behind catch up.
  for shift in case.bookings.map(it => it.shift()) {
    for rank in 0..most_arrangements {
      if arrange(diary, chosen, home, shift, rank) is some(moves) { found.push(moves) }
    }

    for neighbour in diary.grounds.marae.neighbours {
      if arrange(diary, chosen, neighbour.id, shift, 0) is some(moves) { found.push(moves) }
    }
  }

  found + later_dates(diary, chosen, today)
}

fn keeps_together(chosen: [Booking], moves: [Move]) -> Bool {
  shift = moves[0].spot.span.first - chosen[0].linked_at
  for at, move in moves {
    if move.spot.venue != moves[0].spot.venue { return false }
    if move.spot.span.first - chosen[at].linked_at != shift { return false }
  }

  true
}

// The first few dates at our own marae that leave the guests time to travel.
fn later_dates(diary: Diary, chosen: [Booking], today: Int) -> List<List<Move>> {
  claim every moves in result { moves_together(chosen, moves) }

  tikanga = diary.grounds.marae.tikanga
  latest = chosen.max_by(it => it.shift()) else return []
  days_late = max(0, today - day_of(latest.spot.span.first))
  var found = List<List<Move>>()
  for days in max(1, days_late)..=days_late + tikanga.furthest_move * 7 {
    if found.size == most_dates { break }
    if tikanga.keeps_weekday and days % 7 != 0 { continue }
    shift = latest.shift() + days * parts_a_day
    if chosen.any(it => day_of(it.linked_at + shift) - it.gathering.travel_days < today) {
      continue
    }

    moves = arrange(diary, chosen, home, shift, 0) else continue
    if can_offer(diary, chosen, moves, today) and is_worth_asking(diary, chosen, moves, today) {
      found.push(moves)
    }
  }

  found
}

// Places every booking at one venue, each shifted by the same time. A rank of 0 gives each its best
// spaces, and a higher one gives its next best, where it has any.
fn arrange(diary: Diary, chosen: [Booking], venue: VenueId, shift: Int, rank: Int) -> List<Move>? {
  claim if result is some(moves) { moves_together(chosen, moves) }

  var moves = List<Move>()
  for done, booking in chosen {
    invariant moves.size == done and every at, move in moves {
      move.spot.venue == venue and move.spot.span.first == chosen[at].linked_at + shift
    }

    span = try booking.spot.span.starting_at(booking.linked_at + shift)
    spots = spots_at(diary, booking, venue, span, moves)
    spot = spots.get(rank) else try spots.first()
    moves.push(Move { booking: booking.id, spot })
  }

  moves
}

// The free spots that would suit a booking, best first. The spaces that its family chose are best.
fn spots_at(
  diary: Diary,
  booking: Booking,
  venue: VenueId,
  span: Span,
  placed: [Move],
) -> List<Spot> {
  claim every spot in result { spot.venue == venue and spot.span == span }

  free = diary.grounds.marae.spaces_at(venue).filter(space => {
    spot = Spot { venue, spaces: [space.id], span }
    diary.is_free_for(booking, spot) and not placed.any(it => it.spot.clashes_with(spot))
  })

  var choices = List<List<SpaceId>>()
  for own in [booking.first_spot else booking.spot, booking.spot] {
    spot = Spot { venue, spaces: own.spaces, span }
    if lack_of_room(diary.grounds.marae, booking, spot) is not none { continue }
    if own.spaces.all(id => free.any(it => it.id == id)) { choices.push(own.spaces) }
  }

  if choices.is_empty() { choices = space_choices(free, booking.gathering.needs) }
  choices.map(spaces => Spot { venue, spaces, span })
}

// Each space that's large enough, or failing that several together. The smallest comes first, but
// one with a kitchen that isn't needed comes last.
fn space_choices(free: [Space], needs: Needs) -> List<List<SpaceId>> {
  useful = free.filter(it => it.capacity(needs.room) > 0).sorted_by(it => it.capacity(needs.room))
  var groups =
    useful.filter(it => it.capacity(needs.room) >= needs.guests).map(it => List.filled(1, it))
  groups.sort_by(it => it[0].has_kitchen and not needs.kitchen)
  if groups.is_empty() and largest_together(useful, needs) is some(group) { groups.push(group) }
  groups.filter_map(group => with_kitchen(group, free, needs))
}

fn largest_together(smallest_first: [Space], needs: Needs) -> List<Space>? {
  var group = List<Space>(), capacity = 0
  for space in smallest_first.reversed() {
    group.push(space)
    capacity += space.capacity(needs.room)
    if capacity >= needs.guests { return group }
  }

  none
}

fn with_kitchen(group: [Space], free: [Space], needs: Needs) -> List<SpaceId>? {
  var ids = group.map(it => it.id)
  if needs.kitchen and not group.any(it => it.has_kitchen) {
    kitchen = try free.first_where(it => it.has_kitchen)
    ids.push(kitchen.id)
  }

  ids.sorted_by(id => Int(id))
}
