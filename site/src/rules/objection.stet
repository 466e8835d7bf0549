// The reasons why a spot can't be offered to a booking.
import ./booking { Booking, BookingId, Needs }
import ./grounds { Obstacle }
import ./marae { Marae, Space }
import ./span { day_of }
import ./spot { Spot, home }

pub type Objection =
  | obstacle(Obstacle)
  | booked_by(BookingId)
  | held_for(BookingId)
  | no_such_spaces
  | too_small
  | no_kitchen
  | other_length
  | in_the_past
  | must_stay_home
  | must_keep_date
  | too_far_off
  | already_held
  | no_such_booking

// Why no booking of this id may have a spot: it's another's, or is held for another.
pub fn rival(bookings: [Booking], id: BookingId, spot: Spot) -> Objection? {
  claim (result is none) == every other in bookings { other.id == id or not other.blocks(spot) }

  other = try bookings.first_where(it => it.id != id and it.blocks(spot))
  if other.holds(spot) { :held_for(other.id) } else { :booked_by(other.id) }
}

pub fn shortfall(spaces: [Space], needs: Needs) -> Objection? {
  if spaces.sum(space => Int(space.capacity(needs.room))) < needs.guests { return :too_small }
  if needs.kitchen and not spaces.any(space => space.has_kitchen) { return :no_kitchen }
  none
}

// Why a spot won't do as a booking's new place, however free it is.
pub fn unsuitable(marae: Marae, booking: Booking, spot: Spot, today: Int) -> Objection? {
  claim if result is none and spot.venue != home and spot.venue != booking.spot.venue {
    marae.tikanga.may_go_to_neighbour.has(booking.gathering.needs.kind)
  }

  claim if result is none and booking.standing != :waiting and is_new_date(booking, spot) {
    marae.tikanga.may_change_date.has(booking.gathering.needs.kind)
  }

  claim if result is none { keeps_the_rules(marae, booking, spot, today) }

  if not marae.has_spot(spot) { return :no_such_spaces }
  if spot.span.length() != booking.spot.span.length() { return :other_length }
  if is_past(booking, spot, today) { return :in_the_past }
  if against_tikanga(marae, booking, spot, today) is some(objection) { return objection }
  lack_of_room(marae, booking, spot)
}

// Whether an offer that was made earlier couldn't be made now. One whose date has passed isn't
// judged, since all that's left is to ask whether it went ahead.
pub fn breaks_the_rules(marae: Marae, booking: Booking, held: Spot, today: Int) -> Bool {
  claim result
    == (day_of(held.span.last) >= today and not keeps_the_rules(marae, booking, held, today))

  if held.span.has_passed(today) { return false }
  held.span.length() != booking.spot.span.length()
    or against_tikanga(marae, booking, held, today) is not none
    or lack_of_room(marae, booking, held) is not none
}

// The spaces that a family chose for itself are good enough, whatever the numbers say, unless it
// has come to need more since. Even then it can stay where it is.
pub fn lack_of_room(marae: Marae, booking: Booking, spot: Spot) -> Objection? {
  chosen = booking.first_spot else booking.spot
  if spot.spaces == chosen.spaces
      and (spot == booking.spot or not booking.needs_more_than_at_first()) {
    return none
  }

  shortfall(marae.spaces_of(spot), booking.gathering.needs)
}

// What the community asks of any alternative, stated apart from the code that checks it.
pub spec fn keeps_the_rules(marae: Marae, booking: Booking, spot: Spot, today: Int) -> Bool {
  (tikanga, needs) = (marae.tikanga, booking.gathering.needs)
  chosen = booking.first_spot else booking.spot
  (day, booked_day) = (day_of(spot.span.first), day_of(booking.spot.span.first))
  spaces = marae.spaces_of(spot)
  may_go = spot.venue == home
    or spot.venue == booking.spot.venue
    or tikanga.may_go_to_neighbour.has(needs.kind)
  may_come_then = day == booked_day
    or day == day_of(chosen.span.first)
    or ((booking.standing == :waiting or tikanga.may_change_date.has(needs.kind))
      and booked_day - tikanga.furthest_move * 7
        <= day
        <= max(today, booked_day) + tikanga.furthest_move * 7)
  has_grown = booking.first_spot is not none
    and not (booking.first_needs is some(first)
      and first.room == needs.room
      and first.guests >= needs.guests
      and (first.kitchen or not needs.kitchen))
  is_as_long = spot.span.last - spot.span.first == booking.spot.span.last - booking.spot.span.first
  has_room = (spot.spaces == chosen.spaces and (not has_grown or spot == booking.spot))
    or (spaces.sum(space => Int(space.capacity(needs.room))) >= needs.guests
      and (not needs.kitchen or any space in spaces { space.has_kitchen }))
  may_go and may_come_then and has_room and is_as_long and day_of(spot.span.last) >= today
}

// A gathering that's under way can still change its spaces.
fn is_past(booking: Booking, spot: Spot, today: Int) -> Bool {
  is_under_way = booking.standing == :on and spot.span == booking.spot.span
  if is_under_way { spot.span.has_passed(today) } else { day_of(spot.span.first) < today }
}

fn against_tikanga(marae: Marae, booking: Booking, spot: Spot, today: Int) -> Objection? {
  (tikanga, kind) = (marae.tikanga, booking.gathering.needs.kind)
  is_new_neighbour = spot.venue != home and spot.venue != booking.spot.venue
  if is_new_neighbour and not tikanga.may_go_to_neighbour.has(kind) { return :must_stay_home }
  if not is_new_date(booking, spot) { return none }

  // One that's waiting has already lost its date, and would otherwise wait for ever.
  if booking.standing != :waiting and not tikanga.may_change_date.has(kind) {
    return :must_keep_date
  }

  (day, booked_day) = (day_of(spot.span.first), day_of(booking.spot.span.first))
  days_moved = max(day - max(today, booked_day), booked_day - day)
  if days_moved > tikanga.furthest_move * 7 { :too_far_off } else { none }
}

// Going back to the date that was first booked doesn't count as a change.
fn is_new_date(booking: Booking, spot: Spot) -> Bool {
  day = day_of(spot.span.first)
  first_spot = booking.first_spot else booking.spot
  day != day_of(booking.spot.span.first) and day != day_of(first_spot.span.first)
}
