// One gathering's place in the diary, and what has happened to it so far.
import json { Json }
import ./marae { People, Room }
import ./span { Slot, day_of, parts_a_day }
import ./spot { Spot, home }
import ./tangihanga { Tangihanga, TangihangaId }
import ./tikanga { Kind }

pub type BookingId = distinct Int

// Bookings that are linked are in the same party. Any other booking is a party of one.
pub type PartyId = distinct Int

pub type TravelDays = Int where 0 <= it <= 30

// What an alternative has to provide.
pub data Needs { kind: Kind, guests: People, room: Room, kitchen: Bool = false }

pub data Gathering {
  title: Text,
  needs: Needs,
  contact: Text,
  phone: Text,
  // How many days before it begins its guests set out, and from where, if that's known.
  travel_days: TravelDays = 0,
  travel_from: Text = "",
  note: Text = "",
}

pub fn Gathering.has_same_contact(self, other: Gathering) -> Bool {
  @contact == other.contact and @phone == other.phone
}

// A booking that's waiting has been put off until a new date can be agreed.
pub type Standing = on | waiting | cancelled

// What a neighbour is asked for, or says yes to.
pub data Terms { spot: Spot, guests: Int }

pub fn Terms.covers(self, spot: Spot, guests: Int) -> Bool {
  @spot.venue == spot.venue and @spot.includes(spot) and guests <= @guests
}

pub data Booking {
  key id: BookingId,
  party: PartyId,
  gathering: Gathering,
  // Unless the booking is on, this is only where it was last, and is free for others.
  spot: Spot,
  standing: Standing = :on,
  // An alternative that's awaiting the family's answer.
  held: Spot? = none,
  // The tangihanga whose own days the latest alternative was during, when it was first held.
  offered_funerals: List<TangihangaId> = [],
  // Moves are measured from here. Two linked bookings are meant to begin as far apart as these are.
  linked_at: Slot,
  // What it was first booked for, once an alternative has been agreed, and what it needed then.
  first_spot: Spot? = none,
  first_needs: Needs? = none,
  // The tangihanga that the family has agreed to go ahead beside, and those of them for which that
  // takes in the funeral itself, as well as the preparation and clearing up.
  beside: List<TangihangaId> = [],
  beside_funerals: List<TangihangaId> = [],
  // Whether it couldn't stay where it is. Diary.note_barred keeps this up to date until its date
  // has passed, and from then on it's how things stood on that date.
  was_barred: Bool = false,
  declined: List<Spot> = [],
  // The latest alternative, if it had to be withdrawn before the family answered.
  lost_hold: Spot? = none,
  // Whether it has had an offer since it last said yes to one, and so may have stayed away.
  was_offered: Bool = false,
  // Whether its family has said that it still needs a date, after the one that was held had passed.
  needs_date: Bool = false,
  // Whether the secretary has said that it took place in its spot, whatever was in its way.
  went_ahead: Bool = false,
  // What a neighbour has said yes to. The first only counts while the booking is on, and the second
  // while its latest alternative is held.
  spot_yes: Terms? = none,
  held_yes: Terms? = none,
}

pub Booking is Json { removed = ["lost_date"] }

// Whether any of a spot is booked by this booking, or is held for it.
pub fn Booking.blocks(self, spot: Spot) -> Bool { @occupies(spot) or @holds(spot) }

pub fn Booking.occupies(self, spot: Spot) -> Bool { @standing == :on and @spot.clashes_with(spot) }

pub fn Booking.holds(self, spot: Spot) -> Bool { @held is some(held) and held.clashes_with(spot) }

pub fn Booking.has_passed(self, today: Int) -> Bool { @spot.span.has_passed(today) }

// Whether its date went by while it couldn't stay. Freeing its place then gives it nothing back.
pub fn Booking.has_lost_its_date(self, today: Int) -> Bool { @was_barred and @has_passed(today) }

pub fn Booking.has_passed_offer(self, today: Int) -> Bool {
  @held is some(held) and held.span.has_passed(today)
}

// Whether a spot is at a neighbour, and no yes covers this booking there.
pub fn Booking.lacks_yes_for(self, spot: Spot) -> Bool {
  spot.venue != home and @yes_for(spot) is none
}

pub fn Booking.yes_for(self, spot: Spot) -> Terms? {
  guests = @gathering.needs.guests
  if @standing == :on and @spot_yes is some(yes) and yes.covers(spot, guests) { return yes }
  if @held == spot and @held_yes is some(yes) and yes.covers(spot, guests) { return yes }
  none
}

// Whether this is a yes that still counts for a booking.
pub spec fn has_yes(booking: Booking, yes: Terms) -> Bool {
  (booking.standing == :on and booking.spot_yes == yes)
    or (booking.held is not none and booking.held_yes == yes)
}

// Where it's booked, and what's held for it.
pub fn Booking.places(self) -> List<Spot> {
  var places = List<Spot>()
  if @standing == :on { places.push(@spot) }
  if @held is some(held) and not places.has(held) { places.push(held) }
  places
}

pub fn Booking.is_unconfirmed(self) -> Bool { @standing == :on and @lacks_yes_for(@spot) }

pub fn Booking.has_agreed_to(self, host: Tangihanga) -> Bool {
  @beside.has(host.id) and (@beside_funerals.has(host.id) or not host.is_funeral_during(@spot))
}

// An older diary doesn't say what it first needed, so it's then taken to need more.
pub fn Booking.needs_more_than_at_first(self) -> Bool {
  if @first_spot is none { return false }
  (first, now) = (@first_needs else return true, @gathering.needs)
  now.room != first.room or now.guests > first.guests or (now.kitchen and not first.kitchen)
}

// The day when its guests would set out for a spot.
pub fn Booking.departure_for(self, spot: Spot) -> Int {
  spec arrival = result + @gathering.travel_days
  claim arrival * parts_a_day <= spot.span.first < (arrival + 1) * parts_a_day

  day_of(spot.span.first) - @gathering.travel_days
}

// The first day when they may set out. An offer may be for a date before the one that's booked.
pub fn Booking.departure(self) -> Int {
  held = @held else return @departure_for(@spot)
  if @standing != :on { return @departure_for(held) }
  min(@departure_for(@spot), @departure_for(held))
}

pub fn Booking.expects_guests(self) -> Bool { @standing == :on or @held is not none }

pub spec fn sets_out(booking: Booking, spot: Spot) -> Int {
  day_of(spot.span.first) - booking.gathering.travel_days
}

// Guests are expected where a booking is on, and may be where something is held for it.
pub spec fn sets_out_no_sooner(booking: Booking, day: Int) -> Bool {
  (booking.standing != :on or day <= sets_out(booking, booking.spot))
    and if booking.held is some(held) { day <= sets_out(booking, held) }
}

pub spec fn sets_out_on(booking: Booking, day: Int) -> Bool {
  (booking.standing == :on and day == sets_out(booking, booking.spot))
    or (booking.held is some(held) and day == sets_out(booking, held))
}

// How many slots it has moved. Linked bookings that have moved together have the same shift.
pub fn Booking.shift(self) -> Int { @spot.span.first - @linked_at }
