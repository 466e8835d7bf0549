// A small marae for the tests of the rules. Its tangihanga runs from day 11 to day 13, and has the
// hall set aside from day 10.
import ./booking { BookingId, Gathering, Needs, PartyId, Terms }
import ./diary { Diary, Move }
import ./grounds { Grounds }
import ./marae { Marae, Neighbour, Space }
import ./span { whole_days }
import ./spot { SpaceId, Spot, VenueId, home }
import ./tangihanga { Tangihanga, TangihangaId }
import ./tikanga { Kind, Permission, starting_tikanga }

pub const today = 9
pub const next_door = VenueId(1)
pub const hall = SpaceId(2)
pub const classroom = SpaceId(3)
pub const their_hall = SpaceId(4)

pub const koro = Tangihanga {
  id: TangihangaId(5),
  name: "Koro",
  span: whole_days(11, 13),
  spaces: [hall],
  preparation: 4,
  clearing: 0,
}

pub fn quiet_diary() -> Diary {
  spaces: List<Space> = [
    Space { id: hall, venue: home, name: "Hall", seats: 100, beds: 50, has_kitchen: true },
    Space { id: classroom, venue: home, name: "Classroom", seats: 20 },
    Space { id: their_hall, venue: next_door, name: "Their hall", seats: 60, beds: 30 },
  ]

  neighbour = Neighbour { id: next_door, name: "Next door", contact: "Pita", phone: "2" }
  marae = Marae { name: "Ours", spaces, neighbours: [neighbour], tikanga: starting_tikanga }
  Diary(Grounds(marae))
}

pub fn all_day(space: SpaceId, day: Int) -> Spot {
  venue = if space == their_hall { next_door } else { home }
  Spot { venue, spaces: [space], span: whole_days(day, day) }
}

pub fn gathering(kind: Kind = :hui, guests: Int = 15, travel_days: Int = 0) -> Gathering {
  needs = Needs { kind, guests, room: :seats }
  Gathering { title: kind.name, needs, contact: "Mere", phone: "1", travel_days }
}

pub fn book(edit diary: Diary, space: SpaceId, day: Int, kind: Kind = :hui) -> BookingId {
  diary.add(gathering(kind: kind), all_day(space, day), :now)
}

pub fn party_of(diary: Diary, id: BookingId) -> PartyId {
  diary.booking(id)?.party else panic("no booking has this id")
}

pub fn offer(edit diary: Diary, id: BookingId, spot: Spot) {
  diary.hold(party_of(diary, id), [Move { booking: id, spot }], today)
}

pub fn agree(edit diary: Diary, id: BookingId, spot: Spot) {
  offer(edit diary, id, spot)
  diary.accept(party_of(diary, id))
}

// The neighbour says yes to what's held for a booking, or else to its spot.
pub fn confirm(edit diary: Diary, id: BookingId, day: Int = today) {
  booking = diary.booking(id) else panic("no booking has this id")
  terms = Terms { spot: booking.held else booking.spot, guests: booking.gathering.needs.guests }
  diary.note_yes(id, terms, day)
}

pub fn close(edit diary: Diary, spot: Spot) {
  var grounds = copy diary.grounds
  grounds.close([spot])
  diary.change_grounds(grounds, today)
}

pub fn reopen_next_door(edit diary: Diary) {
  var grounds = copy diary.grounds
  grounds.put_neighbour(Neighbour { ..diary.grounds.marae.neighbours[0], closed: [] })
  diary.change_grounds(grounds, today)
}

pub fn set_aside(edit diary: Diary, until: Int = 13) {
  put(edit diary, Tangihanga { ..koro, span: whole_days(11, until) })
}

pub fn put(edit diary: Diary, tangihanga: Tangihanga) {
  var grounds = copy diary.grounds
  grounds.put_tangihanga(tangihanga)
  diary.change_grounds(grounds, today)
}

pub fn permit(
  edit diary: Diary,
  kind: Kind,
  permission: Permission,
  is_allowed: Bool,
  day: Int = today,
) {
  var grounds = copy diary.grounds, tikanga = copy diary.grounds.marae.tikanga
  tikanga.set(kind, permission, is_allowed)
  grounds.set_tikanga(tikanga)
  diary.change_grounds(grounds, day)
}
