// Our marae and its neighbours: what spaces they have, and what each space is good for.
import json { Json }
import ./spot { SpaceId, Spot, VenueId, home }
import ./tikanga { Tikanga }

pub type People = Int where 0 <= it <= 99_999, "Enter a whole number from 0 to 99,999."

// What a gathering needs a place for each guest to have.
pub table Room | label: Str {
  seats        | "Seats indoors"
  beds         | "Beds"
  open_air     | "Open ground"
}

pub Room is Json

pub data Space {
  key id: SpaceId,
  venue: VenueId,
  name: Text,
  seats: People = 0,
  beds: People = 0,
  open_air: People = 0,
  has_kitchen: Bool = false,
}

pub data Neighbour {
  key id: VenueId,
  name: Text,
  contact: Text,
  phone: Text,
  // The spaces and times that they've told us we can't have.
  closed: List<Spot> = [],
}

pub data Marae { name: Text, spaces: List<Space>, neighbours: List<Neighbour>, tikanga: Tikanga }
pub Marae is Json

pub fn Space.capacity(self, room: Room) -> People {
  match room {
    :seats => @seats
    :beds => @beds
    :open_air => @open_air
  }
}

pub fn Marae.venues(self) -> List<VenueId> { [home] + @neighbours.map(it => it.id) }

pub fn Marae.neighbour(self, id: VenueId) -> Neighbour? {
  @neighbours.first_where(it => it.id == id)
}

pub fn Marae.spaces_at(self, venue: VenueId) -> List<Space> {
  @spaces.filter(space => space.venue == venue)
}

pub fn Marae.spaces_of(self, spot: Spot) -> List<Space> {
  @spaces.filter(space => space.venue == spot.venue and spot.spaces.has(space.id))
}

// Whether a spot names at least one space, and only spaces that its venue has.
pub fn Marae.has_spot(self, spot: Spot) -> Bool {
  not spot.spaces.is_empty() and @spaces_of(spot).size == spot.spaces.size
}

pub fn Marae.is_closed(self, spot: Spot) -> Bool {
  @neighbours.any(it => it.closed.any(closed => closed.clashes_with(spot)))
}

pub fn Marae.is_wholly_closed(self, spot: Spot) -> Bool {
  @neighbours.any(it => it.closed.any(closed => closed.includes(spot)))
}
