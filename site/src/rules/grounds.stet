// All that decides whether a spot can be used, apart from the other bookings.
import json { Json }
import ./marae { Marae, Neighbour, Space }
import ./spot { SpaceId, Spot, VenueId }
import ./tangihanga { Tangihanga, TangihangaId }
import ./tikanga { Kind }

pub data Grounds {
  marae: Marae,
  tangihanga: List<Tangihanga>,
  // The id for the next space, neighbour or tangihanga. None is ever used twice.
  next_id: Int,
}

pub Grounds is Json

// A space, neighbour or tangihanga has this id until it's put on the grounds.
pub const unsaved_id = -1

pub type Obstacle = set_aside(TangihangaId) | may_not_share(TangihangaId) | venue_closed

// What keeps a kind of gathering out of a spot, if anything does.
pub fn Grounds.obstacle(self, kind: Kind, spot: Spot) -> Obstacle? {
  claim (result is none) == @allows(kind, spot)

  if @tangihanga.first_where(it => it.takes(spot)) is some(taker) { return :set_aside(taker.id) }
  if not @marae.tikanga.may_share.has(kind) {
    if @tangihanga.first_where(it => it.is_during(spot)) is some(host) {
      return :may_not_share(host.id)
    }
  }

  if @marae.is_closed(spot) { :venue_closed } else { none }
}

pub fn Grounds.allows(self, kind: Kind, spot: Spot) -> Bool {
  not @tangihanga.any(it => it.takes(spot))
    and (@marae.tikanga.may_share.has(kind) or not @tangihanga.any(it => it.is_during(spot)))
    and not @marae.is_closed(spot)
}

// The tangihanga that a gathering in this spot would share the grounds with.
pub fn Grounds.alongside(self, spot: Spot) -> List<TangihangaId> {
  @tangihanga.filter(it => it.is_during(spot)).map(it => it.id)
}

// Replaces the tangihanga that has this one's id, or else adds it with an id of its own.
pub fn Grounds.put_tangihanga(edit self, take tangihanga: Tangihanga) {
  if @tangihanga.find_where(it => it.id == tangihanga.id) is some(at) {
    @tangihanga[at] = tangihanga
  } else {
    @tangihanga.push(Tangihanga { ..tangihanga, id: TangihangaId(@take_id()) })
  }
}

pub fn Grounds.put_space(edit self, take space: Space) {
  if @marae.spaces.find_where(it => it.id == space.id) is some(at) {
    @marae.spaces[at] = space
  } else {
    id = SpaceId(@take_id())
    @marae.spaces.push(Space { ..space, id })
  }
}

pub fn Grounds.put_neighbour(edit self, take neighbour: Neighbour) {
  if @marae.neighbours.find_where(it => it.id == neighbour.id) is some(at) {
    @marae.neighbours[at] = neighbour
  } else {
    id = VenueId(@take_id())
    @marae.neighbours.push(Neighbour { ..neighbour, id })
  }
}

pub fn Grounds.remove_space(edit self, id: SpaceId) {
  @marae.spaces.retain(it => it.id != id)
  for edit tangihanga in @tangihanga { tangihanga.spaces.retain(it => it != id) }
}

pub fn Grounds.remove_neighbour(edit self, id: VenueId) {
  @marae.neighbours.retain(it => it.id != id)
  @marae.spaces.retain(it => it.venue != id)
}

fn Grounds.take_id(edit self) -> Int {
  @next_id += 1
  @next_id - 1
}
