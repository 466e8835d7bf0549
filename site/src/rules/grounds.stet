// All that decides whether a spot can be used, apart from the other bookings.
import json { Json }
import ./marae { Marae, Neighbour, Space }
import ./spot { SpaceId, Spot, VenueId, home }
import ./tangihanga { Tangihanga, TangihangaId }
import ./tikanga { Kind, Tikanga }

pub type Grounds {
  pub readonly marae: Marae,
  pub readonly tangihanga: List<Tangihanga>,
  // The id for the next space, neighbour or tangihanga.
  pub readonly next_id: Int,
}
  // No id is ever given out twice, so changing one thing can't change another. Our marae's is 0.
  claim @next_id > 0
  claim are_own_ids(@tangihanga.map(it => Int(it.id)), @next_id)
  claim are_own_ids(@marae.spaces.map(it => Int(it.id)), @next_id)
  claim are_own_ids(@marae.neighbours.map(it => Int(it.id)), @next_id)
  claim every method { @next_id >= old @next_id }
  // Changing the places or the tikanga sets nothing aside and frees nothing, bar a space that's
  // gone.
  claim every method except [put_tangihanga, extend, remove_tangihanga, remove_space] {
    @tangihanga == old @tangihanga
  }

pub Grounds is Json

// A space, neighbour or tangihanga has this id until it's put on the grounds.
pub const unsaved_id = -1

pub type Obstacle = set_aside(TangihangaId) | may_not_share(TangihangaId) | venue_closed

fn are_own_ids(ids: [Int], next_id: Int) -> Bool {
  every later in 0..ids.size {
    0 < ids[later] < next_id and every earlier in 0..later { ids[earlier] != ids[later] }
  }
}

pub fn Grounds.new(take marae: Marae) -> Grounds {
  require are_own_ids(marae.spaces.map(it => Int(it.id)), Int.max_value())
  require are_own_ids(marae.neighbours.map(it => Int(it.id)), Int.max_value())

  last_space = marae.spaces.map(it => Int(it.id)).max() else 0
  last_neighbour = marae.neighbours.map(it => Int(it.id)).max() else 0
  Grounds { marae, tangihanga: [], next_id: max(last_space, last_neighbour) + 1 }
}

// What keeps a kind of gathering out of a spot, if anything does.
pub fn Grounds.obstacle(self, kind: Kind, spot: Spot) -> Obstacle? {
  claim (result is none) == @allows(kind, spot)

  if @tangihanga.first_where(it => it.takes(spot)) is some(taker) { return :set_aside(taker.id) }
  if not @marae.tikanga.may_share.has(kind) {
    if @tangihanga.first_where(it => it.is_during(spot)) is some(host) {
      return :may_not_share(host.id)
    }
  }

  if @marae.is_closed(spot) { :venue_closed } else { none }
}

pub fn Grounds.allows(self, kind: Kind, spot: Spot) -> Bool {
  not @tangihanga.any(it => it.takes(spot))
    and (@marae.tikanga.may_share.has(kind) or not @tangihanga.any(it => it.is_during(spot)))
    and not @marae.is_closed(spot)
}

// The tangihanga that a gathering in this spot would share the grounds with.
pub fn Grounds.alongside(self, spot: Spot) -> List<TangihangaId> {
  @tangihanga.filter(it => it.is_during(spot)).map(it => it.id)
}

// Those of them whose own days it would share.
pub fn Grounds.funerals_during(self, spot: Spot) -> List<TangihangaId> {
  claim every it in @tangihanga {
    result.has(it.id)
      == (spot.venue == home
        and it.span.first <= spot.span.last
        and spot.span.first <= it.span.last)
  }

  @tangihanga.filter(it => it.is_funeral_during(spot)).map(it => it.id)
}

// Replaces the tangihanga that has this one's id, or else adds it with an id of its own.
pub fn Grounds.put_tangihanga(edit self, take tangihanga: Tangihanga) {
  claim @marae == old @marae
  claim if any it in old @tangihanga { it.id == tangihanga.id } {
    @tangihanga == (old @tangihanga).map(it => if it.id == tangihanga.id { tangihanga } else { it })
  } else {
    @tangihanga == old @tangihanga + [Tangihanga { ..tangihanga, id: TangihangaId(old @next_id) }]
      and @next_id > old @next_id
  }

  if @tangihanga.find_where(it => it.id == tangihanga.id) is some(at) {
    @tangihanga[at] = tangihanga
  } else {
    id = TangihangaId(@take_id())
    @tangihanga.push(Tangihanga { ..tangihanga, id })
  }
}

pub fn Grounds.extend(edit self, id: TangihangaId) {
  claim @marae == old @marae and @tangihanga.size == old @tangihanga.size
  claim every at, before in old @tangihanga {
    @tangihanga[at] == if before.id == id { before.extended_by_a_day() } else { before }
  }

  at = @tangihanga.find_where(it => it.id == id) else return
  @tangihanga[at] = @tangihanga[at].extended_by_a_day()
}

pub fn Grounds.remove_tangihanga(edit self, id: TangihangaId) {
  claim @marae == old @marae and @tangihanga == (old @tangihanga).filter(it => it.id != id)

  @tangihanga.retain(it => it.id != id)
}

pub fn Grounds.rename(edit self, take name: Text) { @marae.name = name }

pub fn Grounds.set_tikanga(edit self, take tikanga: Tikanga) { @marae.tikanga = tikanga }

// Notes that each of these spots has been turned down by the neighbour whose it is.
pub fn Grounds.close(edit self, refused: [Spot]) {
  claim @marae.neighbours.size == old @marae.neighbours.size
  claim every at, before in old @marae.neighbours {
    now = @marae.neighbours[at]
    (every spot in before.closed { now.closed.has(spot) })
      and (every spot in refused { spot.venue != before.id or now.closed.has(spot) })
      and (every spot in now.closed { before.closed.has(spot) or refused.has(spot) })
  }

  for edit neighbour in @marae.neighbours {
    neighbour.closed += refused.filter(it => it.venue == neighbour.id)
  }
}

pub fn Grounds.put_space(edit self, take space: Space) {
  if @marae.spaces.find_where(it => it.id == space.id) is some(at) {
    @marae.spaces[at] = space
  } else {
    id = SpaceId(@take_id())
    @marae.spaces.push(Space { ..space, id })
  }
}

pub fn Grounds.put_neighbour(edit self, take neighbour: Neighbour) {
  if @marae.neighbours.find_where(it => it.id == neighbour.id) is some(at) {
    @marae.neighbours[at] = neighbour
  } else {
    id = VenueId(@take_id())
    @marae.neighbours.push(Neighbour { ..neighbour, id })
  }
}

pub fn Grounds.remove_space(edit self, id: SpaceId) {
  claim @tangihanga.size == old @tangihanga.size
  claim every at, before in old @tangihanga {
    @tangihanga[at] == Tangihanga { ..before, spaces: before.spaces.filter(it => it != id) }
  }

  @marae.spaces.retain(it => it.id != id)
  for edit tangihanga in @tangihanga { tangihanga.spaces.retain(it => it != id) }
}

pub fn Grounds.remove_neighbour(edit self, id: VenueId) {
  @marae.neighbours.retain(it => it.id != id)
  @marae.spaces.retain(it => it.venue != id)
}

fn Grounds.take_id(edit self) -> Int {
  @next_id += 1
  @next_id - 1
}
