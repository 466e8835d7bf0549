// Where and when something happens, and what it means for two things to want the same place.
import json { Json }
import ./span { Span }

pub type VenueId = distinct Int
pub type SpaceId = distinct Int

// Our own marae. Every other venue is a neighbour.
pub const home = VenueId(0)

// Some spaces at one venue, for a span of time. No two venues have a space with the same id.
pub data Spot { venue: VenueId, spaces: List<SpaceId>, span: Span }
pub Spot is Json

pub fn Spot.uses(self, space: SpaceId, slot: Int) -> Bool { @spaces.has(space) and @span.has(slot) }

pub fn Spot.clashes_with(self, other: Spot) -> Bool {
  @span.overlaps(other.span) and @spaces.any(space => other.spaces.has(space))
}

pub fn Spot.includes(self, other: Spot) -> Bool {
  @span.has(other.span.first)
    and @span.has(other.span.last)
    and other.spaces.all(space => @spaces.has(space))
}

// What's left of a spot once others are taken out of it.
pub fn Spot.without_any(self, others: [Spot]) -> List<Spot> {
  claim is_what_remains(self, others, result)

  var parts: List<Spot> = [copy self]
  for done, other in others {
    invariant is_what_remains(self, others[..done], parts)

    parts = parts.flat_map(it => it.without(other))
  }

  parts
}

spec fn is_what_remains(whole: Spot, others: [Spot], parts: [Spot]) -> Bool {
  (every part in parts {
    part.venue == whole.venue
      and whole.includes(part)
      and every other in others { not other.clashes_with(part) }
  })
    and every space in whole.spaces {
      every slot in whole.span.first..=whole.span.last {
        (any other in others { other.uses(space, slot) })
          or any part in parts { part.uses(space, slot) }
      }
    }
}

// Its other spaces are left for all of its time, and those that they share for before and after.
fn Spot.without(self, other: Spot) -> List<Spot> {
  claim is_what_remains(self, [other], result)

  if not @clashes_with(other) { return [copy self] }
  apart = @spaces.filter(it => not other.spaces.has(it))
  shared = Spot { ..self, spaces: @spaces.filter(it => other.spaces.has(it)) }
  var parts = List<Spot>()
  if not apart.is_empty() { parts.push(Spot { ..self, spaces: apart }) }
  if @span.first < other.span.first {
    parts.push(Spot { ..shared, span: Span { ..@span, last: other.span.first - 1 } })
  }

  if other.span.last < @span.last {
    parts.push(Spot { ..shared, span: Span { ..@span, first: other.span.last + 1 } })
  }

  parts
}

// The diary's rules are stated by `clashes_with`, so this says that it means what it should.
pub proof fn a_clash_is_one_space_wanted_twice_at_once(
  a: Spot,
  b: Spot,
  space: SpaceId,
  slot: Int,
) {
  spec both_begun = max(a.span.first, b.span.first)
  claim if a.uses(space, slot) and b.uses(space, slot) { a.clashes_with(b) }
  claim if a.clashes_with(b) {
    any it in a.spaces { a.uses(it, both_begun) and b.uses(it, both_begun) }
  }

  claim a.clashes_with(b) == b.clashes_with(a)
}
