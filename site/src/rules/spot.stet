// Where and when something happens, and what it means for two things to want the same place.
import json { Json }
import ./span { Span }

pub type VenueId = distinct Int
pub type SpaceId = distinct Int

// Our own marae. Every other venue is a neighbour.
pub const home = VenueId(0)

// Some spaces at one venue, for a span of time. No two venues have a space with the same id.
pub data Spot { venue: VenueId, spaces: List<SpaceId>, span: Span }
pub Spot is Json

pub fn Spot.uses(self, space: SpaceId, slot: Int) -> Bool { @spaces.has(space) and @span.has(slot) }

pub fn Spot.clashes_with(self, other: Spot) -> Bool {
  @span.overlaps(other.span) and @spaces.any(space => other.spaces.has(space))
}

pub fn Spot.includes(self, other: Spot) -> Bool {
  @span.has(other.span.first)
    and @span.has(other.span.last)
    and other.spaces.all(space => @spaces.has(space))
}

// The diary's rules are stated by `clashes_with`, so this says that it means what it should.
pub proof fn a_clash_is_one_space_wanted_twice_at_once(
  a: Spot,
  b: Spot,
  space: SpaceId,
  slot: Int,
) {
  spec both_begun = max(a.span.first, b.span.first)
  claim if a.uses(space, slot) and b.uses(space, slot) { a.clashes_with(b) }
  claim if a.clashes_with(b) {
    any it in a.spaces { a.uses(it, both_begun) and b.uses(it, both_begun) }
  }

  claim a.clashes_with(b) == b.clashes_with(a)
}
