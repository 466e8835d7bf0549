// A tangihanga, and the spaces and time that are set aside for it.
import json { Json }
import ./span { Slot, Span, day_of, nearest_slot, part_of, parts_a_day }
import ./spot { SpaceId, Spot, home }

pub type TangihangaId = distinct Int

// The time that's kept on either side of a tangihanga, in parts of a day.
pub type Margin = Int where 0 <= it <= 3 * parts_a_day

pub data Tangihanga {
  key id: TangihangaId,
  name: Text,
  span: Span,
  spaces: List<SpaceId>,
  preparation: Margin,
  clearing: Margin,
}

pub Tangihanga is Json

// All the time that's set aside, from the start of preparation to the end of clearing up.
pub fn Tangihanga.whole_span(self) -> Span {
  Span {
    first: nearest_slot(@span.first - @preparation),
    last: nearest_slot(@span.last + @clearing),
  }
}

// Whether a spot is on our grounds at any time that's set aside, in whichever spaces.
pub fn Tangihanga.is_during(self, spot: Spot) -> Bool {
  spot.venue == home and @is_on_in(spot.span)
}

// Whether it's there during the funeral itself, and not just the preparation or clearing up.
pub fn Tangihanga.is_funeral_during(self, spot: Spot) -> Bool {
  spot.venue == home and @span.overlaps(spot.span)
}

// Whether a spot needs a space that's set aside.
pub fn Tangihanga.takes(self, spot: Spot) -> Bool {
  @is_on_in(spot.span) and spot.spaces.any(space => @spaces.has(space))
}

fn Tangihanga.is_on_in(self, span: Span) -> Bool {
  span.first - @clearing <= @span.last and @span.first <= span.last + @preparation
}

pub fn Tangihanga.has_ended(self, today: Int) -> Bool { day_of(@span.last + @clearing) < today }

pub fn Tangihanga.can_be_extended(self) -> Bool { Slot.of(@span.last + parts_a_day) is not none }

pub fn Tangihanga.extended_by_a_day(self) -> Tangihanga {
  claim result == Tangihanga { ..self, span: result.span } and result.span.first == @span.first
  claim day_of(result.span.last) == day_of(@span.last) + 1
  claim part_of(result.span.last) == part_of(@span.last)

  Tangihanga { ..self, span: Span { first: @span.first, last: @span.last + parts_a_day } }
}

// A spot that a tangihanga doesn't take has none of its spaces at any moment from the start of
// preparation to the end of clearing up.
pub proof fn preparation_is_set_aside_too(tangihanga: Tangihanga, spot: Spot, slot: Int) {
  require tangihanga.span.first - tangihanga.preparation <= slot
  require slot <= tangihanga.span.last + tangihanga.clearing
  claim every space in tangihanga.spaces {
    if spot.uses(space, slot) { tangihanga.takes(spot) }
  }
}
