// Time, as a marae's diary counts it: in mornings, afternoons, evenings and nights.
import json { Json }

pub type Part = morning | afternoon | evening | night

pub const parts_a_day = 4

// A slot is one part of one day, counted from the morning of 1 January 1970, which is also day 0.
// The bounds keep every slot on a date that can be written with four digits for its year.
pub type Slot = Int where -2_000_000 <= it <= 11_000_000

// Both ends are included.
pub data Span { first: Slot, last: Slot } where first <= last
pub Span is Json

pub fn slot_at(day: Int, part: Part) -> Slot { day * parts_a_day + Int(part) }

pub fn day_of(slot: Slot) -> Int { slot.floor_div(parts_a_day) }

pub fn part_of(slot: Slot) -> Part { Part.all[slot.floor_mod(parts_a_day)] }

pub fn whole_days(first_day: Int, last_day: Int) -> Span {
  Span { first: slot_at(first_day, :morning), last: slot_at(last_day, :night) }
}

pub fn Span.has(self, slot: Int) -> Bool { @first <= slot <= @last }

pub fn Span.length(self) -> Int { @last - @first + 1 }

pub fn Span.overlaps(self, other: Span) -> Bool { @first <= other.last and other.first <= @last }

pub fn Span.starting_at(self, first: Slot) -> Span {
  claim result.first == first and result.last - result.first == @last - @first

  Span { first, last: first + (@last - @first) }
}

expect day_of(slot_at(20_000, :night)) == 20_000 and part_of(slot_at(20_000, :night)) == :night
expect slot_at(20_000, :night) + 1 == slot_at(20_001, :morning)

expect whole_days(1, 2).overlaps(whole_days(2, 3))
  and not whole_days(1, 2).overlaps(whole_days(3, 3))
