// Time, as a marae's diary counts it: in mornings, afternoons, evenings and nights.
import json { Json }

pub type Part = morning | afternoon | evening | night

pub const parts_a_day = 4

// A slot is one part of one day, counted from the morning of 1 January 1970, which is also day 0.
// The bounds keep every slot on a date that can be written with four digits for its year.
pub type Slot = Int where first_slot <= it <= last_slot

const first_slot = -2_000_000
const last_slot = 11_000_000

// Both ends are included.
pub data Span { first: Slot, last: Slot } where first <= last
pub Span is Json

pub fn slot_at(day: Int, part: Part) -> Slot { day * parts_a_day + Int(part) }

// For what's drawn around a date, which stops at either end of the calendar.
pub fn nearest_slot(slot: Int) -> Slot { slot.clamp(first_slot, last_slot) }

pub fn day_of(slot: Int) -> Int { slot.floor_div(parts_a_day) }

pub fn part_of(slot: Slot) -> Part { Part.all[slot.floor_mod(parts_a_day)] }

pub fn whole_days(first_day: Int, last_day: Int) -> Span {
  Span { first: slot_at(first_day, :morning), last: slot_at(last_day, :night) }
}

pub fn Span.has(self, slot: Int) -> Bool { @first <= slot <= @last }

// Nothing has passed until its last day is over.
pub fn Span.has_passed(self, today: Int) -> Bool { day_of(@last) < today }

pub fn Span.length(self) -> Int { @last - @first + 1 }

pub fn Span.overlaps(self, other: Span) -> Bool { @first <= other.last and other.first <= @last }

// This is none if it would run off either end of the calendar.
pub fn Span.starting_at(self, first: Int) -> Span? {
  claim if result is some(span) {
    span.first == first and span.last - span.first == @last - @first
  }

  Span { first: try Slot.of(first), last: try Slot.of(first + (@last - @first)) }
}

expect day_of(slot_at(20_000, :night)) == 20_000 and part_of(slot_at(20_000, :night)) == :night
expect slot_at(20_000, :night) + 1 == slot_at(20_001, :morning)

expect whole_days(1, 2).has_passed(3) and not whole_days(1, 2).has_passed(2)

expect whole_days(1, 2).overlaps(whole_days(2, 3))
  and not whole_days(1, 2).overlaps(whole_days(3, 3))
