// A span as it's entered in a form, where it may be unfinished or backward.
import time
import ./rules/span { Part, Slot, Span, day_of, part_of, slot_at }
import ./words/dates { date_of }

// What's wrong with a form, in words for whoever is filling it in.
pub data Mistake { text: Text }

pub data SpanDraft {
  first_date: time.Date?,
  first_part: Part,
  last_date: time.Date?,
  last_part: Part,
}

// A date that's further off than this has a slip in its year.
pub const most_years_away = 10

pub fn draft_of(span: Span) -> SpanDraft {
  SpanDraft {
    first_date: date_of(day_of(span.first)),
    first_part: part_of(span.first),
    last_date: date_of(day_of(span.last)),
    last_part: part_of(span.last),
  }
}

pub fn SpanDraft.span(self, today: Int) -> Span {
  first = read_slot(@first_date, @first_part, today)
  last = read_slot(@last_date, @last_part, today)
  if last < first { fail Mistake { text: "It can't end before it begins." } }
  Span { first, last }
}

pub fn read_slot(date: time.Date?, part: Part, today: Int) -> Slot {
  given = date else fail Mistake { text: "Fill in each date." }
  if is_too_far(given, today) {
    fail Mistake { text: "Check the year. It's more than {most_years_away} years from now." }
  }

  slot_at(given.day_number(), part)
}

pub fn is_too_far(date: time.Date, today: Int) -> Bool {
  (date.year - date_of(today).year).abs() > most_years_away
}
