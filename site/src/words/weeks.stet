// What came of saving a booking for some weeks, in words.
import ../rules/span { day_of }
import ../rules/spot { Spot }
import ../rules/weekly { Weeks, weeks_later }
import ./dates { day_and_year_text }

pub fn saved_text(title: Str, first: Spot, weeks: Weeks, today: Int) -> Text {
  if weeks == 1 { return "{title} is saved." }
  (from, to) = (start_text(first, today), start_text(weeks_later(first, weeks - 1), today))
  "{title}: {weeks} bookings were added, from {from} to {to}."
}

fn start_text(spot: Spot, today: Int) -> Text { day_and_year_text(day_of(spot.span.first), today) }
