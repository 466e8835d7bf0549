// What came of saving a booking for some weeks, in words.
import ../rules/diary { Diary }
import ../rules/span { day_of }
import ../rules/spot { Spot }
import ../rules/tikanga { Kind }
import ../rules/weekly { Clash, Weeks, weeks_later }
import ./dates { day_and_year_text }
import ./reasons { objection_text }

// More reasons than this would cover the form.
const most_reasons = 3

pub fn saved_text(title: Str, first: Spot, weeks: Weeks, today: Int) -> Text {
  if weeks == 1 { return "{title} is saved." }
  (from, to) = (start_text(first, today), start_text(weeks_later(first, weeks - 1), today))
  "{title}: {weeks} bookings were added, from {from} to {to}."
}

pub fn clashes_text(diary: Diary, kind: Kind, clashes: [Clash], today: Int) -> Text {
  var sentences: List<Text> = ["Nothing was added."]
  for clash in clashes[..min(clashes.size, most_reasons)] {
    reason = objection_text(diary, kind, clash.spot, clash.objection)
    sentences.push("Week {clash.week}, {start_text(clash.spot, today)}: {reason}")
  }

  more = clashes.size - most_reasons
  if more > 0 {
    sentences.push("{more.with_noun("later week isn't", "later weeks aren't")} free either.")
  }

  sentences.join(" ")
}

fn start_text(spot: Spot, today: Int) -> Text { day_and_year_text(day_of(spot.span.first), today) }
