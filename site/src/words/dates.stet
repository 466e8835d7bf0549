// Days and spans in words, as they'd be said in New Zealand.
import time
import ../rules/span { Slot, Span, day_of, part_of }

const weekdays: List<Text> = ["Mon", "Tue", "Wed", "Thu", "Fri", "Sat", "Sun"]

pub fn date_of(day: Int) -> time.Date { time.Date.from_day_number(day) }

pub fn weekday_text(day: Int) -> Text { weekdays[date_of(day).weekday() - 1] }

pub fn day_text(day: Int) -> Text {
  date = date_of(day)
  "{weekday_text(day)} {date.day} {time.month_names[date.month - 1].first_bytes(3)}"
}

// The year is only given if it isn't this one.
pub fn day_and_year_text(day: Int, today: Int) -> Text {
  year = date_of(day).year
  if year == date_of(today).year { day_text(day) } else { "{day_text(day)} {year}" }
}

pub fn slot_text(slot: Slot) -> Text { "{day_text(day_of(slot))} {part_of(slot).name}" }

pub fn span_text(span: Span) -> Text {
  (first_day, last_day) = (day_text(day_of(span.first)), day_text(day_of(span.last)))
  (first, last) = (part_of(span.first), part_of(span.last))
  if day_of(span.first) != day_of(span.last) {
    is_whole_days = first == :morning and last == :night
    if is_whole_days { return "{first_day} to {last_day}" }
    return "{slot_text(span.first)} to {slot_text(span.last)}"
  }

  match (first, last) {
    (:morning, :night) => "{first_day}, all day and night"
    (:evening, :night) => "{first_day}, evening and overnight"
    (:night, :night) => "{first_day}, overnight"
    _ if first == last => "{first_day}, {first.name}"
    _ if span.last - span.first == 1 => "{first_day}, {first.name} and {last.name}"
    else => "{first_day}, {first.name} to {last.name}"
  }
}

pub fn relative_day_text(day: Int, today: Int) -> Text {
  match day - today {
    -1 => "yesterday"
    0 => "today"
    1 => "tomorrow"
    else => "on {day_text(day)}"
  }
}

// Day 20,878 is Monday 1 March 2027, and its morning is slot 83,512.
expect span_text(Span { first: 83_512, last: 83_512 }) == "Mon 1 Mar, morning"
expect span_text(Span { first: 83_512, last: 83_514 }) == "Mon 1 Mar, morning to evening"
expect span_text(Span { first: 83_511, last: 83_512 }) == "Sun 28 Feb night to Mon 1 Mar morning"
expect span_text(Span { first: 83_512, last: 83_519 }) == "Mon 1 Mar to Tue 2 Mar"
