// Enters a booking for several weeks running. The diary keeps no note that they came together.
import ./booking { BookingId, Gathering }
import ./diary { Diary, Taken }
import ./objection { Objection }
import ./span { Span, parts_a_day }
import ./spot { Spot }

pub const most_weeks = 52
pub const slots_a_week = 7 * parts_a_day

pub type Weeks = Int where 1 <= it <= most_weeks

// A week that can't be added. The first week's number is 1.
pub data Clash { week: Int, spot: Spot, objection: Objection }
pub data Refused { clashes: List<Clash> }

pub fn weeks_later(spot: Spot, weeks: Int) -> Spot {
  shift = weeks * slots_a_week
  Spot { ..spot, span: Span { first: spot.span.first + shift, last: spot.span.last + shift } }
}

// Adds every week or none, since a week that was quietly left out is a family that nobody rings.
pub fn add_weekly(
  edit diary: Diary,
  gathering: Gathering,
  first: Spot,
  weeks: Weeks,
  linked: [BookingId],
  taken: Taken,
) {
  var changed = copy diary, clashes = List<Clash>()
  for week in 0..weeks {
    spot = weeks_later(first, week)
    _ = changed.add(gathering, spot, taken) catch objection {
      clashes.push(Clash { week: week + 1, spot, objection })
    }
  }

  if not clashes.is_empty() { fail Refused { clashes } }

  // If another tab has undone a booking that was picked, its id may now be one of these weeks'.
  others = linked.filter(id => diary.booking(id) is not none)
  changed.link_with(changed.bookings[diary.bookings.size].id, others)
  diary = changed
}
