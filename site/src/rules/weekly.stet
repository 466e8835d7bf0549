// Enters a booking for several weeks running. The diary keeps no note that they came together.
import ./booking { Booking, BookingId, Gathering }
import ./diary { Diary, Taken, enters_only_where_allowed, is_alone }
import ./objection { Objection }
import ./span { Span, parts_a_day }
import ./spot { Spot }

pub const most_weeks = 52
pub const slots_a_week = 7 * parts_a_day

pub type Weeks = Int where 1 <= it <= most_weeks

// A week that can't be added. The first week's number is 1.
pub data Clash { week: Int, spot: Spot, objection: Objection }
pub data Refused { clashes: List<Clash> }

pub fn weeks_later(spot: Spot, weeks: Int) -> Spot {
  shift = weeks * slots_a_week
  Spot { ..spot, span: Span { first: spot.span.first + shift, last: spot.span.last + shift } }
}

// Adds every week or none, since a week that was quietly left out is a family that nobody rings.
pub fn add_weekly(
  edit diary: Diary,
  gathering: Gathering,
  first: Spot,
  weeks: Weeks,
  linked: [BookingId],
  taken: Taken,
) {
  spec start = old diary.bookings.size
  claim if fails { identical(diary, old diary) }
  claim if taken == :now { enters_only_where_allowed(old diary, diary) }
  claim diary.grounds == old diary.grounds

  // It's refused just if a week couldn't be added alone, or would run into the next.
  claim succeeds
    == ((weeks == 1 or first.span.last - first.span.first < 28) and every week in 0..weeks {
      could_be_added(old diary, gathering, weeks_later(first, week), taken)
    })

  claim if succeeds {
    diary.bookings.size == start + weeks and every week in 0..weeks {
      is_as_typed(diary.bookings[start + week], gathering, first, week)
    }
  }

  // The first week is linked with just what was chosen, and the rest with nothing.
  claim if succeeds {
    every at, before in old diary.bookings {
      (diary.bookings[at].party == diary.bookings[start].party) == linked.has(before.id)
    }
  }

  claim if succeeds {
    every week in 1..weeks { is_alone(diary.bookings, diary.bookings[start + week]) }
  }

  // Only a family that it's linked with is touched.
  claim every at, before in old diary.bookings {
    diary.bookings[at] == before
      or any it in old diary.bookings { linked.has(it.id) and it.party == before.party }
  }

  var changed = copy diary, clashes = List<Clash>()
  for week in 0..weeks {
    invariant if taken == :now { enters_only_where_allowed(diary, changed) }
    invariant clashes.is_empty()
      == ((week <= 1 or first.span.last - first.span.first < 28) and every done in 0..week {
        could_be_added(diary, gathering, weeks_later(first, done), taken)
      })

    invariant if clashes.is_empty() {
      changed.bookings.size == start + week
        and (every at, before in diary.bookings { changed.bookings[at] == before })
        and every at in start..start + week {
          is_as_typed(changed.bookings[at], gathering, first, at - start)
            and is_alone(changed.bookings, changed.bookings[at])
        }
    }

    spot = weeks_later(first, week)
    _ = changed.add(gathering, spot, taken) catch objection {
      clashes.push(Clash { week: week + 1, spot, objection })
    }
  }

  if not clashes.is_empty() { fail Refused { clashes } }

  // If another tab has undone a booking that was picked, its id may now be one of these weeks'.
  others = linked.filter(id => diary.booking(id) is not none)
  changed.link_with(changed.bookings[diary.bookings.size].id, others)
  diary = changed
}

spec fn could_be_added(diary: Diary, gathering: Gathering, spot: Spot, taken: Taken) -> Bool {
  diary.grounds.marae.has_spot(spot)
    and (taken == :before_tangihanga or diary.grounds.allows(gathering.needs.kind, spot))
    and every other in diary.bookings { not other.blocks(spot) }
}

// A week is seven days of four slots each.
spec fn is_as_typed(booking: Booking, gathering: Gathering, first: Spot, week: Int) -> Bool {
  (id, party, spot) = (booking.id, booking.party, booking.spot)
  booking == Booking { id, party, gathering, spot, linked_at: spot.span.first }
    and spot.venue == first.venue
    and spot.spaces == first.spaces
    and spot.span.first == first.span.first + week * 28
    and spot.span.last == first.span.last + week * 28
}
