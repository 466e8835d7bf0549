// A booking as it's entered in a form, where it may be unfinished.
import unicode
import ./rules/booking { Booking, BookingId, Gathering, Needs }
import ./rules/diary { Diary }
import ./rules/marae { People }
import ./rules/span { Span, day_of, slot_at }
import ./rules/spot { SpaceId, Spot, VenueId, home }
import ./rules/weekly { Weeks, most_weeks, slots_a_week, weeks_later }
import ./span_draft { Mistake, SpanDraft, draft_of, is_too_far, most_years_away }
import ./words/dates { date_of }

pub data BookingDraft {
  // This is none for a new booking.
  id: BookingId?,
  gathering: Gathering,
  guests: People?,
  days: SpanDraft,
  // This is as it's typed, so that the form can say what's wrong with it. A correction leaves it
  // at 1.
  weeks: Text = "1",
  venue: VenueId,
  spaces: List<SpaceId>,
  linked: List<BookingId>,
}

pub fn blank_draft(today: Int) -> BookingDraft {
  needs = Needs { kind: :hui, guests: 0, room: :seats }
  BookingDraft {
    id: none,
    gathering: Gathering { title: "", needs, contact: "", phone: "" },
    guests: none,
    days: draft_of(Span { first: slot_at(today, :morning), last: slot_at(today, :afternoon) }),
    venue: home,
    spaces: [],
    linked: [],
  }
}

pub fn draft_for(diary: Diary, booking: Booking) -> BookingDraft {
  BookingDraft {
    id: booking.id,
    gathering: booking.gathering,
    guests: booking.gathering.needs.guests,
    days: draft_of(booking.spot.span),
    venue: booking.spot.venue,
    spaces: booking.spot.spaces,
    linked: diary.linked_with(booking.id).map(it => it.id),
  }
}

pub fn BookingDraft.filled_in(self, today: Int) -> (Gathering, Spot, Weeks) {
  (title, contact) = (unicode.trim(@gathering.title), unicode.trim(@gathering.contact))
  if title.is_empty() { fail Mistake { text: "Give the gathering a name." } }
  guests = @guests else fail Mistake { text: "Say about how many guests there'll be." }
  span = @days.span(today)
  if @id is none and span.has_passed(today) { fail Mistake { text: "That time has passed." } }
  weeks = read_weeks(@weeks)
  if contact.is_empty() { fail Mistake { text: "Say who to ring about it." } }
  gathering = Gathering {
    ..@gathering,
    title,
    contact,
    needs: Needs { ..@gathering.needs, guests },
    phone: unicode.trim(@gathering.phone),
    travel_from: unicode.trim(@gathering.travel_from),
  }

  spot = Spot { venue: @venue, spaces: @spaces, span }
  if weeks > 1 { check_repeats(spot, weeks, today) }
  (gathering, spot, weeks)
}

fn check_repeats(first: Spot, weeks: Weeks, today: Int) {
  if first.span.length() > slots_a_week {
    fail Mistake { text: "It lasts more than seven days, so each week would run into the next." }
  }

  // The form would refuse to correct such a week.
  if is_too_far(date_of(day_of(weeks_later(first, weeks - 1).span.last)), today) {
    fail Mistake {
      text: "Check the year. The last week is more than {most_years_away} years from now.",
    }
  }
}

fn read_weeks(typed: Str) -> Weeks {
  mistake = Mistake { text: "The number of weeks must be a whole number from 1 to {most_weeks}." }
  number = unicode.trim(typed).to_int() else fail mistake
  Weeks.of(number) else fail mistake
}
