// The week's chart: a lane for each space, and a bar for all that uses it.
import ./booking { Booking, PartyId }
import ./cases { trouble }
import ./diary { Diary, Move }
import ./marae { Space }
import ./span { Span, day_of, nearest_slot, parts_a_day }
import ./spot { Spot, VenueId, home }

pub const days_shown = 7
const slots_for_a_title = 5

pub table Look | label: Str {
  margin       | "Preparation and clearing up"
  tangihanga   | "Tangihanga"
  closed       | "Not available"
  booked       | "Booked"
  must_move    | "Must move"
  could_share  | "Could share"
  venue        | "Waiting on the venue"
  agreed       | "Agreed"
  held         | "Held"
  considered   | "Being considered"
}

// `span` is all of it, and `shown` is the part that's in the week. It covers lanes that are next to
// each other, from `top` to `bottom`.
pub data Bar {
  look: Look,
  title: Text,
  span: Span,
  shown: Span,
  top: Int,
  bottom: Int,
  party: PartyId?,
}

data Use { look: Look, title: Text, spot: Spot, party: PartyId? = none }

// One venue's lanes. A later bar is drawn over an earlier one.
pub data Block { key venue: VenueId, spaces: List<Space>, bars: List<Bar> }

pub fn week_from(first_day: Int) -> Span {
  first = nearest_slot(first_day * parts_a_day)
  Span { first, last: nearest_slot(first + days_shown * parts_a_day - 1) }
}

// The week starts today if that shows all of a span, and otherwise a little before the span.
pub fn first_day_showing(span: Span, today: Int) -> Int {
  this_week = week_from(today)
  if this_week.has(span.first) and this_week.has(span.last) {
    today
  } else {
    day_of(span.first) - 2
  }
}

pub fn blocks(diary: Diary, considered: [Move], week: Span, today: Int) -> List<Block> {
  everything =
    grounds_uses(diary) + diary.bookings.flat_map(it => booking_uses(diary, it, considered, today))
  uses = everything.filter(it => it.spot.span.overlaps(week)).sorted_by(it => Int(it.look))
  diary.grounds.marae.venues().map(venue => {
    spaces = diary.grounds.marae.spaces_at(venue)
    Block { venue, bars: uses.flat_map(it => bars_for(it, spaces, week)), spaces }
  })
}

fn bars_for(use: Use, spaces: [Space], week: Span) -> List<Bar> {
  (look, span, party) = (use.look, use.spot.span, use.party)
  shown = Span { first: max(span.first, week.first), last: min(span.last, week.last) }
  var bars = List<Bar>()
  for lane, space in spaces {
    if not use.spot.spaces.has(space.id) { continue }
    if bars.last()?.bottom == lane - 1 {
      bars[bars.size - 1].bottom = lane
    } else {
      bars.push(Bar { look, title: copy use.title, span, shown, top: lane, bottom: lane, party })
    }
  }

  bars
}

// A bar that's too short for its title has it alongside, if nothing else is drawn there.
pub fn Block.has_title_beside(self, bar: Bar, week: Span) -> Bool {
  if not week.has(bar.shown.last + slots_for_a_title) { return false }
  beside = Span { first: bar.shown.last + 1, last: bar.shown.last + slots_for_a_title }
  is_short = bar.shown.last - bar.shown.first + 1 < slots_for_a_title
  is_short
    and not @bars.any(
      it => it.top <= bar.bottom and bar.top <= it.bottom and it.shown.overlaps(beside)
    )
}

fn grounds_uses(diary: Diary) -> List<Use> {
  var uses = List<Use>()
  for tangihanga in diary.grounds.tangihanga {
    spot = Spot { venue: home, spaces: tangihanga.spaces, span: tangihanga.span }
    title = "Tangihanga for {tangihanga.name}"
    uses.push(Use { look: :margin, title, spot: Spot { ..spot, span: tangihanga.whole_span() } })
    uses.push(Use { look: :tangihanga, title, spot })
  }

  for neighbour in diary.grounds.marae.neighbours {
    for spot in neighbour.closed {
      uses.push(Use { look: :closed, title: Look.closed.label, spot })
    }
  }

  uses
}

fn booking_uses(diary: Diary, booking: Booking, considered: [Move], today: Int) -> List<Use> {
  use = Use {
    look: look_of(diary, booking, today),
    title: booking.gathering.title,
    spot: booking.spot,
    party: booking.party,
  }

  var uses = List<Use>()
  if booking.standing == :on { uses.push(use) }
  if booking.held is some(spot) { uses.push(Use { ..use, look: :held, spot }) }
  if considered.first_where(it => it.booking == booking.id) is some(move) {
    uses.push(Use { ..use, look: :considered, spot: move.spot })
  }

  uses
}

fn look_of(diary: Diary, booking: Booking, today: Int) -> Look {
  // Nothing looks settled at a neighbour without its yes, and nothing else looks to be waiting on
  // one.
  spec lacks_yes = booking.is_unconfirmed() and not booking.went_ahead
  claim if lacks_yes { result is not :agreed | :booked }
  claim (result == :venue) == (lacks_yes and trouble(diary.grounds, booking, today) is none)

  in_the_way = if booking.went_ahead { none } else { trouble(diary.grounds, booking, today) }
  match in_the_way {
    some(:must_move(_) | :lost_date | :needs_date) => :must_move
    some(:could_share(_)) => :could_share
    none if booking.is_unconfirmed() and not booking.went_ahead => :venue
    none if booking.first_spot is none => :booked
    none => :agreed
  }
}
