// A form for an alternative of the secretary's own. It's held to the same rules as any other.
import time
import widgets/dialog
import ../deciding
import ../rules/booking { Booking, PartyId }
import ../rules/diary { Diary, Move }
import ../rules/objection { Objection }
import ../rules/span { Slot, day_of, part_of }
import ../rules/spot { SpaceId, Spot, VenueId }
import ../span_draft { Mistake, read_slot }
import ../state
import ../words/dates { date_of, span_text }
import ../words/places { venue_name }
import ../words/reasons { contacts_text, needs_text, objection_text }
import ./form_parts { Problem, SlotFields, SpacePicker }

// The first booking begins at `start`, and the others keep their distance from it.
fn moves_from(
  bookings: [Booking],
  venue: VenueId,
  start: Slot,
  spaces: [List<SpaceId>],
) -> List<Move> {
  var moves = List<Move>()
  for at, booking in bookings {
    span = booking.spot.span.starting_at(start + booking.linked_at - bookings[0].linked_at)
      else fail Mistake { text: "That would run off the end of the calendar." }
    moves.push(Move { booking: booking.id, spot: Spot { venue, spaces: copy spaces[at], span } })
  }

  moves
}

fn first_problem(diary: Diary, bookings: [Booking], moves: [Move], today: Int) -> Text? {
  for at, move in moves {
    gathering = bookings[at].gathering
    prefix = if moves.size > 1 { "{gathering.title}: " } else { "" }
    if diary.objection(bookings[at], move.spot, today) is some(objection) {
      return prefix + objection_text(diary, gathering.needs.kind, move.spot, objection)
    }

    if moves[..at].any(it => it.spot.clashes_with(move.spot)) {
      return prefix + "The booking that it's linked to needs that space then."
    }
  }

  none
}

pub view OwnChoice(party: PartyId, bookings: [Booking], on.close) {
  var venue = Int(bookings[0].spot.venue)
  var date: time.Date? = date_of(day_of(bookings[0].spot.span.first))
  var part = part_of(bookings[0].spot.span.first)
  var spaces = List.filled(bookings.size, List<SpaceId>())
  var problem: Text? = none
  live moves = moves_so_far() catch _ { [] }

  fn moves_so_far() -> List<Move> {
    moves_from(bookings, VenueId(@venue), read_slot(@date, @part, state.today), @spaces)
  }

  fn hold() {
    _ = moves_so_far() catch mistake {
      @problem = mistake.text
      return
    }

    @problem = first_problem(state.diary, bookings, @moves, state.today)
    if @problem is not none { return }
    chosen_moves = copy @moves
    on.close()
    deciding.offer(party, chosen_moves, false)
  }

  <dialog.AlertDialog aria-label="Your own alternative" class="form" on.close={on.close()}>
    <form on.submit={hold()} on.input={@problem = none}>
      <h2>"Your own alternative"</h2>
      <div class="pair">
        <label>
          "Venue"
          <select
            value={edit @venue}
            on.change={@spaces = List.filled(bookings.size, List<SpaceId>())}
          >
            for id in state.marae.venues() {
              <option value="{Int(id)}">{venue_name(state.marae, id)}</option>
            }
          </select>
        </label>
        <SlotFields label="Beginning" date={edit @date} part={edit @part}/>
      </div>
      for at, move in @moves key move.booking {
        // allow(old-index): the form starts over if its bookings change, so they never move.
        <FreeSpaces booking={bookings[at]} spot={move.spot} ticked={edit @spaces[at]}/>
      }
      <Problem text={@problem}/>
      <footer>
        <button type="button" on.click={on.close()}>"Close"</button>
        <button class="primary">"Hold this for {contacts_text(bookings)}"</button>
      </footer>
    </form>
  </dialog.AlertDialog>
}

view FreeSpaces(booking: Booking, spot: Spot, edit ticked: List<SpaceId>) {
  live spaces = state.marae.spaces_at(spot.venue)
  live barred =
    @spaces.map(it => it.id).filter(id => not state.diary.is_free_for(booking, only(spot, id)))

  <div class="stack field">
    <SpacePicker
      legend="{booking.gathering.title}: {span_text(spot.span)}"
      spaces={@spaces}
      ticked={edit @ticked}
      barred={@barred}
    />
    <small class="muted reasons">
      "{needs_text(booking.gathering.needs)}. {why_barred(state.diary, booking, spot, @barred, state.today)}"
    </small>
  </div>
}

fn only(spot: Spot, space: SpaceId) -> Spot { Spot { ..spot, spaces: [space] } }

// Spaces that are barred for the same reason share a sentence.
fn why_barred(diary: Diary, booking: Booking, spot: Spot, barred: [SpaceId], today: Int) -> Text {
  var by_objection = Map<Objection, List<SpaceId>>()
  for space in barred {
    objection = diary.objection(booking, only(spot, space), today) else continue
    by_objection.get_or_insert(objection, []).push(space)
  }

  kind = booking.gathering.needs.kind
  by_objection
    .map((objection, spaces) => objection_text(diary, kind, Spot { ..spot, spaces }, objection))
    .join(" ")
}
