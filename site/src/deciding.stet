// The case that's open, the alternative that's being considered for it, and the decisions.
import widgets/toasts
import ./rules/alternatives { alternatives }
import ./rules/booking { Booking, BookingId, PartyId, Standing }
import ./rules/cases { Case, needs_deciding }
import ./rules/desk { Answer }
import ./rules/diary { Move }
import ./rules/neighbours { Enquiry }
import ./rules/span { Span }
import ./state

var opened: PartyId? = none
var ticks = Map<BookingId, Bool>()
var considered = List<Move>()

// Until a case is opened, it's the most pressing.
pub live case =
  state.queue.first_where(it => it.party == @opened) else state.queue.min_by(it => Int(it.stage))

pub live next_case =
  state.queue.first_where(it => it.stage == :to_decide and it.party != @case?.party)

// The bookings that the next decision is about.
pub live chosen: List<Booking> = if @case is some(open_case) {
  open_case.whole_party().filter(it => @ticks.get(it.id) else is_chosen_at_first(open_case, it))
} else {
  []
}

pub live options = if @case is some(open_case) and not open_case.has_hold() {
  alternatives(state.diary, open_case, @chosen, state.today)
} else {
  []
}

pub live could_have_gone_ahead = @chosen.any(
  it => it.has_passed(state.today)
    and needs_deciding(state.grounds, it, state.today)
    and not it.went_ahead
)

// This is none once what was picked is no longer to be had.
pub live picked = @options.first_where(it => it.moves == @considered)

// The time that the chart should show: what's picked, or else what's held, or else what's booked.
pub live focus: Span? = @picked?.moves.first()?.spot.span
  else @case?.bookings.filter_map(it => it.held).first()?.span
  else @case?.bookings.first()?.spot.span

// One that's over or cancelled isn't brought back just because one that it's linked to moves.
fn is_chosen_at_first(of_case: Case, booking: Booking) -> Bool {
  if of_case.past.has(booking) { return false }
  booking.standing != :cancelled or of_case.bookings.all(it => it.standing == :cancelled)
}

pub fn open(party: PartyId?) {
  @opened = party
  @ticks.clear()
  @considered.clear()
}

// On a phone the case is below the queue, and in a long queue it may be far above.
pub fn go_to_case(party: PartyId) {
  open(party)
  Window.focus("case")
  if Window.matches_media("(max-width: 60rem)") {
    Window.scroll_to("case")
  } else {
    Window.scroll_into_view("case-title")
  }
}

pub fn choose(booking: BookingId, is_chosen: Bool) { @ticks[booking] = is_chosen }

pub fn consider(moves: [Move]) { @considered = copy moves }

// Holds an alternative, and books it at once if the family has already agreed.
pub fn offer(party: PartyId, moves: [Move], is_agreed: Bool) {
  today = state.today
  state.change(desk => {
    desk.diary.hold(party, moves, today)
    if is_agreed { desk.answer(party, :already_agreed, today) }
  }) catch _ {
    toasts.show("That's no longer free, so nothing was held.", kind: :error)
  }

  open(party)
}

pub fn answer(party: PartyId, reply: Answer) {
  today = state.today
  state.change(desk => desk.answer(party, reply, today))
  open(party)
}

pub fn answer_for_unconfirmed(party: PartyId, went_ahead: Bool) {
  today = state.today
  state.change(desk => desk.answer_for_unconfirmed(party, went_ahead, today))
  open(party)
}

// The case stays open, though it may now be behind others in the queue.
pub fn note_venue_yes(answered: [Enquiry]) {
  (enquiries, today) = (copy answered, state.today)
  @opened = @case?.party
  state.change(desk => desk.note_venue_yes(enquiries, today))
}

pub fn release(party: PartyId) {
  state.change(desk => desk.diary.release(party))
  open(party)
}

pub fn stand_down(party: PartyId, standing: Standing) {
  ids = @chosen.map(it => it.id)
  state.change(desk => desk.diary.stand_down(party, ids, standing))
  open(party)
}

pub fn mark_gone_ahead(party: PartyId) {
  (ids, today) = (@chosen.map(it => it.id), state.today)
  state.change(desk => desk.diary.mark_gone_ahead(ids, today))
  toasts.show("It's recorded as having gone ahead.")
  open(party)
}

pub fn unlink(party: PartyId) {
  state.change(desk => desk.diary.unlink(party))
  toasts.show("They're no longer linked.")
  open(none)
}
