// Every booking in the diary, as a table.
import fields
import icons { Icon }
import extra/data_table
import ../booking_draft { BookingDraft, blank_draft, draft_for }
import ../rules/booking { Booking, BookingId }
import ../rules/cases { Stage, is_over, trouble }
import ../rules/span { day_of }
import ../state
import ../words/dates { date_of, span_text }
import ../words/places { listed, place_text }
import ./booking_form { BookingForm }

data Row {
  id: Int,
  title: Text,
  linked: Text,
  // This sorts by time, and `when` is shown in its place.
  begins: Text,
  when: Text,
  place: Text,
  guests: Int,
  contact: Text,
  status: Text,
}

pub Row is fields.Fields

fn row_for(booking: Booking) -> Row {
  (gathering, span) = (booking.gathering, booking.spot.span)
  year = date_of(day_of(span.first)).year
  Row {
    id: Int(booking.id),
    title: gathering.title,
    linked: listed(state.diary.linked_with(booking.id).map(it => it.gathering.title)),
    begins: span.first.zero_pad(8),
    when: if year == date_of(state.today).year {
      span_text(span)
    } else {
      "{span_text(span)} ({year})"
    },
    place: place_text(state.marae, booking.spot),
    guests: gathering.needs.guests,
    contact: gathering.contact,
    status: status_of(booking),
  }
}

fn status_of(booking: Booking) -> Text {
  if booking.held is not none { return "Awaiting an answer" }
  if booking.standing == :waiting { return "Waiting for a date" }
  if booking.standing == :cancelled { return "Cancelled" }
  if is_over(state.grounds, booking, state.today) { return "Past" }
  match trouble(state.grounds, booking, state.today) {
    some(:must_move(_) | :lost_date) => "Must move"
    some(:could_share(_)) => "Could share"
    some(:needs_date) => "Needs a date"
    none if booking.is_unconfirmed() => Stage.venue.label
    none if not state.grounds.alongside(booking.spot).is_empty() => "Sharing"
    none if booking.first_spot is some(first) and first != booking.spot => "Moved"
    none => "Booked"
  }
}

pub view BookingsScreen() {
  var editing: BookingDraft? = none
  var shows_past = false
  live rows = state.diary.bookings
    .filter(it => @shows_past or not is_over(state.grounds, it, state.today))
    .map(it => row_for(it))
  live columns = [
    data_table.column("title", "Gathering"),
    data_table.column("begins", "When", searchable: false, also_shows: ["when"]),
    data_table.column("place", "Where"),
    data_table.column("guests", "Guests", width: 110, numeric: true),
    data_table.column("contact", "Who to ring", width: 150),
    data_table.column("status", "Status", width: 175),
  ]
  live table = data_table.table(@rows, row => "{row.id}", @columns, default_sort: "begins")

  fn correct(id: Int) {
    booking = state.diary.booking(BookingId(id)) else return
    @editing = draft_for(state.diary, booking)
  }

  <div class="page">
    <header>
      <hgroup>
        <h2>"Bookings"</h2><p>"Choose one to correct it, or to link it with another."</p>
      </hgroup>
      <button class="primary" on.click={@editing = blank_draft(state.today)}>
        <Icon name={icons.plus}/>"Add a booking"
      </button>
    </header>
    <div class="sheet stack">
      <div class="row">
        <data_table.Search table={@table} label="Search the bookings"/>
        <label class="end">
          <input type="checkbox" checked={edit @shows_past}/>"Show past bookings"
        </label>
      </div>
      <data_table.Table table={@table} label="Bookings" empty="No bookings are coming up.">
        view cell(row, field) {
          match field {
            "title" => {
              <button class="link" on.click={correct(row.id)}>{row.title}</button>
              if not row.linked.is_empty() {
                <small class="linked">"Linked with {row.linked}"</small>
              }
            }
            "begins" => "{row.when}"
            "status" => <span class="badge" class.danger={row.status == "Must move"}>
              {row.status}
            </span>
            else => "{@table.cell_text(row, field)}"
          }
        }
      </data_table.Table>
      <data_table.Footer table={@table}/>
    </div>
  </div>
  if @editing is some(draft) {
    <BookingForm key={draft.id} start={draft} on.close={@editing = none}/>
  }
}
