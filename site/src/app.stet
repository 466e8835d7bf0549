// A queue for rearranging a marae's bookings when a tangihanga takes precedence.
import icons { Icon }
import widgets/dialog
import widgets/tabs
import widgets/toasts
import widgets/tooltips
import ./rules/desk { Desk }
import ./rules/diary { Diary }
import ./state
import ./views/backups { Backups, Notices }
import ./views/booking_form
import ./views/bookings { BookingsScreen }
import ./views/calls { CallsScreen }
import ./views/places { PlacesScreen }
import ./views/queue_screen { QueueScreen }
import ./views/tikanga { TikangaScreen }
import ./views/venues

// Only the booking form's second button enters a booking as taken before word came.
claim before Diary.add(taken: taken) { taken == :now or booking_form.vouch_taken_beforehand called }

claim before Diary.revise(taken: taken) {
  taken == :now or booking_form.vouch_taken_beforehand called
}

claim never uses booking_form.vouch_taken_beforehand except [booking_form.SecondButton]

// A correction only says that a gathering went ahead once the secretary has been asked.
claim before Desk.correct(went_ahead: went_ahead) { not went_ahead or dialog.confirm returned true }

// Nothing but the answer's own button confirms a place. Marking a call as made doesn't.
claim never uses Diary.note_yes except [venues.VenueAnswers]

table Screen | label: Str {
  queue      | "Queue"
  calls      | "Calls"
  bookings   | "Bookings"
  places     | "Places"
  tikanga    | "Tikanga"
}

var screen = Screen.queue
var shows_backups = false

// A new marae's spaces have to be described before anything else.
fn start_own() { (@screen, @shows_backups) = (:places, false) }

view Page() {
  <header class="top">
    <div class="title">
      <svg viewBox="0 0 40 32" aria-hidden="true">
        <path d="M2 24 20 8l18 16M20 8V2M9 18v12M31 18v12M17 30v-9h6v9"/>
      </svg>
      <hgroup><h1>"Bookings That Must Move"</h1><p>{state.marae.name}</p></hgroup>
    </div>
    <tabs.Tabs
      id="screens"
      aria-label="Screens"
      items={Screen.all}
      selected={@screen}
      on.select={@screen = value}
    >
      view label(shown) {
        <span class="label">{shown.label}</span>
        if count_for(shown) > 0 { " " <span class="tally">"{count_for(shown)}"</span> }
      }
    </tabs.Tabs>
    <Tools/>
  </header>
  <Notices on.start_own={start_own()}/>
  <main>
    <tabs.Panel id="screens">
      match @screen {
        :queue => <QueueScreen/>
        :calls => <CallsScreen/>
        :bookings => <BookingsScreen/>
        :places => <PlacesScreen/>
        :tikanga => <TikangaScreen/>
      }
    </tabs.Panel>
  </main>
  if @shows_backups {
    <Backups on.close={@shows_backups = false} on.start_own={start_own()}/>
  }
  <dialog.ConfirmDialog/>
  <toasts.ToastList/>
  <tooltips.Tooltips/>
}

// How many things on a screen need the secretary to act.
fn count_for(shown: Screen) -> Int {
  match shown {
    :queue =>
      state.queue.count(it => it.stage == :to_decide or (it.is_flagged and it.stage != :held))
    :calls => state.calls.size
    else => 0
  }
}

view Tools() {
  <div class="tools">
    <button
      class="ghost"
      aria-label="Undo"
      disabled={not state.can_undo}
      on.click={state.undo_change()}
    >
      <Icon name={icons.undo_2}/><span class="wide-only">"Undo"</span>
    </button>
    <button
      class="ghost icon"
      aria-label="Redo"
      data-tip="Redo"
      disabled={not state.can_redo}
      on.click={state.redo_change()}
    >
      <Icon name={icons.redo_2}/>
    </button>
    <button
      class="ghost icon"
      aria-label="Backups"
      data-tip="Backups"
      on.click={@shows_backups = true}
    >
      <Icon name={icons.save}/>
    </button>
  </div>
}
