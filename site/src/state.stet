// What the page knows. The desk is saved in the browser, and all else is worked out from it.
import locale
import storage
import time
import extra/undo
import ./example { example_desk }
import ./rules/calls { calls_to_make }
import ./rules/cases
import ./rules/desk { Desk }

pub var today = current_day()

var history = undo.History<Desk>.new(max_steps: 100)

// The area :unsent outlasts a browser that's killed. Undo mustn't erase another tab's work.
live store =
  storage.slot("desk", example_desk(@today), area: :unsent, on.outside_change: @history.clear())

pub live desk = reviewed(@store.value, @today)
pub live diary = @desk.diary
pub live grounds = @diary.grounds
pub live marae = @grounds.marae
pub live queue = cases.queue(@diary, @today)
pub live calls = calls_to_make(@diary, @desk.told, @today)
pub live is_unreadable = @store.is_unreadable
pub live can_undo = @history.can_undo()
pub live can_redo = @history.can_redo()

fn reviewed(take saved: Desk, day: Int) -> Desk {
  saved.diary.review_offers(day)
  saved
}

// Makes a change as one step for Undo. If it fails, nothing is saved.
pub fn change<R: Owned, E>(make_change: pure fn(edit Desk) -> R fails E) -> R fails E {
  (before, day) = (copy @desk, @today)
  outcome = @store.change(saved => {
    saved.catch_up(day)
    made = make_change(edit saved)
    saved.note_consequences(day)
    made
  })

  if @store.value != before { @history.record(before) }
  outcome
}

pub fn undo_change() {
  var earlier = copy @desk
  if @history.undo(edit earlier) { @store.set(earlier) }
}

pub fn redo_change() {
  var later = copy @desk
  if @history.redo(edit later) { @store.set(later) }
}

fn current_day() -> Int {
  now = Clock.now()
  (locale.local_date(now) else time.date(now)).day_number()
}

// The page may be left open for all the days of a tangihanga.
task follow_the_date {
  loop {
    await sleep(1m)
    @today = current_day()
  }
}
