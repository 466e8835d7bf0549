// Changes to the grounds: a tangihanga, the places and the tikanga.
import widgets/toasts
import ./rules/effect { Effect, effect_of }
import ./rules/grounds { Grounds }
import ./rules/span { day_of }
import ./rules/spot { Spot }
import ./rules/tangihanga { Tangihanga }
import ./state
import ./words/dates { day_text }
import ./words/effects { effect_text }

// Makes the change, and says what it did to the queue. `done` may be empty for a small change,
// which then passes in silence unless it touches the queue.
pub fn change_grounds(done: Str, make_change: pure fn(edit Grounds)) {
  today = state.today
  effect = state.change(desk => {
    var grounds = copy desk.diary.grounds
    make_change(edit grounds)
    foreseen = effect_of(desk.diary, grounds, today)
    desk.diary.change_grounds(grounds, today)
    foreseen
  })

  if done.is_empty() and effect == Effect {} { return }
  toasts.show("{done} {effect_text(effect)}".trim(), duration: 8s)
}

pub fn extend(tangihanga: Tangihanga) {
  (id, longer) = (tangihanga.id, tangihanga.extended_by_a_day())
  done = "Extended to {day_text(day_of(longer.span.last))}."
  change_grounds(done, it => it.extend(id))
}

// A neighbour has turned down some spots. Marking them closed withdraws an offer or reopens a move,
// and keeps them from being suggested to anyone else.
pub fn note_venue_closed(refused: [Spot]) {
  change_grounds("Those spaces are marked as not available.", it => it.close(refused))
}
