// Runs the example marae through many made-up days, and checks the jobs that aren't proved: that
// what's suggested can be held and keeps linked bookings together, that the calls cover all that's
// owed, and that an extension reopens just what it reaches.
import json
import ./rules/alternatives { alternatives }
import ./rules/booking { Standing }
import ./rules/calls { calls_to_make, news_of }
import ./rules/cases { Case, queue }
import ./rules/desk { Answer }
import ./rules/fixtures { permit }
import ./rules/tikanga { Kind, Permission }

type Pick = Int where 0 <= it <= 7

type Step =
  | offer(case: Pick, option: Pick, only_first: Bool, answer: Answer?)
  | answer(case: Pick, answer: Answer)
  | put_off(case: Pick, is_cancelled: Bool)
  | extend(days: Pick)
  | permit(Kind, Permission, Bool)
  | link(Pick, Pick)
  | make_calls
  | next_day

const first_day = 20_878

test "the desk stays sound through any run of decisions" (steps: List<Step>) {
  set_time_limit(120s)
  var desk = example_desk(first_day), today = first_day
  for step in steps[..min(steps.size, 20)] {
    if step == :next_day { today += 1 }
    take_step(edit desk, step, today)
  }

  expect json.try_decode<Desk>(json.encode(desk)) == desk
}

fn take_step(edit desk: Desk, step: Step, today: Int) {
  match step {
    :offer(case, option, only_first, answer) => {
      chosen = case_at(desk, case, today) else return
      if not offer(edit desk, chosen, option, only_first, today) { return }
      if answer is some(reply) { desk.answer(chosen.party, reply, today) }
      is_all_agreed = answer == :yes and not only_first
      if is_all_agreed {
        expect queue(desk.diary, today).all(it => it.party != chosen.party or it.stage == :settled)
      }
    }
    :answer(case, reply) =>
      desk.answer((case_at(desk, case, today) else return).party, reply, today)
    :put_off(case, is_cancelled) => {
      chosen = case_at(desk, case, today) else return
      standing: Standing = if is_cancelled { :cancelled } else { :waiting }
      desk.diary.stand_down(chosen.party, [chosen.bookings[0].id], standing)
    }
    :extend(days) => for _ in 0..days { extend(edit desk, today) }
    :permit(kind, permission, is_allowed) => permit(edit desk.diary, kind, permission, is_allowed)
    :link(a, b) => desk.diary.link([desk.diary.bookings[a].id, desk.diary.bookings[b].id])
    :make_calls => make_calls(edit desk, today)
    :next_day => {}
  }
}

fn case_at(desk: Desk, pick: Pick, today: Int) -> Case? {
  cases = queue(desk.diary, today)
  if cases.is_empty() { none } else { cases[pick % cases.size] }
}

// This fails the test if the diary refuses what was suggested.
fn offer(edit desk: Desk, case: Case, pick: Pick, only_first: Bool, today: Int) -> Bool {
  if case.has_hold() { return false }
  chosen = if only_first { case.bookings[..1] } else { case.bookings[..] }
  options = alternatives(desk.diary, case, chosen, today)
  if options.is_empty() { return false }
  desk.diary.hold(case.party, options[pick % options.size].moves, today)
  true
}

fn extend(edit desk: Desk, today: Int) {
  before = queue(desk.diary, today).filter(it => it.stage == :settled)
  var grounds = copy desk.diary.grounds
  old_end = grounds.tangihanga[0].span.last + grounds.tangihanga[0].clearing
  grounds.extend(grounds.tangihanga[0].id)
  desk.diary.change_grounds(grounds)

  after = queue(desk.diary, today)
  for case in before {
    is_reached = case.bookings.any(
      it => it.standing == :on
        and it.spot.venue == home
        and old_end < it.spot.span.first <= old_end + 4
    )
    stage = after.first_where(it => it.party == case.party)?.stage
    expect stage == if is_reached { :to_decide } else { :settled }
  }
}

fn make_calls(edit desk: Desk, today: Int) {
  for call in calls_to_make(desk.diary, desk.told, today) { desk.note_call(call, [], today) }
  expect calls_to_make(desk.diary, desk.told, today).is_empty()
  for booking in desk.diary.bookings.filter(it => it.spot.span.last >= slot_at(today, :morning)) {
    expect desk.told.heard(booking) == news_of(desk.diary, booking, today)
    if booking.standing == :on and booking.spot.venue != home {
      expect desk.told.neighbours.any(it => it.spot == booking.spot and it.is_firm)
    }
  }
}
