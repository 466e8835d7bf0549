// Runs the whole desk through drawn decisions and days, starting from the example marae, and checks
// the jobs that aren't proved: that what's suggested can be held and keeps linked bookings
// together, that the calls cover all that's owed, that an extension reopens just what it reaches,
// and that nothing is said or shown to be at a neighbour without its yes.
import json
import ./example { example_desk, wharenui }
import ./rules/alternatives { alternatives }
import ./rules/booking { Booking, BookingId, Gathering, Standing }
import ./rules/calls { calls_to_make }
import ./rules/cases { Case, queue }
import ./rules/desk { Answer, Correction, Desk }
import ./rules/diary { DateRefusal, Taken }
import ./rules/fixtures { permit }
import ./rules/grounds { Grounds }
import ./rules/marae { Neighbour }
import ./rules/neighbours { Enquiry, by_answer }
import ./rules/news { news_of }
import ./rules/objection { Objection }
import ./rules/span { Span, slot_at }
import ./rules/spot { Spot, home }
import ./rules/tikanga { Kind, Permission }
import ./rules/weekly { add_weekly }
import ./words/scripts { script }

type Pick = Int where 0 <= it <= 7

type Step =
  | offer(case: Pick, option: Pick, only_first: Bool, answer: Answer?)
  | answer(case: Pick, answer: Answer)
  | put_off(case: Pick, is_cancelled: Bool)
  | extend(days: Pick)
  | permit(Kind, Permission, Bool)
  | link(Pick, Pick)
  | move_by_hand(booking: Pick, days: Pick)
  | add_weeks(like: Pick, days: Pick, more_weeks: Pick, taken: Taken)
  | delete(booking: Pick)
  | turn_down(booking: Pick)
  | venue_says_yes(Pick)
  | reopen_venues
  | change_guests(booking: Pick, is_more: Bool)
  | went_ahead(booking: Pick)
  | answer_for_unconfirmed(case: Pick, went_ahead: Bool)
  | no_answer(call: Pick)
  | make_calls
  | wait(days: Pick)

const first_day = 20_878

test "the desk stays sound through any run of decisions" (steps: List<Step>) {
  set_time_limit(120s)
  var desk = example_desk(first_day), today = first_day, yeses = List<Yes>()

  // Few runs would otherwise come to anything at a neighbour.
  if each(false, true) {
    for case in queue(desk.diary, today) { offer_next_door(edit desk, case, today) }
  }

  for step in steps[..min(steps.size, 20)] {
    if step is :wait(days) { today += days }
    if step is :venue_says_yes(pick) {
      yeses += answer_at(desk, pick, today).map(it => Yes {
        booking: it.request.booking,
        spot: it.request.spot,
        guests: it.request.guests,
      })
    }

    desk.catch_up(today)
    take_step(edit desk, step, today)
    desk.note_consequences(today)
    yeses.retain(it => still_stands(desk, it))
    check_against(desk, yeses, today)
  }

  make_calls(edit desk, today)
  expect json.try_decode<Desk>(json.encode(desk)) == desk
}

// A plain record of what the neighbours have said yes to, kept apart from the diary's.
data Yes { booking: BookingId, spot: Spot, guests: Int }

fn still_stands(desk: Desk, yes: Yes) -> Bool {
  booking = desk.diary.booking(yes.booking) else return false
  booking.blocks(yes.spot) and not desk.diary.grounds.marae.is_closed(yes.spot)
}

fn lacks_yes(booking: Booking, spot: Spot, yeses: [Yes]) -> Bool {
  spot.venue != home
    and not yeses.any(
      it => it.booking == booking.id
        and it.spot.includes(spot)
        and booking.gathering.needs.guests <= it.guests
    )
}

fn check_against(desk: Desk, yeses: [Yes], today: Int) {
  cases = queue(desk.diary, today)
  for booking in desk.diary.bookings.filter(it => it.standing == :on and not it.went_ahead) {
    if lacks_yes(booking, booking.spot, yeses) {
      expect cases.any(it => it.bookings.has(booking) and it.stage is :to_decide | :held | :venue)
    }
  }

  for call in calls_to_make(desk.diary, desk.told, today) {
    :family(said) = call.message else continue
    for at, line in script(desk.diary.grounds, call, today) {
      spot = said[at].news.place() else continue
      if said[at].booking.went_ahead or not lacks_yes(said[at].booking, spot, yeses) { continue }
      expect line.contains("hasn't confirmed")
      expect line.contains("not to set out") or spot.span.last < slot_at(today, :morning)
      expect not ["held", "holding", "going ahead"].any(it => line.contains(it))
    }
  }
}

fn offer_next_door(edit desk: Desk, case: Case, today: Int) {
  options = alternatives(desk.diary, case, case.bookings, today)
  option = options.first_where(it => it.avenue == :neighbour) else return
  desk.diary.hold(case.party, option.moves, today)
}

// What one press of "The venue said yes" would be for.
fn answer_at(desk: Desk, pick: Pick, today: Int) -> List<Enquiry> {
  enquiries = desk.told.neighbours.enquiries(desk.diary.bookings)
  groups = by_answer(
    enquiries.filter(it => it.reply != :confirmed and is_next_door(desk, it.request.spot, today))
  )
  if groups.is_empty() { [] } else { groups[pick % groups.size] }
}

fn take_step(edit desk: Desk, step: Step, today: Int) {
  match step {
    :offer(case, option, only_first, answer) => {
      chosen = case_at(desk, case, today) else return
      if not offer(edit desk, chosen, option, only_first, today) { return }
      if answer is some(reply) { desk.answer(chosen.party, reply, today) }
      if answer is some(:yes | :already_agreed) and not only_first {
        check_all_agreed(desk, chosen, today)
      }
    }
    :answer(case, reply) =>
      desk.answer((case_at(desk, case, today) else return).party, reply, today)
    :put_off(case, is_cancelled) =>
      put_off_first(edit desk, case_at(desk, case, today) else return, is_cancelled)
    :extend(days) => for _ in 0..days { extend(edit desk, today) }
    :permit(kind, permission, is_allowed) =>
      permit(edit desk.diary, kind, permission, is_allowed, day: today)
    :link(a, b) => desk.diary.link([booking_at(desk, a).id, booking_at(desk, b).id])
    :move_by_hand(pick, days) => move_by_hand(edit desk, booking_at(desk, pick), days, today)
    :add_weeks(like, days, more_weeks, taken) =>
      add_weeks(edit desk, booking_at(desk, like).gathering, today + days, 1 + more_weeks, taken)
    :delete(pick) => if desk.diary.bookings.size > 1 {
      desk.diary.remove(booking_at(desk, pick).id)
    }
    :turn_down(pick) => turn_down(edit desk, booking_at(desk, pick), today)
    :venue_says_yes(pick) => venue_says_yes(edit desk, answer_at(desk, pick, today), today)
    :reopen_venues => reopen_venues(edit desk, today)
    :change_guests(pick, is_more) =>
      change_guests(edit desk, booking_at(desk, pick), is_more, today)
    :answer_for_unconfirmed(case, went_ahead) =>
      desk.answer_for_unconfirmed((case_at(desk, case, today) else return).party, went_ahead, today)
    :no_answer(pick) => get_no_answer(edit desk, pick, today)
    :make_calls => make_calls(edit desk, today)
    :went_ahead(pick) => desk.diary.mark_gone_ahead([booking_at(desk, pick).id], today)
    :wait(_) => {}
  }
}

fn booking_at(desk: Desk, pick: Pick) -> Booking {
  desk.diary.bookings[pick % desk.diary.bookings.size]
}

fn case_at(desk: Desk, pick: Pick, today: Int) -> Case? {
  cases = queue(desk.diary, today)
  if cases.is_empty() { none } else { cases[pick % cases.size] }
}

// This fails the test if the diary refuses what was suggested.
fn offer(edit desk: Desk, case: Case, pick: Pick, only_first: Bool, today: Int) -> Bool {
  if case.has_hold() { return false }
  chosen = if only_first { [copy case.bookings[0]] } else { case.whole_party() }
  options = alternatives(desk.diary, case, chosen, today)
  if options.is_empty() { return false }
  desk.diary.hold(case.party, options[pick % options.size].moves, today)
  true
}

fn check_all_agreed(desk: Desk, case: Case, today: Int) {
  for it in queue(desk.diary, today).filter(it => it.party == case.party) {
    is_waiting = it.bookings.any(booking => booking.is_unconfirmed())
    expect it.stage == if is_waiting { :venue } else { :settled }
  }
}

fn put_off_first(edit desk: Desk, case: Case, is_cancelled: Bool) {
  standing: Standing = if is_cancelled { :cancelled } else { :waiting }
  desk.diary.stand_down(case.party, [case.bookings[0].id], standing)
}

// Saves the booking form with its links as they were, and says that it went ahead if that's asked.
fn correct(edit desk: Desk, id: BookingId, gathering: Gathering, spot: Spot, today: Int) {
  linked = desk.diary.linked_with(id).map(it => it.id)
  desk.correct(id, Correction { gathering, spot, linked }, :now, today, went_ahead: true)
}

fn move_by_hand(edit desk: Desk, booking: Booking, days: Pick, today: Int) {
  span = booking.spot.span.starting_at(booking.spot.span.first + days * 4)
    else panic("it's off the calendar")
  spot = Spot { ..booking.spot, span }
  _ = correct(edit desk, booking.id, booking.gathering, spot, today) catch why {
    if booking.standing == :on or days == 0 {
      expect why is Objection(:obstacle(_) | :booked_by(_) | :held_for(_))
    } else {
      expect why is DateRefusal(refusal)
        and refusal == if booking.standing == :waiting { :is_waiting } else { :is_cancelled }
    }
  }
}

fn change_guests(edit desk: Desk, booking: Booking, is_more: Bool, today: Int) {
  var gathering = copy booking.gathering
  gathering.needs.guests = max(0, gathering.needs.guests + if is_more { 1 } else { -1 })
  correct(edit desk, booking.id, gathering, booking.spot, today)
}

fn add_weeks(edit desk: Desk, gathering: Gathering, day: Int, weeks: Int, taken: Taken) {
  evening = slot_at(day, :evening)
  spot = Spot { venue: home, spaces: [wharenui], span: Span { first: evening, last: evening } }
  _ = add_weekly(edit desk.diary, gathering, spot, weeks, [], taken) catch refused {
    expect refused.clashes.all(it => it.objection is :obstacle(_) | :booked_by(_) | :held_for(_))
  }
}

fn turn_down(edit desk: Desk, booking: Booking, today: Int) {
  var grounds = copy desk.diary.grounds
  grounds.close([booking.held else booking.spot])
  desk.diary.change_grounds(grounds, today)
}

fn venue_says_yes(edit desk: Desk, answered: [Enquiry], today: Int) {
  desk.note_venue_yes(answered, today)
  for it in answered {
    expect desk.diary.booking(it.request.booking)?.lacks_yes_for(it.request.spot) == false
    expect calls_to_make(desk.diary, desk.told, today)
      .filter(call => call.is_about(it.request.booking))
      .any(call => call.message is :family(_))
  }
}

fn reopen_venues(edit desk: Desk, today: Int) {
  var grounds = copy desk.diary.grounds
  for it in desk.diary.grounds.marae.neighbours {
    grounds.put_neighbour(Neighbour { ..it, closed: [] })
  }

  desk.diary.change_grounds(grounds, today)
}

fn get_no_answer(edit desk: Desk, pick: Pick, today: Int) {
  listed = calls_to_make(desk.diary, desk.told, today)
  if listed.is_empty() { return }
  tried = pick % listed.size
  var counts = listed.map(it => desk.tries_at(it)?.count else 0)
  counts[tried] += 1
  desk.note_no_answer(listed[tried], today)
  desk.note_consequences(today)
  expect calls_to_make(desk.diary, desk.told, today).map(it => it.who) == listed.map(it => it.who)
  expect listed.map(it => desk.tries_at(it)?.count else 0) == counts
}

fn extend(edit desk: Desk, today: Int) {
  before = queue(desk.diary, today).filter(it => it.stage == :settled)
  var grounds = copy desk.diary.grounds
  funeral_end = grounds.tangihanga[0].span.last
  old_end = funeral_end + grounds.tangihanga[0].clearing
  grounds.extend(grounds.tangihanga[0].id)
  desk.diary.change_grounds(grounds, today)

  after = queue(desk.diary, today)
  for case in before {
    // It reaches those that were sharing the clearing up. A late one can still reach a linked
    // booking that's over, unless that went ahead or was free to.
    is_reached = desk.diary.bookings.any(
      it => it.party == case.party
        and it.standing == :on
        and it.spot.venue == home
        and funeral_end < it.spot.span.first <= old_end + 4
        and (not it.has_passed(today) or not (it.went_ahead or was_free_to_come(grounds, it)))
    )
    stage = after.first_where(it => it.party == case.party)?.stage
    expect stage == if is_reached { :to_decide } else { :settled }
  }
}

fn was_free_to_come(grounds: Grounds, booking: Booking) -> Bool {
  grounds.allows(booking.gathering.needs.kind, booking.spot) and not booking.was_offered
}

fn make_calls(edit desk: Desk, today: Int) {
  for call in calls_to_make(desk.diary, desk.told, today) { desk.note_call(call, [], today) }
  expect calls_to_make(desk.diary, desk.told, today).is_empty()
  for booking in desk.diary.bookings.filter(it => it.spot.span.last >= slot_at(today, :morning)) {
    expect desk.told.families.heard(booking) == news_of(desk.diary, booking, today)
    if booking.standing == :on and is_next_door(desk, booking.spot, today) {
      expect desk.told.neighbours.keeping.any(
        it => it.spot == booking.spot and (it.is_firm or booking.is_unconfirmed())
      )
    }
  }

  // Each neighbour is keeping all that's on offer there, and nothing that we no longer need.
  for held in desk.diary.bookings.filter_map(it => it.held) {
    if is_next_door(desk, held, today) {
      expect desk.told.neighbours.keeping.any(it => it.spot == held)
    }
  }

  for kept in desk.told.neighbours.keeping.filter(it => is_next_door(desk, it.spot, today)) {
    expect desk.diary.bookings.any(
      it => it.id == kept.booking
        and if kept.is_firm {
          it.standing == :on and it.spot == kept.spot
        } else {
          it.held == kept.spot or (it.is_unconfirmed() and it.spot == kept.spot)
        }
    )
  }
}

// A neighbour isn't rung about a time that has passed, or that it has turned down.
fn is_next_door(desk: Desk, spot: Spot, today: Int) -> Bool {
  spot.venue != home
    and spot.span.last >= slot_at(today, :morning)
    and not desk.diary.grounds.marae.is_closed(spot)
}
