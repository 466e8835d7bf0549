// Follows what two linked bookings' families believe, from their own answers and the words of their
// calls alone. The claims go by the page's notes of who has heard what, and this checks the notes.
import ../rules/booking { Gathering }
import ../rules/calls { calls_to_make }
import ../rules/desk { Correction }
import ../rules/diary { Move }
import ../rules/fixtures { all_day, gathering, hall, koro, put, quiet_diary, today }
import ../rules/grounds { unsaved_id }
import ../rules/span { whole_days }
import ../rules/tangihanga { Tangihanga, TangihangaId }

type Week = Int where 0 <= it <= 2

type Turn =
  | ring_all
  | ring_first
  | offer(Week)
  | agree(Week)
  | say_yes
  | say_no
  | withdraw
  | start_or_end_funeral(Week)
  | put_off
  | correct_first(Week)

// Where a family thinks that it's going ahead, and whether that's from hearing it's free again.
data Belief { place: Spot?, is_regained: Bool = false }

data Run { desk: Desk, beliefs: List<Belief> }

test "whatever a family last heard or agreed to, it's rung if that's no longer so" (
  turns: List<Turn>,
) {
  set_time_limit(120s)
  var run = warned_families(each("Mere", "Hana"))
  for turn in turns[..min(turns.size, 30)] {
    run.desk.catch_up(today)
    run.take_turn(turn)
    run.desk.note_consequences(today)
    for at, booking in run.desk.diary.bookings { check(run.desk, booking, run.beliefs[at]) }
  }
}

fn check(desk: Desk, booking: Booking, belief: Belief) {
  line = line_for(desk, booking)
  has_place = booking.standing == :on and desk.diary.grounds.allows(:hui, booking.spot)
  if line.contains("is free again") { expect belief.place is none and has_place }
  match belief.place {
    none => if has_place { expect says_it_is_on(line) }
    some(spot) if has_place => expect spot == booking.spot or not line.is_empty()
    some(_) if booking.standing == :on =>
      expect line.contains("It can't go ahead as booked for {span_text(booking.spot.span)}.")
    some(_) => expect says_it_is_off(line) or booking.held == booking.spot
  }
}

fn says_it_is_on(line: Str) -> Bool {
  ["It's going ahead", "may not stay on", "is free again"].any(it => line.contains(it))
}

fn says_it_is_off(line: Str) -> Bool {
  ["It can't go ahead", "It's put off"].any(it => line.contains(it))
}

fn line_for(desk: Desk, booking: Booking) -> Text {
  calls_to_make(desk.diary, desk.told, today)
      .filter(it => it.who == booking.gathering.contact)
      .flat_map(it => script(desk.diary.grounds, it, today))
      .first_where(it => it.starts_with("{booking.gathering.title}: "))
    else ""
}

fn spot_in(week: Week, at: Int) -> Spot { all_day(hall, 12 + 7 * week + at) }

fn warned_families(second_contact: Str) -> Run {
  var diary = quiet_diary()
  second = Gathering { ..gathering(), title: "second", contact: second_contact }
  diary.link([diary.add(gathering(), spot_in(0, 0), :now), diary.add(second, spot_in(0, 1), :now)])
  var run = Run {
    beliefs: diary.bookings.map(it => Belief { place: it.spot }),
    desk: Desk { diary },
  }

  run.take_turn(:start_or_end_funeral(0))
  run.take_turn(:ring_all)
  run
}

fn Run.take_turn(edit self, turn: Turn) {
  (bookings, party) = (copy @desk.diary.bookings, @desk.diary.bookings[0].party)
  match turn {
    :ring_all => for call in calls_to_make(@desk.diary, @desk.told, today) { @ring(call) }
    :ring_first => @ring(calls_to_make(@desk.diary, @desk.told, today).first() else return)
    :offer(week) => {
      moves = [0, 1].map(at => Move { booking: bookings[at].id, spot: spot_in(week, at) })
      _ = @desk.diary.hold(party, moves, today) catch why {
        expect why is :obstacle(_) | :already_held
      }
    }
    :agree(week) => {
      @take_turn(:offer(week))
      @take_turn(:say_yes)
    }
    :say_yes => {
      for at, booking in bookings { @beliefs[at] = Belief { place: booking.held else return } }
      @desk.answer(party, :yes, today)
    }
    :say_no => {
      if bookings[0].held is none { return }
      if bookings[1].gathering.contact == "Mere" {
        for at, booking in bookings { @beliefs[at] = @belief_after_no(booking, @beliefs[at]) }
      }

      @desk.answer(party, :no, today)
    }
    :withdraw => @desk.diary.release(party)
    :start_or_end_funeral(week) => @start_or_end_funeral(week)
    :put_off => @desk.diary.stand_down(party, bookings.map(it => it.id), :waiting)
    :correct_first(week) => {
      spot = spot_in(week, 0)
      if bookings[0].standing != :on or bookings[0].spot == spot { return }
      correction = Correction { gathering: gathering(), spot, linked: [bookings[1].id] }
      @desk.correct(bookings[0].id, correction, :before_tangihanga, today)
      @beliefs[0] = Belief { place: spot }
    }
  }
}

fn Run.ring(edit self, call: Call) {
  :family(said) = call.message else panic("no neighbour is in this")
  for at, line in script(@desk.diary.grounds, call, today) {
    booking = said[at].booking
    edit belief = @beliefs[if booking.gathering.title == "second" { 1 } else { 0 }]
    if says_it_is_off(line) { belief = Belief { place: none } }
    if says_it_is_on(line) {
      belief = Belief { place: booking.spot, is_regained: line.contains("is free again") }
    }
  }

  @desk.note_call(call, [], today)
}

// A lone contact's no counts as a first warning. Only a call tells of a date that has come back, or
// that has been lost again since.
fn Run.belief_after_no(self, booking: Booking, before: Belief) -> Belief {
  is_allowed = @desk.diary.grounds.allows(:hui, booking.spot)
  is_on =
    booking.standing == :on and before.place is not none and (is_allowed or before.is_regained)
  Belief { place: if is_on { booking.spot } else { none } }
}

fn Run.start_or_end_funeral(edit self, week: Week) {
  span = whole_days(12 + 7 * week, 13 + 7 * week)
  var grounds = copy @desk.diary.grounds
  match grounds.tangihanga.first_where(it => it.span == span)?.id {
    some(id) => grounds.remove_tangihanga(id)
    none => grounds.put_tangihanga(Tangihanga { ..koro, id: TangihangaId(unsaved_id), span })
  }

  @desk.diary.change_grounds(grounds, today)
}
