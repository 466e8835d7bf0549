import ./booking { BookingId, Gathering }
import ./calls { calls_to_make }
import ./cases { queue }
import ./desk_fixtures {
  agree_on, asked_next_door, displaced, make_calls, moved_with_two_contacts, news_owed, owed,
  replies, stages_once_removed,
}
import ./diary { Move }
import ./fixtures {
  agree, all_day, book, classroom, close, confirm, gathering, hall, koro, next_door, offer,
  party_of, put, quiet_diary, reopen_next_door, set_aside, their_hall, today,
}
import ./neighbours { Reply }
import ./news { News }
import ./removal { is_neighbour_needed }
import ./span { Span, whole_days }
import ./tangihanga { Tangihanga, TangihangaId }

// The first and last slot of each thing that the neighbour is to be told we no longer need.
fn given_back(desk: Desk) -> List<(Int, Int)> {
  owed(desk)
    .flat_map(call => if call.message is :neighbour(_, _, released) { released } else { [] })
    .map(it => (Int(it.spot.span.first), Int(it.spot.span.last)))
}

fn venue_says_yes(edit desk: Desk) {
  desk.note_venue_yes(desk.told.neighbours.enquiries(desk.diary.bookings), today)
  desk.note_consequences(today)
}

test "a family is warned, then offered an alternative, and needs no call once it has agreed" {
  var (desk, hui) = displaced()
  expect news_owed(desk) == [:must_move]
  make_calls(edit desk)
  offer(edit desk.diary, hui, all_day(hall, 19))
  expect news_owed(desk) == [:offered(all_day(hall, 19), false)]
  desk.answer(party_of(desk.diary, hui), :yes, today)
  expect owed(desk).is_empty()
}

test "an offer that's withdrawn needs a call just if the family had heard it" {
  var (desk, hui) = displaced()
  has_heard = each(false, true)
  make_calls(edit desk)
  offer(edit desk.diary, hui, all_day(hall, 14))
  if has_heard { make_calls(edit desk) }
  set_aside(edit desk.diary, until: 14)
  expect news_owed(desk).size == if has_heard { 1 } else { 0 }
}

test "a family hears again if an extension brings the tangihanga alongside its offer" {
  var (desk, hui) = displaced()
  offer(edit desk.diary, hui, all_day(classroom, 14))
  make_calls(edit desk)
  set_aside(edit desk.diary, until: 14)
  expect news_owed(desk) == [:offered(all_day(classroom, 14), true)]
}

test "a family that was warned hears that it can go ahead after all" {
  var (desk, _) = displaced()
  make_calls(edit desk)
  set_aside(edit desk.diary, until: 11)
  expect news_owed(desk) == [:going_ahead(all_day(hall, 12))]
}

test "a neighbour is asked first, and then hears whether it's confirmed or given back" {
  var (desk, hui) = displaced()
  offer(edit desk.diary, hui, all_day(their_hall, 12))
  expect owed(desk).map(it => it.who) == ["Pita at Next door", "Mere"]
  expect asked_next_door(desk) == some(([false], 0))
  make_calls(edit desk)
  venue_says_yes(edit desk)

  answer = each(Answer.yes, Answer.no)
  desk.answer(party_of(desk.diary, hui), answer, today)
  expect asked_next_door(desk) == if answer == :yes { some(([true], 0)) } else { some(([], 1)) }
  make_calls(edit desk)
}

test "the family of a linked booking is warned too, and those who travel first are rung first" {
  var (desk, hui) = displaced()
  var visitors = gathering(travel_days: 4)
  visitors.contact = "Hana"
  stay = desk.diary.add(visitors, all_day(hall, 14), :now)
  desk.diary.link([hui, stay])
  expect owed(desk).map(it => it.who) == ["Hana", "Mere"]
  expect news_owed(desk) == [:linked_in_doubt, :must_move]
}

test "two people with one name each get their own call, even about linked bookings" {
  var (desk, hui) = displaced()
  namesake = Gathering { ..gathering(kind: :sport), phone: "9" }
  sport = desk.diary.add(namesake, all_day(classroom, 13), :before_tangihanga)
  desk.diary.link([hui, sport])
  expect owed(desk).map(it => (it.who, it.phone)) == [("Mere", "1"), ("Mere", "9")]
  desk.note_call(owed(desk)[0], [], today)
  expect owed(desk).map(it => it.phone) == ["9"] and news_owed(desk) == [:must_move]
}

test "an offer for an earlier date brings its call forward, and one for a later date doesn't delay it" {
  var (desk, hui) = displaced()
  (day, departure) = each((9, 9), (19, 12))
  offer(edit desk.diary, hui, all_day(hall, day))
  expect owed(desk).map(it => it.departure) == [departure]
}

test "a neighbour can't be removed while it has an offer, or is keeping spaces for us" {
  var (desk, hui) = displaced()
  offer(edit desk.diary, hui, all_day(their_hall, 12))
  expect is_neighbour_needed(desk, next_door, today)
  make_calls(edit desk)
  desk.answer(party_of(desk.diary, hui), :no, today)
  expect is_neighbour_needed(desk, next_door, 12) and not is_neighbour_needed(desk, next_door, 13)
  make_calls(edit desk)
  expect not is_neighbour_needed(desk, next_door, today)
}

test "an answer from one of two contacts leaves the other to be rung" {
  var (desk, hui) = displaced()
  visitors = Gathering { ..gathering(kind: :stay), contact: "Hana" }
  stay = desk.diary.add(visitors, all_day(hall, 13), :before_tangihanga)
  desk.diary.link([hui, stay])
  party = party_of(desk.diary, hui)
  moves = [
    Move { booking: hui, spot: all_day(hall, 19) },
    Move { booking: stay, spot: all_day(hall, 20) },
  ]
  desk.diary.hold(party, moves, today)
  desk.note_call(owed(desk)[0], [], today)
  expect owed(desk).map(it => it.who) == ["Hana"]

  (answer, news) =
    each((Answer.no, News.must_move), (Answer.yes, News.going_ahead(all_day(hall, 20))))
  desk.answer(party, answer, today)
  at = owed(desk).find_where(it => it.who == "Hana") else panic("Hana isn't to be rung")
  expect owed(desk).size == 2 and news_owed(desk)[at] == news
}

test "an offer that's withdrawn after the booked date needs a call until its own date has passed" {
  var desk = Desk { diary: quiet_diary() }
  hui = book(edit desk.diary, hall, 12)
  offer(edit desk.diary, hui, all_day(hall, 19))
  make_calls(edit desk)
  desk.diary.release(party_of(desk.diary, hui))
  expect [13, 19, 20].map(day => calls_to_make(desk.diary, desk.told, day).size) == [1, 1, 0]
}

test "a neighbour hears that its spaces are free by their date, and not by the booking's new one" {
  var (desk, hui) = displaced()
  agree(edit desk.diary, hui, all_day(their_hall, 12))
  confirm(edit desk.diary, hui)
  make_calls(edit desk)
  agree(edit desk.diary, hui, all_day(hall, 19))
  expect owed(desk).map(it => (it.who, it.departure)) == [("Pita at Next door", 12)]
}

// The funeral is on one day, and day 12 is in its preparation, its clearing up or that day itself.
type Day = Int where 11 <= it <= 13
type Turn = move_funeral(Day) | hold_and_ring | ring | say_yes
type Consent = nothing | margins | funeral

fn move_funeral(edit desk: Desk, day: Day) {
  put(edit desk.diary, Tangihanga { ..koro, span: whole_days(day, day), clearing: 4 })
}

test "however a funeral moves, a class is only settled beside it if that's what it said yes to" (
  turns: List<Turn>,
) {
  var desk = Desk { diary: quiet_diary() }, day: Day = each(11, 12, 13)
  class = book(edit desk.diary, classroom, 12)
  move_funeral(edit desk, day)
  var is_held = false, asked = Consent.nothing, agreed = Consent.nothing
  for turn in turns {
    match turn {
      :move_funeral(to) => {
        day = to
        move_funeral(edit desk, day)
      }
      :hold_and_ring if not is_held => {
        offer(edit desk.diary, class, all_day(classroom, 12))
        make_calls(edit desk)
        (is_held, asked) = (true, if day == 12 { :funeral } else { :margins })
      }
      :ring => {
        make_calls(edit desk)
        if day == 12 { asked = :funeral }
      }
      :say_yes if is_held => {
        desk.answer(party_of(desk.diary, class), :yes, today)
        is_held = false
        agreed = if day == 12 { asked } else { :margins }
      }
      else => {}
    }

    is_covered = agreed == :funeral or (agreed == :margins and day != 12)
    expect queue(desk.diary, today)[0].stage
      == if is_held { :held } else if is_covered { :settled } else { :to_decide }
    if day == 12 and asked == :margins and (is_held or not is_covered) {
      expect owed(desk).size == 1
    }
  }
}

test "after a yes that missed one funeral, no other counts as put to the family until it's rung" {
  var desk = Desk { diary: quiet_diary() }
  class = book(edit desk.diary, classroom, 12)
  set_aside(edit desk.diary)
  offer(edit desk.diary, class, all_day(classroom, 12))
  make_calls(edit desk)
  second = Tangihanga { ..koro, id: TangihangaId(6) }
  put(edit desk.diary, second)
  desk.answer(party_of(desk.diary, class), :yes, today)

  // The second is moved away, and the same offer is made again.
  put(edit desk.diary, Tangihanga { ..second, span: whole_days(30, 31) })
  offer(edit desk.diary, class, all_day(classroom, 12))
  is_rung = each(false, true)
  if is_rung { make_calls(edit desk) }
  desk.answer(party_of(desk.diary, class), :yes, today)
  expect queue(desk.diary, today)[0].stage == if is_rung { :settled } else { :to_decide }
}

test "a new contact is warned even if the booking was out of the queue when it changed" {
  var (desk, hui) = displaced()
  make_calls(edit desk)
  set_aside(edit desk.diary, until: 11)
  rewi = Gathering { ..gathering(), contact: "Rewi" }
  desk.correct(
    hui,
    Correction { gathering: rewi, spot: all_day(hall, 12), linked: [] },
    :now,
    today,
  )
  set_aside(edit desk.diary)
  expect owed(desk).map(it => it.who) == ["Rewi"] and news_owed(desk) == [:must_move]
}

fn is_neighbour_owed(desk: Desk, day: Int) -> Bool {
  calls_to_make(desk.diary, desk.told, day).any(it => it.message is :neighbour(_, _, _))
}

test "a neighbour who has been asked is chased from the next day to the place's last" {
  var (desk, hui) = displaced()
  offer(edit desk.diary, hui, all_day(their_hall, 12))
  expect replies(desk) == [:not_asked]
  make_calls(edit desk)
  if each(false, true) { desk.answer(party_of(desk.diary, hui), :yes, today) }
  expect replies(desk) == [:asked]
  expect [9, 10, 12, 13].map(day => is_neighbour_owed(desk, day)) == [false, true, true, false]
  desk.note_call(calls_to_make(desk.diary, desk.told, 10)[0], [], 10)
  expect [10, 11].map(day => is_neighbour_owed(desk, day)) == [false, true]
  venue_says_yes(edit desk)
  expect replies(desk) == [:confirmed] and not is_neighbour_owed(desk, 11)
}

test "a place that's held again is asked for again, however the last time ended" {
  var (desk, hui) = displaced()
  spot = all_day(their_hall, 12)
  offer(edit desk.diary, hui, spot)
  make_calls(edit desk)
  if each(false, true) { venue_says_yes(edit desk) }
  if each(false, true) { close(edit desk.diary, spot) }
  desk.diary.release(party_of(desk.diary, hui))
  desk.note_consequences(today)
  reopen_next_door(edit desk.diary)
  offer(edit desk.diary, hui, spot)
  expect replies(desk) == [:not_asked] and is_neighbour_owed(desk, today)
}

fn correct_to(edit desk: Desk, id: BookingId, guests: Int, spot: Spot) {
  correction = Correction { gathering: gathering(guests: guests), spot, linked: [] }
  desk.correct(id, correction, :now, today)
  desk.note_consequences(today)
}

test "a neighbour who has been asked hears of any correction, and is asked afresh for more" {
  var (desk, hui) = displaced()
  agree(edit desk.diary, hui, all_day(their_hall, 12))
  make_calls(edit desk)
  (guests, reply) = each((14, Reply.asked), (16, Reply.not_asked))
  correct_to(edit desk, hui, guests, all_day(their_hall, 12))
  expect replies(desk) == [reply] and is_neighbour_owed(desk, today)
}

test "time that a neighbour has been told we don't need has to be asked for again" {
  var (desk, hui) = displaced()
  whole_day = all_day(their_hall, 12)
  agree(edit desk.diary, hui, whole_day)
  venue_says_yes(edit desk)
  correct_to(edit desk, hui, 15, Spot { ..whole_day, span: Span { first: 48, last: 48 } })
  is_given_back = each(false, true)
  if is_given_back { make_calls(edit desk) }
  expect replies(desk) == [:confirmed]
  correct_to(edit desk, hui, 15, whole_day)
  expect replies(desk) == [if is_given_back { :not_asked } else { :confirmed }]
}

test "an answer counts as having rung about all of its case, and nothing of another" {
  var (desk, hui) = displaced()
  other = book(edit desk.diary, their_hall, 20)
  agree(edit desk.diary, hui, all_day(their_hall, 12))
  make_calls(edit desk)
  correct_to(edit desk, hui, 15, all_day(their_hall, 13))
  correct_to(edit desk, other, 15, all_day(their_hall, 21))
  expect asked_next_door(desk) == some(([true, true], 2))
  desk.note_venue_yes(desk.told.neighbours.enquiries(desk.diary.bookings[..1]), today)
  expect replies(desk) == [:confirmed, :not_asked]
  call =
    owed(desk).first_where(it => it.who == "Pita at Next door") else panic("Pita isn't to be rung")
  expect not call.is_about(hui)
  expect call.message is :neighbour(_, wanted, released) and (wanted.size, released.size) == (1, 1)
}

test "what a booking and its offer both had next door is given back once" {
  var (desk, hui) = displaced()
  agree(edit desk.diary, hui, all_day(their_hall, 12))
  offer(edit desk.diary, hui, Spot {
    ..all_day(their_hall, 12),
    span: Span { first: 50, last: 53 },
  })

  make_calls(edit desk)
  correct_to(edit desk, hui, 15, Spot {
    ..all_day(their_hall, 12),
    span: Span { first: 49, last: 49 },
  })

  expect given_back(desk) == [(48, 48), (50, 51), (52, 53)]
  make_calls(edit desk)
  desk.diary.remove(hui)
  expect given_back(desk) == [(49, 49)]
}

test "a question about time that has since been given back doesn't count as having asked for it" {
  var (desk, hui) = displaced()
  whole_day = all_day(their_hall, 12)
  agree(edit desk.diary, hui, whole_day)
  make_calls(edit desk)
  correct_to(edit desk, hui, 15, Spot { ..whole_day, span: Span { first: 48, last: 48 } })
  make_calls(edit desk)
  correct_to(edit desk, hui, 15, whole_day)
  expect replies(desk) == [:not_asked] and given_back(desk).is_empty()
}

test "a call is due by a date that was agreed, even once another has been" {
  var (desk, ids) = moved_with_two_contacts()
  agree_on(edit desk, ids, 26)
  expect owed(desk).map(it => it.departure) == [19, 20]
}

test "one that a neighbour turned away stays to decide when the place is opened again" {
  var desk = Desk { diary: quiet_diary() }
  _ = book(edit desk.diary, their_hall, 12)
  close(edit desk.diary, all_day(their_hall, 12))
  desk.note_consequences(today)
  reopen_next_door(edit desk.diary)
  desk.catch_up(13)
  expect queue(desk.diary, 13).map(it => it.stage) == [:to_decide]
}

test "a lost date goes with a correction to a free place, and stays with one that isn't free" {
  var (desk, hui) = displaced()
  desk.note_consequences(today)
  desk.catch_up(20)
  day = each(13, 25)
  correction = Correction { gathering: gathering(), spot: all_day(hall, day), linked: [] }
  desk.correct(hui, correction, :before_tangihanga, 20)
  expect stages_once_removed(desk, 30) == if day == 13 { [:to_decide] } else { [] }
}
