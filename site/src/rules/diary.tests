import ./booking { Needs }
import ./fixtures { agree, all_day, book, classroom, gathering, hall, offer, party_of }
import ./fixtures { permit, quiet_diary, set_aside, their_hall, today }
import ./fixtures { close, confirm, next_door, reopen_next_door }
import ./marae { Space }
import ./span { Span, whole_days }
import ./spot { SpaceId }
import ./tikanga { Tikanga }

test "the tangihanga's spaces aren't offered, even on the day of preparation" {
  var diary = quiet_diary()
  hui = book(edit diary, hall, 12)
  set_aside(edit diary)
  expect offer(edit diary, hui, all_day(hall, each(10, 13))) fails Objection.obstacle(:set_aside(_))
  offer(edit diary, hui, all_day(hall, each(9, 14)))
}

test "a new booking can't have them either, unless it was taken beforehand" {
  var diary = quiet_diary()
  set_aside(edit diary)
  expect book(edit diary, hall, 10) fails Objection.obstacle(:set_aside(_))
  _ = diary.add(gathering(), all_day(hall, 10), :before_tangihanga)
  expect diary.add(gathering(), all_day(hall, 10), :before_tangihanga) fails Objection.booked_by(_)
}

test "what's held for one family can't be offered or booked until they say no" {
  var diary = quiet_diary()
  first = book(edit diary, hall, 11)
  second = book(edit diary, hall, 12)
  offer(edit diary, first, all_day(hall, 20))
  expect offer(edit diary, second, all_day(hall, 20)) fails Objection.held_for(_)
  expect book(edit diary, hall, 20) fails Objection.held_for(_)
  expect offer(edit diary, first, all_day(hall, 21)) fails Objection.already_held

  diary.decline(party_of(diary, first))
  offer(edit diary, second, all_day(hall, 20))
}

test "a family keeps its old spot until it says yes" {
  var diary = quiet_diary()
  hui = book(edit diary, classroom, 12)
  offer(edit diary, hui, all_day(classroom, 20))
  expect book(edit diary, classroom, 12) fails Objection.booked_by(_)
  diary.accept(party_of(diary, hui))
  _ = book(edit diary, classroom, 12)
  expect book(edit diary, classroom, 20) fails Objection.booked_by(_)
}

test "the tikanga says who may share the grounds, who may go next door, and how far off" {
  var diary = quiet_diary()
  unveiling = book(edit diary, hall, 12, kind: :unveiling)
  set_aside(edit diary)
  expect offer(edit diary, unveiling, all_day(classroom, 12)) fails Objection.obstacle(
    :may_not_share(_)
  )
  expect offer(edit diary, unveiling, all_day(their_hall, 12)) fails Objection.must_stay_home
  expect offer(edit diary, unveiling, all_day(hall, 69)) fails Objection.too_far_off
  expect offer(edit diary, unveiling, all_day(hall, 8)) fails Objection.in_the_past
  offer(edit diary, unveiling, all_day(hall, 68))
}

test "an alternative has room for every guest" {
  var diary = quiet_diary()
  too_many = diary.add(gathering(guests: 21), all_day(hall, 11), :now)
  just_enough = diary.add(gathering(guests: 20), all_day(hall, 12), :now)
  expect offer(edit diary, too_many, all_day(classroom, 11)) fails Objection.too_small
  agree(edit diary, just_enough, all_day(classroom, 12))
}

test "an extension withdraws the hold that it reaches, and leaves the next day's" {
  var diary = quiet_diary()
  first = book(edit diary, hall, 11)
  second = book(edit diary, hall, 12)
  set_aside(edit diary)
  offer(edit diary, first, all_day(hall, 14))
  offer(edit diary, second, all_day(hall, 15))
  set_aside(edit diary, until: 14)
  expect diary.bookings.map(it => it.held) == [none, some(all_day(hall, 15))]
  expect diary.bookings.map(it => it.lost_hold) == [some(all_day(hall, 14)), none]
}

test "a saved diary that offers the tangihanga's space isn't read" {
  var diary = quiet_diary()
  hui = book(edit diary, hall, 12)
  set_aside(edit diary)
  offer(edit diary, hui, all_day(hall, 14))
  saved = json.encode(diary)
  expect json.try_decode<Diary>(saved) == diary
  expect json.try_decode<Diary>(saved.replace(`"clearing":0`, `"clearing":1`)) is none
}

test "a kind that keeps its date can still be given a new one once it's waiting" {
  var diary = quiet_diary()
  hui = book(edit diary, hall, 12)
  permit(edit diary, :hui, :change_date, false)
  expect offer(edit diary, hui, all_day(hall, 19)) fails Objection.must_keep_date
  diary.stand_down(party_of(diary, hui), [hui], :waiting)
  offer(edit diary, hui, all_day(hall, 19))
}

test "a family can keep the space that it chose, even if that's a squeeze" {
  var diary = quiet_diary()
  hui = diary.add(gathering(guests: 25), all_day(classroom, 12), :now)
  expect offer(edit diary, hui, all_day(classroom, 19)) succeeds
}

test "a family can go back to a squeeze that it chose, until it needs more than it did there" {
  var diary = quiet_diary()
  first = gathering(guests: 25)
  hui = diary.add(first, all_day(classroom, 12), :now)
  agree(edit diary, hui, all_day(hall, 12))
  (needs, is_allowed) = each(
    (first.needs, true),
    (Needs { ..first.needs, guests: 24 }, true),
    (Needs { ..first.needs, guests: 26 }, false),
    (Needs { ..first.needs, room: :beds }, false),
    (Needs { ..first.needs, kitchen: true }, false),
  )
  diary.revise(hui, Gathering { ..first, needs }, all_day(hall, 12), :now)
  objection = diary.objection(diary.bookings[0], all_day(classroom, 12), 9)
  expect objection == if is_allowed { none } else { some(Objection.too_small) }
}

test "a gathering can't be brought forward by more than the tikanga allows, either" {
  var diary = quiet_diary()
  hui = book(edit diary, hall, 100)
  expect offer(edit diary, hui, all_day(hall, 43)) fails Objection.too_far_off
  offer(edit diary, hui, all_day(hall, 44))
}

test "an offer of another date is withdrawn once that's further than the tikanga allows" {
  var diary = quiet_diary()
  for day in [12, 13] {
    offer(edit diary, book(edit diary, hall, day), all_day(hall, day * 2 - 5))
  }

  var grounds = copy diary.grounds
  grounds.set_tikanga(Tikanga { ..diary.grounds.marae.tikanga, furthest_move: 1 })
  diary.change_grounds(grounds, today)
  expect diary.bookings.map(it => it.held) == [some(all_day(hall, 19)), none]
  permit(edit diary, :hui, :change_date, false)
  expect diary.bookings.map(it => it.lost_hold) == [19, 21].map(day => some(all_day(hall, day)))
}

test "an offer is withdrawn if it loses its kitchen, unless it's of the family's own spaces" {
  var diary = quiet_diary(), feast = gathering()
  feast.needs.kitchen = true
  for (space, day) in [(hall, 12), (classroom, 13)] {
    offer(edit diary, diary.add(feast, all_day(space, day), :now), all_day(hall, day + 7))
  }

  var grounds = copy diary.grounds
  grounds.put_space(Space { ..diary.grounds.marae.spaces[0], has_kitchen: false })
  diary.change_grounds(grounds, today)
  expect diary.bookings.map(it => it.held) == [some(all_day(hall, 19)), none]
}

test "an offer whose date has passed isn't judged by a later tikanga" {
  var diary = quiet_diary()
  offer(edit diary, book(edit diary, hall, 12), all_day(their_hall, 12))
  day = each(12, 13)
  permit(edit diary, :hui, :go_to_neighbour, false, day: day)
  expect (diary.bookings[0].held is none) == (day == 12)
}

fn next_door_from(first_day: Int, last_day: Int) -> Spot {
  Spot { ..all_day(their_hall, first_day), span: whole_days(first_day, last_day) }
}

// A hui of 15 that has moved next door for days 12 and 13, with both yeses.
fn confirmed_next_door() -> (Diary, BookingId) {
  var diary = quiet_diary()
  hui = diary.add(gathering(), Spot { ..all_day(hall, 12), span: whole_days(12, 13) }, :now)
  offer(edit diary, hui, next_door_from(12, 13))
  is_venue_first = each(false, true)
  if is_venue_first { confirm(edit diary, hui) }
  diary.accept(party_of(diary, hui))
  expect diary.bookings[0].is_unconfirmed() != is_venue_first
  if not is_venue_first { confirm(edit diary, hui) }
  (diary, hui)
}

test "a yes covers just those spaces, within that time, for up to that many" {
  var (diary, hui) = confirmed_next_door()
  var grounds = copy diary.grounds
  grounds.put_space(Space { ..grounds.marae.spaces[2], id: SpaceId(-1) })
  diary.change_grounds(grounds, today)
  both = grounds.marae.spaces_at(next_door).map(it => it.id)
  (guests, spot, is_covered) = each(
    (14, next_door_from(12, 13), true),
    (15, next_door_from(13, 13), true),
    (16, next_door_from(12, 13), false),
    (15, next_door_from(11, 13), false),
    (15, next_door_from(13, 14), false),
    (15, Spot { ..next_door_from(12, 13), spaces: both }, false),
  )
  diary.revise(hui, gathering(guests: guests), spot, :now)
  expect diary.bookings[0].is_unconfirmed() != is_covered
  diary.revise(hui, gathering(), next_door_from(12, 13), :now)
  expect not diary.bookings[0].is_unconfirmed()
}

type Parting = refused | corrected | moved | put_off | cancelled

test "a yes ends when they refuse or the booking leaves, even if it comes back" {
  var (diary, hui) = confirmed_next_door()
  (party, spot) = (party_of(diary, hui), next_door_from(12, 13))
  match each(Parting.all) {
    :refused => {
      close(edit diary, all_day(their_hall, 13))
      reopen_next_door(edit diary)
    }
    :corrected => for to in [next_door_from(14, 15), spot] {
      diary.revise(hui, gathering(), to, :now)
    }
    :moved => agree(edit diary, hui, next_door_from(13, 14))
    :put_off => diary.stand_down(party, [hui], :waiting)
    :cancelled => diary.stand_down(party, [hui], :cancelled)
  }

  agree(edit diary, hui, spot)
  expect diary.bookings[0].is_unconfirmed()
}

test "a yes to an offer ends with it, and leaves alone the yes to what's booked" {
  var (diary, hui) = confirmed_next_door()
  (party, later) = (party_of(diary, hui), next_door_from(13, 14))
  offer(edit diary, hui, later)
  confirm(edit diary, hui)
  expect not diary.bookings[0].lacks_yes_for(later)
  if each(false, true) { diary.decline(party) } else { diary.release(party) }
  offer(edit diary, hui, later)
  expect diary.bookings[0].lacks_yes_for(later) and not diary.bookings[0].is_unconfirmed()
}

test "closing what a booking has stopped using ends just that much of the yes" {
  var (diary, hui) = confirmed_next_door()
  diary.revise(hui, gathering(), next_door_from(12, 12), :now)
  close(edit diary, next_door_from(13, 13))
  expect not diary.bookings[0].is_unconfirmed()
  reopen_next_door(edit diary)
  diary.revise(hui, gathering(), next_door_from(12, 13), :now)
  expect diary.bookings[0].is_unconfirmed()
}

test "a neighbour can't say yes to a date that has passed" {
  var diary = quiet_diary()
  hui = book(edit diary, their_hall, 12)
  day = each(12, 13)
  confirm(edit diary, hui, day: day)
  expect diary.bookings[0].is_unconfirmed() == (day == 13)
}

test "a booking that's off can be corrected to other spaces or times that begin on its day" {
  var diary = quiet_diary()
  hui = book(edit diary, hall, 12)
  diary.stand_down(party_of(diary, hui), [hui], each(Standing.waiting, Standing.cancelled))
  spot = Spot { ..all_day(classroom, 12), span: Span { first: 51, last: 53 } }
  diary.revise(hui, gathering(guests: 16), spot, :now)
  expect diary.bookings[0].spot == spot
}
