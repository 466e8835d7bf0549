import ./booking { BookingId, Gathering }
import ./cases { queue }
import ./fixtures { agree, all_day, book, classroom, gathering, hall, offer, party_of }
import ./fixtures { quiet_diary, set_aside, their_hall, today }
import ./span { whole_days }

// Each alternative for a booking's whole case, as its spots.
fn spots_for(diary: Diary, id: BookingId, day: Int = today) -> List<List<Spot>> {
  case = queue(diary, day).first_where(it => it.party == party_of(diary, id)) else return []
  alternatives(diary, case, case.bookings, day).map(it => it.moves.map(move => move.spot))
}

fn first_spots(diary: Diary, id: BookingId, day: Int = today) -> List<Spot> {
  spots_for(diary, id, day: day).map(it => it[0])
}

fn in_hall(days: [Int]) -> List<Spot> { days.map(day => all_day(hall, day)) }

test "a small hui can use another space, go next door, or come on the same weekday later" {
  var diary = quiet_diary()
  hui = book(edit diary, hall, 12)
  set_aside(edit diary)
  expect first_spots(diary, hui)
    == [all_day(classroom, 12), all_day(their_hall, 12)] + in_hall([19, 26, 33, 40])
}

test "an unveiling is only offered dates, and skips those that are booked, held or turned down" {
  var diary = quiet_diary()
  unveiling = diary.add(gathering(kind: :unveiling, guests: 80), all_day(hall, 12), :now)
  other = book(edit diary, hall, 11)
  _ = book(edit diary, hall, 19)
  set_aside(edit diary)
  offer(edit diary, other, all_day(hall, 26))
  offer(edit diary, unveiling, all_day(hall, 40))
  diary.decline(party_of(diary, unveiling))
  expect first_spots(diary, unveiling) == in_hall([33, 47, 54, 61])
}

test "a new date leaves the guests time to travel" {
  var diary = quiet_diary()
  unveiling = diary.add(gathering(kind: :unveiling, travel_days: 11), all_day(hall, 12), :now)
  set_aside(edit diary)
  expect first_spots(diary, unveiling)[0] == all_day(hall, 26)
}

test "one that has waited for a long time is offered dates from today" {
  var diary = quiet_diary()
  hui = book(edit diary, hall, 12)
  diary.stand_down(party_of(diary, hui), [hui], :waiting)
  expect first_spots(diary, hui, day: 200) == in_hall([201, 208, 215, 222])
}

test "linked bookings are only offered what has room for both" {
  var diary = quiet_diary()
  hui = book(edit diary, hall, 12)
  needs = Needs { kind: :stay, guests: 40, room: :beds }
  stay = diary.add(Gathering { ..gathering(), needs }, all_day(hall, 13), :now)
  _ = book(edit diary, hall, 20)
  diary.link([hui, stay])
  set_aside(edit diary)
  expect spots_for(diary, hui) == [26, 33, 40, 47].map(day => in_hall([day, day + 1]))
}

test "the first date is offered back when the tangihanga is shortened" {
  var diary = quiet_diary()
  hui = book(edit diary, hall, 13)
  set_aside(edit diary)
  agree(edit diary, hui, all_day(hall, 20))
  expect not first_spots(diary, hui).has(all_day(hall, 13))
  set_aside(edit diary, until: 12)
  expect first_spots(diary, hui)[0] == all_day(hall, 13)
}

test "spaces are put together when none is large enough, and a kitchen is added if it's needed" {
  room = Space { id: SpaceId(1), venue: home, name: "Room", seats: 20 }
  larger = Space { ..room, id: SpaceId(2), seats: 30 }
  kitchen = Space { ..room, id: SpaceId(3), seats: 0, has_kitchen: true }
  needs = Needs { kind: :hui, guests: 50, room: :seats, kitchen: true }
  expect space_choices([room, larger, kitchen], needs) == [[room.id, larger.id, kitchen.id]]
  expect space_choices([room, larger], needs).is_empty()
  expect space_choices([room, larger, kitchen], Needs { ..needs, guests: 51 }).is_empty()
  expect space_choices([larger, room], Needs { ..needs, guests: 20, kitchen: false })
    == [[room.id], [larger.id]]
}

test "linked bookings that are on at once are given different spaces" {
  var diary = quiet_diary()
  first = book(edit diary, classroom, 12)
  second = diary.add(gathering(), all_day(their_hall, 12), :now)
  diary.link([first, second])
  expect spots_for(diary, first)
    == [12, 19, 26, 33, 40].map(day => [classroom, hall].map(space => all_day(space, day)))
}

test "the space that was first chosen isn't suggested once the gathering has outgrown it" {
  var diary = quiet_diary()
  hui = book(edit diary, classroom, 12)
  agree(edit diary, hui, all_day(their_hall, 12))
  diary.revise(hui, gathering(guests: 50), all_day(their_hall, 12), :now)
  expect first_spots(diary, hui) == in_hall([12, 19, 26, 33, 40])
}

test "the time that was first booked isn't suggested once the gathering needs longer" {
  var diary = quiet_diary()
  hui = book(edit diary, hall, 12)
  agree(edit diary, hui, all_day(hall, 19))
  diary.revise(hui, gathering(), Spot { ..all_day(hall, 19), span: whole_days(19, 20) }, :now)
  expect first_spots(diary, hui).map(it => it.span)
    == [19, 26, 33, 40, 47].map(day => whole_days(day, day + 1))
}

test "a gathering that has outgrown the space that it moved to is offered a larger one" {
  var diary = quiet_diary()
  hui = book(edit diary, their_hall, 12)
  agree(edit diary, hui, all_day(classroom, 12))
  diary.revise(hui, gathering(guests: 70), all_day(classroom, 12), :now)
  expect first_spots(diary, hui) == in_hall([12, 19, 26, 33, 40])
}

type Guests = Int where 1 <= it <= 100

test "however a moved hui's numbers change, it's offered four dates, each with room" (
  guests: Guests,
) {
  var diary = quiet_diary()
  hui = book(edit diary, each(hall, classroom, their_hall), 12)
  moved = all_day(each(hall, classroom), 13)
  agree(edit diary, hui, moved)
  diary.revise(hui, gathering(guests: guests), moved, :now)
  later = first_spots(diary, hui).filter(it => day_of(it.span.first) > 13)
  expect later.size == 4 and later.all(it => it.spaces == [hall] or guests <= 20)
}

type Other =
  | booked
  | offered
  | waiting
  | cancelled
  | waiting_with_offer
  | other_name
  | other_contact

test "a date is skipped just if the same group is booked or has an offer then" {
  var diary = quiet_diary(), namesake = gathering()
  hui = book(edit diary, hall, 12)
  other = each(Other.all)
  if other == :other_name { namesake.title = "Hui" }
  if other == :other_contact { namesake.contact = "Hana" }
  is_offered = other is :offered | :waiting_with_offer
  id = diary.add(namesake, all_day(classroom, if is_offered { 20 } else { 19 }), :now)
  if other is :waiting | :waiting_with_offer {
    diary.stand_down(party_of(diary, id), [id], :waiting)
  }

  if other == :cancelled { diary.stand_down(party_of(diary, id), [id], :cancelled) }
  if is_offered { offer(edit diary, id, all_day(classroom, 19)) }
  set_aside(edit diary)
  expect first_spots(diary, hui).has(all_day(hall, 19)) != (is_offered or other == :booked)
}

test "a group's booking doesn't count against one that's moving with it" {
  var diary = quiet_diary()
  diary.link([book(edit diary, hall, 12), book(edit diary, classroom, 19)])
  set_aside(edit diary)
  case = queue(diary, today)[0]
  is_moving_too = each(false, true)
  found = alternatives(diary, case, case.bookings[..if is_moving_too { 2 } else { 1 }], today)
  expect found.any(it => it.moves[0].spot == all_day(hall, 19)) == is_moving_too
}

test "the first date isn't offered back once the same group meets then" {
  var diary = quiet_diary()
  hui = book(edit diary, hall, 12)
  agree(edit diary, hui, all_day(hall, 19))
  _ = book(edit diary, classroom, 12)
  expect first_spots(diary, hui).all(it => it.span != whole_days(12, 12))
}
