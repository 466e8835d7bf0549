// Desks, steps and questions that the tests of today's desk share with those of older ones.
import ./booking { BookingId, Gathering }
import ./calls { Call, calls_to_make }
import ./cases { Stage, queue }
import ./desk { Desk }
import ./diary { Move }
import ./fixtures { all_day, book, gathering, hall, koro, party_of, quiet_diary, set_aside, today }
import ./neighbours { Reply }
import ./news { News }

// A hui on day 12, which the tangihanga has displaced.
pub fn displaced() -> (Desk, BookingId) {
  var diary = quiet_diary()
  hui = book(edit diary, hall, 12)
  set_aside(edit diary)
  (Desk { diary }, hui)
}

pub fn owed(desk: Desk) -> List<Call> { calls_to_make(desk.diary, desk.told, today) }

pub fn news_owed(desk: Desk) -> List<News> {
  owed(desk)
    .flat_map(call => if call.message is :family(said) { said.map(it => it.news) } else { [] })
}

// Whether each thing that's wanted of the neighbour is firm, and how many are given back.
pub fn asked_next_door(desk: Desk) -> (List<Bool>, Int)? {
  :neighbour(_, wanted, released) = try owed(desk).first()?.message else return none
  (wanted.map(it => it.request.is_firm), released.size)
}

pub fn make_calls(edit desk: Desk) {
  for call in owed(desk) { desk.note_call(call, [], today) }
  expect owed(desk).is_empty()
}

pub fn replies(desk: Desk) -> List<Reply> {
  desk.told.neighbours.enquiries(desk.diary.bookings).map(it => it.reply)
}

// Mere and Hana have been warned, and one of them has since agreed to days 19 and 20 for both.
pub fn moved_with_two_contacts() -> (Desk, List<BookingId>) {
  var (desk, hui) = displaced()
  visitors = Gathering { ..gathering(), contact: "Hana" }
  stay = desk.diary.add(visitors, all_day(hall, 13), :before_tangihanga)
  desk.diary.link([hui, stay])
  make_calls(edit desk)
  agree_on(edit desk, [hui, stay], 19)
  (desk, [hui, stay])
}

pub fn agree_on(edit desk: Desk, ids: [BookingId], day: Int) {
  party = party_of(desk.diary, ids[0])
  moves = [0, 1].map(at => Move { booking: ids[at], spot: all_day(hall, day + at) })
  desk.diary.hold(party, moves, today)
  desk.answer(party, :already_agreed, today)
}

pub fn stages_once_removed(take desk: Desk, day: Int) -> List<Stage> {
  var grounds = copy desk.diary.grounds
  grounds.remove_tangihanga(koro.id)
  desk.diary.change_grounds(grounds, day)
  queue(desk.diary, day).map(it => it.stage)
}
