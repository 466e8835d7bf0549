// What earlier versions of the page saved, oldest first. A desk that's opened is converted one
// version at a time, until it's today's. What that does to its bookings is in bookings.stet.
import json { Json }
import ../booking { Booking, BookingId }
import ../calls { Told }
import ../cases { is_over, must_move }
import ../desk { Desk, MadeCall }
import ../diary { Diary }
import ../families { Families, Knowledge, OwnDate, nothing_heard }
import ../neighbours { Neighbours, Question, Request }
import ../news { News }
import ../span { day_of }
import ../spot { Spot }
import ../tangihanga { TangihangaId }
import ../tries { Tries }

// Who had been told what, up to the fourth version. The earlier ones had only some of these. Each
// of the first eight has become a field of a family's Knowledge, which says what it's for.
pub data ToldV4 {
  families: Map<BookingId, News> = Map(),
  funerals: Map<BookingId, List<TangihangaId>> = Map(),
  new_contacts: List<BookingId> = [],
  new_places: Map<BookingId, List<Spot>> = Map(),
  warned: List<BookingId> = [],
  reassured: List<BookingId> = [],
  unconfirmed: Map<BookingId, List<Spot>> = Map(),
  newly_confirmed: List<BookingId> = [],
  neighbours: List<Request> = [],
  questions: List<Question> = [],
}

pub ToldV4 is Json

fn ToldV4.heard(self, booking: Booking) -> News {
  @families.get(booking.id) else :going_ahead(booking.spot)
}

// The first version didn't tell a funeral's own days from its preparation and clearing up.
data DeskV1 {
  diary: Diary,
  told: ToldV4 = ToldV4 {},
  made_calls: List<MadeCall> = [],
  is_example: Bool = false,
}

pub DeskV1 is Json

// What a family was asked, and what it agreed to, stand for the days as they were saved.
fn second_from_first(take first: DeskV1) -> DeskV2 {
  var DeskV1 { diary, told, made_calls, is_example } = take first
  diary.fill_in_funerals_and_offers()
  for booking in diary.bookings {
    if not told.families.has(booking.id) { continue }
    asked_about = told.heard(booking).place() else booking.spot
    told.funerals[booking.id] = diary.grounds.funerals_during(asked_about)
  }

  DeskV2 { diary, told, made_calls, is_example }
}

// The second version didn't record a neighbour's answer, or whether an offer came with a warning.
data DeskV2 {
  diary: Diary,
  told: ToldV4 = ToldV4 {},
  made_calls: List<MadeCall> = [],
  is_example: Bool = false,
}

pub DeskV2 is Json {
  version = 2
  fn upgrade(take old: DeskV1) -> DeskV2 { second_from_first(old) }
}

fn third_from_second(take second: DeskV2) -> DeskV3 {
  var DeskV2 { diary, told, made_calls, is_example } = take second
  diary.confirm_agreed_moves()
  told.questions = told.neighbours
    .filter(it => not it.is_firm)
    .map(it => Question { booking: it.booking, terms: it.terms(), day: none })
  told.warned = diary.bookings.filter(it => shows_a_warning(made_calls, it)).map(it => it.id)
  DeskV3 { diary, told, made_calls, is_example }
}

// The first two versions saved each line of a call as a title, a colon and the news, and a warning
// had these words. They have to stay as they are here, however words/scripts.stet is reworded.
const warning_as_it_was_worded = "It can't go ahead as booked"

// Once a family had heard an offer, only the record of calls showed that it had been warned first.
// If it has moved before, there's no telling which place that was about.
fn shows_a_warning(made_calls: [MadeCall], booking: Booking) -> Bool {
  gathering = booking.gathering
  booking.held is not none
    and booking.first_spot is none
    and made_calls.any(
      call => call.who == gathering.contact
        and call.said.any(
          it => it.starts_with("{gathering.title}: ") and it.contains(warning_as_it_was_worded)
        )
    )
}

// The third version didn't note a place that was agreed after a family was last rung, or keep a
// lost date lost.
data DeskV3 {
  diary: Diary,
  told: ToldV4 = ToldV4 {},
  made_calls: List<MadeCall> = [],
  tries: List<Tries> = [],
  is_example: Bool = false,
}

pub DeskV3 is Json {
  version = 3
  fn upgrade(take old: DeskV2) -> DeskV3 { third_from_second(old) }
}

fn fourth_from_third(take third: DeskV3) -> DeskV4 {
  var DeskV3 { diary, told, made_calls, tries, is_example } = take third
  diary.mark_barred(diary.bookings.filter(it => would_outlast_its_date(diary, it)).map(it => it.id))
  for booking in diary.bookings {
    if may_have_old_news(diary, told, booking) {
      told.new_places.get_or_insert(booking.id, []).push(booking.spot)
    }

    // One that was put off or cancelled, and has heard an offer, is taken to know why.
    if booking.standing != :on and told.heard(booking) is :offered(_, _) | :offer_passed(_) {
      told.warned.push(booking.id)
    }
  }

  DeskV4 { diary, told, made_calls, tries, is_example }
}

fn would_outlast_its_date(diary: Diary, booking: Booking) -> Bool {
  day_after = day_of(booking.spot.span.last) + 1
  must_move(diary.grounds, booking, day_after) and not is_over(diary.grounds, booking, day_after)
}

// One of several contacts may last have heard that it was off before it moved. There's no telling.
fn may_have_old_news(diary: Diary, told: ToldV4, booking: Booking) -> Bool {
  booking.standing == :on
    and booking.first_spot is not none
    and (told.warned.has(booking.id) or told.heard(booking) is :must_move | :waiting | :cancelled)
    and diary.linked_with(booking.id)
      .any(it => not it.gathering.has_same_contact(booking.gathering))
}

// The fourth version spread what a family knew over eight collections.
pub data DeskV4 {
  diary: Diary,
  told: ToldV4 = ToldV4 {},
  made_calls: List<MadeCall> = [],
  tries: List<Tries> = [],
  is_example: Bool = false,
}

pub DeskV4 is Json {
  version = 4
  fn upgrade(take old: DeskV3) -> DeskV4 { fourth_from_third(old) }
}

pub fn fifth_from_fourth(take fourth: DeskV4) -> Desk {
  DeskV4 { diary, told, made_calls, tries, is_example } = take fourth
  known = Map.of(diary.bookings, it => (it.id, told.knowledge(it.id)))
  families = Families(by_booking: known.filter((_, it) => it != nothing_heard))
  neighbours = Neighbours { keeping: told.neighbours, questions: told.questions }
  Desk { diary, told: Told { families, neighbours }, made_calls, tries, is_example }
}

fn ToldV4.knowledge(self, id: BookingId) -> Knowledge {
  own_date: OwnDate = if @warned.has(id) {
    :warned
  } else if @reassured.has(id) {
    :reassured
  } else {
    :unmentioned
  }

  Knowledge {
    news: @families.get(id),
    own_date,
    funerals: @funerals.get(id) else [],
    unconfirmed: @unconfirmed.get(id) else [],
    new_places: @new_places.get(id) else [],
    is_new_contact: @new_contacts.has(id),
    is_newly_confirmed: @newly_confirmed.has(id),
  }
}
