// What each earlier version of the page saved still opens, with the same queue and calls.
import test_tabs { BrowserTab, open_tab }
import ../../steps {
  agree, cases_at, class, correct, go_to, offer_backup, open_case, people, scripts, tournament,
  unveiling,
}
import ../calls { calls_to_make }
import ../cases { Stage, queue }
import ../desk_fixtures {
  asked_next_door, displaced, make_calls, moved_with_two_contacts, news_owed, owed, replies,
  stages_once_removed,
}
import ../fixtures {
  all_day, book, classroom, hall, koro, offer, party_of, permit, quiet_diary, set_aside, today,
}

// What the first version of the page saved for a hui with an offer, and another that's sharing.
const first_backup: [u8] = embed "first.json"

fn read_backup(from: Str, to: Str) -> Desk? {
  text = first_backup.utf8_lossy()
  expect text.contains(from)
  json.try_decode<Desk>(text.replace(from, to))
}

test "a backup from the first version is still read" {
  desk = read_backup("Koro", "Kuia") else panic("it was refused")
  expect queue(desk.diary, today).map(it => it.stage) == [:held, :settled]
}

test "a backup isn't read if an id would be given out again, or is in use twice" {
  twin =
    `{"id":5,"name":"Kuia","span":{"first":0,"last":3},"spaces":[2],"preparation":0,"clearing":0}`
  (from, to) = each(
    (`"next_id":6`, `"next_id":5`),
    (`{"id":5,`, `{"id":6,`),
    (`{"id":5,`, `{"id":-1,`),
    (`{"id":5,`, twin + `,{"id":5,`),
    (`"beside":[5]`, `"beside":[6]`),
    (`{"id":4,`, `{"id":6,`),
    (`{"id":4,`, `{"id":2,`),
    (`{"id":1,"name"`, `{"id":6,"name"`),
    (`{"id":1,"name"`, `{"id":0,"name"`),
  )
  expect read_backup(from, to) is none
}

test "an agreement in an older diary stands for the days as they were saved" {
  (first, stage) = each((`"first":48`, Stage.settled), (`"first":52`, Stage.to_decide))
  saved = read_backup(`"first":44`, first) else panic("it was refused")
  var desk = json.try_decode<Desk>(json.encode(saved)) else panic("it wasn't read back")
  expect queue(desk.diary, today)[1].stage == :settled
  set_aside(edit desk.diary)
  expect queue(desk.diary, today)[1].stage == stage

  // Reading it again doesn't stretch the agreement to the new days.
  expect json.try_decode<Desk>(json.encode(desk)) == desk
}

test "a family that an older diary had asked about the funeral itself isn't rung again" {
  text = first_backup.utf8_lossy()
    .replace(`"beside":[5]`, `"beside":[]`)
    .replace(`"families":[]`, `"families":[[2,"could_share"]]`)
  desk = json.try_decode<Desk>(text) else panic("it was refused")
  expect queue(desk.diary, today).map(it => it.stage) == [:held, :to_decide]
  expect calls_to_make(desk.diary, desk.told, today).map(it => it.key)
    == ["neighbour 1", "family 1"]
}

test "an offer that an older diary holds, or had lost, keeps one that could share in the queue" {
  lost = `"lost_hold":{"venue":0,"spaces":[3],"span":{"first":76,"last":79}}`
  held = lost.replace("lost_hold", "held")
  var desk = read_backup(`"beside":[5]`, each(lost, held)) else panic("it was refused")
  desk.diary.release(desk.diary.bookings[1].party)
  expect queue(desk.diary, 30).map(it => it.stage) == [:held, :to_decide]
}

test "an agreement that the first version saved stands for the days as they were then"
    with test_tabs {
  tab = open_tab("/")

  // Friday evening is in the clearing up, until the tangihanga is extended.
  is_on_friday = each(false, true)
  if is_on_friday { correct(tab, class, [("From", "2027-03-05")], then: "Queue") }
  agree(tab, class, "Go ahead as booked")
  desk = json.try_decode<Desk>(tab.stored(:unsent, "desk") else "") else panic("it wasn't saved")
  first = json.encode(DeskV1 { diary: desk.diary, told: as_third_version(desk).told })
  expect first.contains("_funerals") and not first.contains("stet_version")
  tab.store(:unsent, "desk", first.replace("_funerals", "_unknown"))
  tab.reload()
  expect cases_at(tab, "settled") == [class]
  tab.click("Extend by a day")
  tab.reload()
  expect cases_at(tab, "to_decide").has(class) == is_on_friday
}

// What the second version saved, with every call made. Mere has agreed to go next door, and Tui has
// an offer there. Hana and Rewi have offers here, and only Hana was warned before hers.
const second_backup: [u8] = embed "second.json"

fn second_desk() -> Desk {
  json.try_decode<Desk>(second_backup.utf8_lossy()) else panic("it was refused")
}

test "in an older diary, a move that was agreed is confirmed, and an offer isn't" {
  bookings = second_desk().diary.bookings
  expect bookings.map(it => it.lacks_yes_for(it.held else it.spot)) == [false, false, false, true]
  expect replies(second_desk()) == [:confirmed, :asked]
  expect asked_next_door(second_desk()) == some(([false], 0))
}

test "an older diary's families are only rung if they've yet to be warned, or told of the venue" {
  expect owed(second_desk()).map(it => it.who) == ["Pita at Next door", "Tui", "Rewi"]
}

// The same desk, with all that the third version would have saved of it.
fn as_third_version(desk: Desk) -> DeskV3 {
  neighbours = desk.told.neighbours
  var told = ToldV4 { neighbours: neighbours.keeping, questions: neighbours.questions }
  for id in desk.diary.bookings.map(it => it.id) {
    known = desk.told.families.knowledge(id)
    if known.news is some(news) { told.families[id] = news }
    told.funerals[id] = known.funerals
    told.unconfirmed[id] = known.unconfirmed
    if known.own_date == :warned { told.warned.push(id) }
    if known.is_new_contact { told.new_contacts.push(id) }
    if known.is_newly_confirmed { told.newly_confirmed.push(id) }
  }

  DeskV3 { diary: desk.diary, told, made_calls: desk.made_calls, tries: desk.tries }
}

fn opened(third: DeskV3) -> Desk {
  saved = json.encode(third).replace(`{"diary":`, `{"stet_version":3,"diary":`)
  expect saved.starts_with(`{"stet_version":3,`)
  json.try_decode<Desk>(saved) else panic("it was refused")
}

fn through_third_version(desk: Desk) -> Desk { opened(as_third_version(desk)) }

test "in an older diary, two contacts who may have lost a date that they agreed to are warned" {
  var (desk, _) = moved_with_two_contacts()
  is_lost_first = each(false, true)
  if is_lost_first { set_aside(edit desk.diary, until: 20) }
  desk = through_third_version(desk)
  set_aside(edit desk.diary, until: 20)
  expect news_owed(desk) == [:must_move, :must_move]
}

test "in an older diary, a lone contact who was warned after a move isn't rung again" {
  var (desk, hui) = displaced()
  fixtures.agree(edit desk.diary, hui, all_day(hall, 19))
  set_aside(edit desk.diary, until: 20)
  make_calls(edit desk)
  expect owed(through_third_version(desk)).is_empty()
}

test "in an older diary, a family that was put off and has heard an offer isn't rung again" {
  var (desk, hui) = displaced()
  desk.diary.stand_down(party_of(desk.diary, hui), [hui], :waiting)
  offer(edit desk.diary, hui, all_day(hall, 19))
  make_calls(edit desk)
  var third = as_third_version(desk)
  third.told.warned.clear()
  expect owed(opened(third)).is_empty()
}

test "one that was only displaced after its date clears when that's put right, unless it's older" {
  var desk = Desk { diary: quiet_diary() }
  _ = book(edit desk.diary, hall, 12)
  desk.note_consequences(today)
  set_aside(edit desk.diary)
  desk.note_consequences(20)
  expect stages_once_removed(desk, 21) == []
  expect stages_once_removed(through_third_version(desk), 21) == [:to_decide]
}

test "in an older diary, one that shared the grounds before the tikanga changed stays over" {
  var (desk, hui) = displaced()
  fixtures.agree(edit desk.diary, hui, all_day(classroom, 12))
  permit(edit desk.diary, :hui, :share_grounds, false, day: 20)
  var older = through_third_version(desk)
  older.catch_up(20)
  expect queue(older.diary, 20).is_empty()
}

test "each thing that the fourth version noted of a family goes to its own place" {
  spot = `{"venue":0,"spaces":[3],"span":{"first":48,"last":51}}`
  (noted, known) = each(
    (`"families":[[2,"must_move"]]`, Knowledge { news: :must_move }),
    (`"funerals":[[2,[5]]]`, Knowledge { funerals: [koro.id] }),
    (`"new_contacts":[2]`, Knowledge { is_new_contact: true }),
    (`"new_places":[[2,[` + spot + "]]]", Knowledge { new_places: [all_day(classroom, 12)] }),
    (`"warned":[2]`, Knowledge { own_date: :warned }),
    (`"reassured":[2]`, Knowledge { own_date: :reassured }),
    (`"unconfirmed":[[2,[` + spot + "]]]", Knowledge { unconfirmed: [all_day(classroom, 12)] }),
    (`"newly_confirmed":[2]`, Knowledge { is_newly_confirmed: true }),
  )
  desk = read_backup(`"told": {"families":[],`, `"stet_version":4,"told": {` + noted + ",")
    else panic("it was refused")
  expect desk.diary.bookings.map(it => desk.told.families.knowledge(it.id))
    == [nothing_heard, known]
  expect json.try_decode<Desk>(json.encode(desk)) == desk
}

// The fourth version downloaded both of these from the example. In the first, Marama has an offer
// for the unveiling, and has heard that its own date is free again. In the second, the tournament
// is settled at the school for the afternoon, and the morning and evening have been given back.
const fourth_reassured: [u8] = embed "fourth_reassured.json"
const fourth_given_back: [u8] = embed "fourth_given_back.json"

fn open_with_no_calls(backup: [u8]) -> BrowserTab {
  tab = open_tab("/")
  offer_backup(tab, backup.utf8_lossy())
  tab.click("Replace")
  go_to(tab, "Calls")
  expect people(tab).is_empty()
  go_to(tab, "Queue")
  tab
}

test "a family that had heard that its date was free is warned when it's lost" with test_tabs {
  tab = open_with_no_calls(fourth_reassured)
  open_case(tab, unveiling)
  tab.click("Extend by a day")
  expect cases_at(tab, "held") == [unveiling] and people(tab) == ["Marama"]
  expect scripts(tab) == [
    "Unveiling for Nanny Pare: Wharenui and Wharekai are set aside for the tangihanga for Koro "
      + "Wiremu. It can't go ahead as booked for Fri 5 Mar, morning and afternoon. Offer Wharenui and "
      + "Wharekai, Fri 12 Mar, morning and afternoon. It's held for them until they answer. Ask the "
      + "guests not to set out yet.",
  ]

  // It's only because she had heard the good news that a no doesn't count as this warning.
  tab.click("They said no")
  expect people(tab) == ["Marama"]
}

test "time that a neighbour had been given back is asked for again" with test_tabs {
  tab = open_with_no_calls(fourth_given_back)
  expect cases_at(tab, "settled") == [tournament]
  correct(tab, tournament, [("From, time of day", "morning")], then: "Queue")
  expect cases_at(tab, "venue") == [tournament]
  go_to(tab, "Calls")
  expect people(tab) == ["Dean Harris at Kōwhai School", "Tama"] and scripts(tab).size == 2
  expect scripts(tab)[0]
    == "Ask them to hold Sports ground for Kī-o-rahi tournament (80 guests), Thu 4 Mar, morning and "
      + "afternoon."
}
