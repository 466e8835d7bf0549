import ./calls { calls_to_make }
import ./cases { Stage, queue }
import ./desk { Desk }
import ./fixtures { set_aside, today }

// What the first version of the page saved for a hui with an offer, and another that's sharing.
const backup_bytes: [u8] = embed "first_backup.json"

fn read_backup(from: Str, to: Str) -> Desk? {
  text = backup_bytes.utf8_lossy()
  expect text.contains(from)
  json.try_decode<Desk>(text.replace(from, to))
}

test "a backup from the first version is still read" {
  desk = read_backup("Koro", "Kuia") else panic("it was refused")
  expect queue(desk.diary, today).map(it => it.stage) == [:held, :settled]
}

test "a backup isn't read if an id would be given out again, or is in use twice" {
  twin =
    `{"id":5,"name":"Kuia","span":{"first":0,"last":3},"spaces":[2],"preparation":0,"clearing":0}`
  (from, to) = each(
    (`"next_id":6`, `"next_id":5`),
    (`{"id":5,`, `{"id":6,`),
    (`{"id":5,`, `{"id":-1,`),
    (`{"id":5,`, twin + `,{"id":5,`),
    (`"beside":[5]`, `"beside":[6]`),
    (`{"id":4,`, `{"id":6,`),
    (`{"id":4,`, `{"id":2,`),
    (`{"id":1,"name"`, `{"id":6,"name"`),
    (`{"id":1,"name"`, `{"id":0,"name"`),
  )
  expect read_backup(from, to) is none
}

test "an agreement in an older diary stands for the days as they were saved" {
  (first, stage) = each((`"first":48`, Stage.settled), (`"first":52`, Stage.to_decide))
  saved = read_backup(`"first":44`, first) else panic("it was refused")
  var desk = json.try_decode<Desk>(json.encode(saved)) else panic("it wasn't read back")
  expect queue(desk.diary, today)[1].stage == :settled
  set_aside(edit desk.diary)
  expect queue(desk.diary, today)[1].stage == stage

  // Reading it again doesn't stretch the agreement to the new days.
  expect json.try_decode<Desk>(json.encode(desk)) == desk
}

test "a family that an older diary had asked about the funeral itself isn't rung again" {
  text = backup_bytes.utf8_lossy()
    .replace(`"beside":[5]`, `"beside":[]`)
    .replace(`"families":[]`, `"families":[[2,"could_share"]]`)
  desk = json.try_decode<Desk>(text) else panic("it was refused")
  expect queue(desk.diary, today).map(it => it.stage) == [:held, :to_decide]
  expect calls_to_make(desk.diary, desk.told, today).map(it => it.key)
    == ["neighbour 1", "family 1"]
}

test "an offer that an older diary holds, or had lost, keeps one that could share in the queue" {
  lost = `"lost_hold":{"venue":0,"spaces":[3],"span":{"first":76,"last":79}}`
  held = lost.replace("lost_hold", "held")
  var desk = read_backup(`"beside":[5]`, each(lost, held)) else panic("it was refused")
  desk.diary.release(desk.diary.bookings[1].party)
  expect queue(desk.diary, 30).map(it => it.stage) == [:held, :to_decide]
}
