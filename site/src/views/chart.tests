import test_tabs { BrowserTab, css, open_tab, role, wait }
import ../steps {
  agree, correct, health_hui, hold, linked, open_case, open_saved_example, pick, settle_at,
}
import ../steps { tournament, unveiling }

with test_tabs

// Each lane that a look is drawn in, with the first and last slots that it covers, where 0 is the
// week's first morning. These are measured on the screen.
fn drawn(tab: BrowserTab, look: Str) -> List<(Text, Int, Int)> {
  (names, lanes) = (tab.texts(css(".name")), tab.bounding_boxes(css(".name")))
  track = tab.bounding_box(css(".days .track"))
  var found = List<(Text, Int, Int)>()
  for box in tab.bounding_boxes(css(".bar.look-{look}")) {
    first = ((box.x - track.x) / track.width * 28).round().to_int_clamped(-99, 99)
    length = (box.width / track.width * 28).round().to_int_clamped(-99, 99)
    for at, lane in lanes {
      is_covered = box.y < lane.y + lane.height / 2 < box.y + box.height
      if is_covered { found.push((names[at], first, first + length - 1)) }
    }
  }

  found
}

test "the chart draws what's set aside, and each booking in its own spaces and time" {
  tab = open_tab("/")
  expect tab.texts(css(".today")) == ["Mon 1"]
  expect drawn(tab, "margin") == [("Marae ātea", 1, 19), ("Wharenui", 1, 19), ("Wharekai", 1, 19)]
  expect drawn(tab, "tangihanga")[0] == ("Marae ātea", 5, 17)
  expect drawn(tab, "could_share") == [("Classroom", 6, 6)]
  expect drawn(tab, "booked") == [("Wharekai", 21, 23)]
  expect drawn(tab, "must_move") == [
    ("Wharenui", 10, 11), ("Wharekai", 10, 11), ("Wharenui", 12, 13), ("Wharenui", 16, 17),
    ("Wharekai", 16, 17), ("Wharekai", 8, 9), ("Playing field", 12, 14),
  ]
}

test "an alternative shows as it's picked, held and agreed" {
  tab = open_tab("/")
  next_door: List<(Text, Int, Int)> = [("Sports ground Kōwhai School", 12, 14)]
  tab.click("Open {tournament}")
  pick(tab, "Kōwhai School")
  expect drawn(tab, "considered") == next_door
  tab.click("Hold it for Tama")
  expect drawn(tab, "held") == next_door and tab.count(css(".look-considered")) == 0
  tab.click("They said yes")
  expect drawn(tab, "venue") == next_door and tab.count(css(".bar.look-agreed")) == 0
  tab.click("The venue said yes")
  expect drawn(tab, "agreed") == next_door and drawn(tab, "must_move").size == 6
}

fn titles(tab: BrowserTab, look: Str) -> List<Text> { tab.texts(css(".bar.look-{look} span")) }

test "linked bookings are drawn as waiting on the venue, until it says yes" {
  tab = open_saved_example()
  both: List<Text> = ["Owners' overnight stay", "Land trust hui"]
  agree(tab, linked, "Te Pae Marae")
  expect titles(tab, "venue") == both and titles(tab, "agreed") == []
  expect tab.texts(css(".key li:has(.look-venue)")) == ["Waiting on the venue"]
  expect tab.is_visible(
    role(:group, "Land trust hui, Thu 4 Mar, morning and afternoon. Waiting on the venue.")
  )
  tab.click("The venue said yes")
  expect titles(tab, "agreed") == both and titles(tab, "venue") == []
}

test "a move at our own marae is agreed at once, and a confirmed offer is still only held" {
  tab = open_saved_example()
  agree(tab, health_hui, "Committee room")
  hold(tab, tournament, "Kōwhai School")
  tab.click("The venue said yes")
  expect titles(tab, "agreed") == [health_hui] and titles(tab, "held") == [tournament]
}

test "a move that outgrows its yes is drawn as waiting, until it's said to have gone ahead" {
  set_time_limit(120s)
  tab = open_saved_example()
  settle_at(tab, tournament, "Kōwhai School")
  correct(tab, tournament, [("Guests", "81")], then: "Queue")
  expect titles(tab, "venue") == [tournament]
  wait(96h)
  open_case(tab, tournament)
  expect titles(tab, "venue") == [tournament]
  tab.click("It went ahead")
  expect titles(tab, "agreed") == [tournament] and titles(tab, "venue") == []
}

test "the chart goes to the date that's picked, and cuts a bar at the week's edge" {
  tab = open_tab("/")
  tab.click("Later week")
  expect tab.texts(css(".chart h2")) == ["Mon 8 Mar to Sun 14 Mar"]
  for _ in 0..5 { tab.click("Extend by a day") }
  open_case(tab, unveiling)
  pick(tab, "Fri 12 Mar")
  expect tab.texts(css(".chart h2")) == ["Wed 10 Mar to Tue 16 Mar"]
  expect drawn(tab, "considered") == [("Wharenui", 8, 9), ("Wharekai", 8, 9)]
  expect drawn(tab, "margin")[0] == ("Marae ātea", 0, 3)
}
