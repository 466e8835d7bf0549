import test_tabs { BrowserTab, css, open_tab, role }
import ../steps { fill_in_booking, go_to, last_toast, open_saved_example, scripts }

with test_tabs

const waiata = "Waiata practice"

// Fills in the form for a hui of 20 in one part of a day, and leaves it open.
fn fill_in_weeks(tab: BrowserTab, title: Str, space: Str, date: Str, part: Str, weeks: Str) {
  fill_in_booking(tab, title, date, space)
  tab.type("From, time of day", part)
  tab.type("Until, time of day", part)
  tab.type("Number of weeks", weeks)
}

fn add_waiata(tab: BrowserTab) {
  fill_in_weeks(tab, waiata, "Wharenui", "2027-03-08", "evening", "4")
  tab.click("Save")
}

fn row_count(tab: BrowserTab) -> Int { tab.count(css("td .link")) }

// The table's rows that have this title, each without it.
fn rows_of(tab: BrowserTab, title: Str) -> List<Text> {
  tab.texts(css("tbody tr")).filter_map(row => "{try row.strip_prefix("{title} ")}")
}

fn open_row(tab: BrowserTab, when: Str) {
  at = tab.texts(css("tbody tr")).find_where(it => it.contains(when)) else panic("no such row")
  tab.click(css("tbody tr:nth-child({at + 1}) .link"))
}

fn queue_and_calls(tab: BrowserTab) -> List<Text> {
  go_to(tab, "Queue")
  cases = tab.texts(css(".case-button"))
  go_to(tab, "Calls")
  cases + scripts(tab)
}

fn problem_on_saving(tab: BrowserTab) -> List<Text> {
  tab.click("Save")
  tab.texts(css("dialog [role=alert]"))
}

test "four weeks are entered at once, and one Undo takes them all back" {
  tab = open_saved_example()
  before = queue_and_calls(tab)
  add_waiata(tab)
  expect last_toast(tab) == "Waiata practice: 4 bookings were added, from Mon 8 Mar to Mon 29 Mar."
  expect rows_of(tab, waiata)
    == [8, 15, 22, 29].map(day => "Mon {day} Mar, evening Wharenui 20 Pita Booked")
  expect row_count(tab) == 12 and queue_and_calls(tab) == before
  go_to(tab, "Bookings")
  tab.click("Undo")
  expect row_count(tab) == 8
  tab.click("Redo")
  expect row_count(tab) == 12
  tab.reload()
  go_to(tab, "Bookings")
  expect row_count(tab) == 12
}

test "a later week has the same length, spaces, travel and note" {
  tab = open_saved_example()
  fill_in_weeks(tab, "School noho", "Wharenui", "2027-03-20", "evening", "3")
  tab.click("Wharekai")
  tab.type("Until", "2027-03-21")
  tab.type("Until, time of day", "morning")
  tab.type("The first guests set out", "1 day before")
  tab.type("Setting out from", "Rotorua")
  tab.type("Note", "Bring bedding")
  tab.click("Save")
  expect last_toast(tab) == "School noho: 3 bookings were added, from Sat 20 Mar to Sat 3 Apr."
  expect rows_of(tab, "School noho")[2]
    == "Sat 3 Apr evening to Sun 4 Apr morning Wharenui and Wharekai 20 Pita Booked"
  open_row(tab, "Sat 3 Apr")
  expect tab.value("The first guests set out") == "1"
  expect tab.value("Setting out from") == "Rotorua" and tab.value("Note") == "Bring bedding"
}

test "the number of weeks is a whole number from 1 to 52, and starts at 1 each time" {
  tab = open_saved_example()
  saved = tab.stored(:unsent, "desk")
  fill_in_weeks(tab, "Trustees", "Committee room", "2027-03-10", "morning", "1")
  for typed in ["0", "53", "2.5", "", "-1", "ten", "99999999999999999999"] {
    tab.type("Number of weeks", typed)
    expect problem_on_saving(tab) == ["The number of weeks must be a whole number from 1 to 52."]
    expect tab.stored(:unsent, "desk") == saved and tab.value("Number of weeks") == typed
    expect tab.value("Gathering") == "Trustees" and tab.is_checked("Committee room")
  }

  tab.type("Number of weeks", "52")
  tab.click("Save")
  expect last_toast(tab) == "Trustees: 52 bookings were added, from Wed 10 Mar to Wed 1 Mar 2028."
  tab.click("Add a booking")
  expect tab.value("Number of weeks") == "1"
}

test "one week is saved as any booking was" {
  tab = open_saved_example()
  fill_in_booking(tab, "Trustees", "2027-03-10", "Committee room")
  tab.click("Save")
  expect last_toast(tab) == "Trustees is saved." and row_count(tab) == 9
}

test "correcting one week and deleting another leaves the rest as they were" {
  tab = open_saved_example()
  before = queue_and_calls(tab)
  add_waiata(tab)
  open_row(tab, "Mon 15 Mar")
  expect tab.is_visible("Correct a booking") and not tab.is_visible("Number of weeks")
  tab.type("Guests", "25")
  tab.click("Save")
  open_row(tab, "Mon 22 Mar")
  tab.click("Delete")
  expect rows_of(tab, waiata) == [
    "Mon 8 Mar, evening Wharenui 20 Pita Booked",
    "Mon 15 Mar, evening Wharenui 25 Pita Booked",
    "Mon 29 Mar, evening Wharenui 20 Pita Booked",
  ]
  expect queue_and_calls(tab) == before
}

test "only the first week is linked with what was chosen" {
  tab = open_saved_example()
  before = queue_and_calls(tab)
  fill_in_weeks(tab, "Weavers' lunch", "Classroom", "2027-03-11", "afternoon", "3")
  tab.type("Linked with", "weav")
  tab.click(role(:option, "Weaving wānanga, Thu 11 Mar"))
  tab.click("Save")
  expect rows_of(tab, "Weavers' lunch") == [
    "Linked with Weaving wānanga Thu 11 Mar, afternoon Classroom 20 Pita Booked",
    "Thu 18 Mar, afternoon Classroom 20 Pita Booked",
    "Thu 25 Mar, afternoon Classroom 20 Pita Booked",
  ]
  expect queue_and_calls(tab) == before
}
