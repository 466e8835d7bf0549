import test_tabs { BrowserTab, css, open_tab, role }
import ../steps {
  cases_at, fill_in_booking, go_to, headlines, hold, is_in_view, last_toast, linked,
  open_saved_example, problem_on_saving, rows_of, scripts, second_button,
}

with test_tabs

const waiata = "Waiata practice"

// Fills in the form for a hui of 20 in one part of a day, and leaves it open.
fn fill_in_weeks(tab: BrowserTab, title: Str, space: Str, date: Str, part: Str, weeks: Str) {
  fill_in_booking(tab, title, date, space)
  tab.type("From, time of day", part)
  tab.type("Until, time of day", part)
  tab.type("Number of weeks", weeks)
}

fn add_waiata(tab: BrowserTab) {
  fill_in_weeks(tab, waiata, "Wharenui", "2027-03-08", "evening", "4")
  tab.click("Save")
}

fn row_count(tab: BrowserTab) -> Int { tab.count(css("td .link")) }

fn open_row(tab: BrowserTab, when: Str) {
  at = tab.texts(css("tbody tr")).find_where(it => it.contains(when)) else panic("no such row")
  tab.click(css("tbody tr:nth-child({at + 1}) .link"))
}

fn queue_and_calls(tab: BrowserTab) -> List<Text> {
  go_to(tab, "Queue")
  cases = tab.texts(css(".case-button"))
  go_to(tab, "Calls")
  cases + scripts(tab)
}

test "four weeks are entered at once, and one Undo takes them all back" {
  tab = open_saved_example()
  before = queue_and_calls(tab)
  add_waiata(tab)
  expect last_toast(tab) == "Waiata practice: 4 bookings were added, from Mon 8 Mar to Mon 29 Mar."
  expect rows_of(tab, waiata)
    == [8, 15, 22, 29].map(day => "Mon {day} Mar, evening Wharenui 20 Pita Booked")
  expect row_count(tab) == 12 and queue_and_calls(tab) == before
  go_to(tab, "Bookings")
  tab.click("Undo")
  expect row_count(tab) == 8
  tab.click("Redo")
  expect row_count(tab) == 12
  tab.reload()
  go_to(tab, "Bookings")
  expect row_count(tab) == 12
}

test "a later week has the same length, spaces, travel and note" {
  tab = open_saved_example()
  fill_in_weeks(tab, "School noho", "Wharenui", "2027-03-20", "evening", "3")
  tab.click("Wharekai")
  tab.type("Until", "2027-03-21")
  tab.type("Until, time of day", "morning")
  tab.type("The first guests set out", "1 day before")
  tab.type("Setting out from", "Rotorua")
  tab.type("Note", "Bring bedding")
  tab.click("Save")
  expect last_toast(tab) == "School noho: 3 bookings were added, from Sat 20 Mar to Sat 3 Apr."
  expect rows_of(tab, "School noho")[2]
    == "Sat 3 Apr evening to Sun 4 Apr morning Wharenui and Wharekai 20 Pita Booked"
  open_row(tab, "Sat 3 Apr")
  expect tab.value("The first guests set out") == "1"
  expect tab.value("Setting out from") == "Rotorua" and tab.value("Note") == "Bring bedding"
}

test "the number of weeks is a whole number from 1 to 52, and starts at 1 each time" {
  tab = open_saved_example()
  saved = tab.stored(:unsent, "desk")
  fill_in_weeks(tab, "Trustees", "Committee room", "2027-03-10", "morning", "1")
  for typed in ["0", "53", "2.5", "", "-1", "ten", "99999999999999999999"] {
    tab.type("Number of weeks", typed)
    expect problem_on_saving(tab) == ["The number of weeks must be a whole number from 1 to 52."]
    expect tab.stored(:unsent, "desk") == saved and tab.value("Number of weeks") == typed
    expect tab.value("Gathering") == "Trustees" and tab.is_checked("Committee room")
  }

  tab.type("Number of weeks", "52")
  tab.click("Save")
  expect last_toast(tab) == "Trustees: 52 bookings were added, from Wed 10 Mar to Wed 1 Mar 2028."
  tab.click("Add a booking")
  expect tab.value("Number of weeks") == "1"
}

test "one week is saved as any booking was" {
  tab = open_saved_example()
  fill_in_booking(tab, "Trustees", "2027-03-10", "Committee room")
  tab.click("Save")
  expect last_toast(tab) == "Trustees is saved." and row_count(tab) == 9
}

test "correcting one week and deleting another leaves the rest as they were" {
  tab = open_saved_example()
  before = queue_and_calls(tab)
  add_waiata(tab)
  open_row(tab, "Mon 15 Mar")
  expect tab.is_visible("Correct a booking") and not tab.is_visible("Number of weeks")
  tab.type("Guests", "25")
  tab.click("Save")
  open_row(tab, "Mon 22 Mar")
  tab.click("Delete")
  expect rows_of(tab, waiata) == [
    "Mon 8 Mar, evening Wharenui 20 Pita Booked",
    "Mon 15 Mar, evening Wharenui 25 Pita Booked",
    "Mon 29 Mar, evening Wharenui 20 Pita Booked",
  ]
  expect queue_and_calls(tab) == before
}

test "only the first week is linked with what was chosen" {
  tab = open_saved_example()
  before = queue_and_calls(tab)
  fill_in_weeks(tab, "Weavers' lunch", "Classroom", "2027-03-11", "afternoon", "3")
  tab.type("Linked with", "weav")
  tab.click(role(:option, "Weaving wānanga, Thu 11 Mar"))
  tab.click("Save")
  expect rows_of(tab, "Weavers' lunch") == [
    "Linked with Weaving wānanga Thu 11 Mar, afternoon Classroom 20 Pita Booked",
    "Thu 18 Mar, afternoon Classroom 20 Pita Booked",
    "Thu 25 Mar, afternoon Classroom 20 Pita Booked",
  ]
  expect queue_and_calls(tab) == before
}

test "a later week that's booked is named, and the second button can't get past it" {
  tab = open_saved_example()
  saved = tab.stored(:unsent, "desk")
  fill_in_weeks(tab, waiata, "Wharenui", "2027-03-04", "evening", "3")
  expect problem_on_saving(tab)
    == ["Nothing was added. Week 2, Thu 11 Mar: Weaving wānanga is booked in Wharenui then."]
  expect not tab.is_visible(second_button) and tab.stored(:unsent, "desk") == saved
  expect tab.value("Number of weeks") == "3"
  tab.click("Wharenui")
  expect problem_on_saving(tab) == ["Choose at least one space."]
}

test "a later week can't have what's held for a family" {
  tab = open_saved_example()
  hold(tab, linked, "Wed 17 Mar")
  fill_in_weeks(tab, waiata, "Wharenui", "2027-03-10", "evening", "2")
  expect problem_on_saving(tab) == [
    "Nothing was added. Week 2, Wed 17 Mar: "
      + "We're holding Wharenui for Owners' overnight stay, until they answer.",
  ]
}

test "the second button enters every week, and queues those that the tangihanga touches" {
  tab = open_saved_example()
  for _ in 0..4 { tab.click("Extend by a day") }
  fill_in_weeks(tab, waiata, "Wharenui", "2027-03-02", "evening", "3")
  set_aside = "Wharenui is set aside for the tangihanga for Koro Wiremu."
  expect problem_on_saving(tab)
    == ["Nothing was added. Week 1, Tue 2 Mar: {set_aside} Week 2, Tue 9 Mar: {set_aside}"]
  expect row_count(tab) == 8
  tab.click(second_button)
  expect rows_of(tab, waiata) == [
    "Tue 2 Mar, evening Wharenui 20 Pita Must move",
    "Tue 9 Mar, evening Wharenui 20 Pita Must move",
    "Tue 16 Mar, evening Wharenui 20 Pita Booked",
  ]
  go_to(tab, "Queue")
  expect cases_at(tab, "to_decide").count(it => it == waiata) == 2
}

test "a term that's entered twice is refused in a few lines, which leave Save in view" {
  tab = open_saved_example()
  tab.resize(1280, 800)
  for _ in 0..2 {
    fill_in_weeks(tab, "Trustees", "Committee room", "2027-03-10", "morning", "52")
    expect is_in_view(tab, "Save") and is_in_view(tab, "Number of weeks")
    tab.click("Save")
  }

  booked = "Trustees is booked in Committee room then."
  expect problem_on_saving(tab) == [
    "Nothing was added. Week 1, Wed 10 Mar: {booked} Week 2, Wed 17 Mar: {booked} "
      + "Week 3, Wed 24 Mar: {booked} 49 later weeks aren't free either.",
  ]
  expect is_in_view(tab, "Save")
}

test "a booking can't run into its own next week" {
  tab = open_saved_example()
  fill_in_weeks(tab, "Carving", "Classroom", "2027-03-08", "afternoon", "2")
  tab.type("Until", "2027-03-15")
  expect problem_on_saving(tab)
    == ["It lasts more than seven days, so each week would run into the next."]
  tab.type("Until, time of day", "morning")
  expect problem_on_saving(tab) == [] and row_count(tab) == 10
}

test "the last week can't be over ten years away" {
  tab = open_saved_example()
  fill_in_weeks(tab, "Carving", "Classroom", "2037-12-24", "evening", "3")
  expect problem_on_saving(tab) == ["Check the year. The last week is more than 10 years from now."]
  tab.type("Number of weeks", "2")
  expect problem_on_saving(tab) == [] and row_count(tab) == 10
}

test "a week that another tab takes while the form is open is refused" {
  (first, second) = (open_saved_example(), open_tab("/"))
  fill_in_weeks(first, "Trustees", "Wharenui", "2027-03-29", "evening", "2")
  add_waiata(second)
  expect problem_on_saving(first)
    == ["Nothing was added. Week 1, Mon 29 Mar: Waiata practice is booked in Wharenui then."]
  first.type("From", "2027-04-05")
  expect problem_on_saving(first) == [] and row_count(first) == 14 and row_count(second) == 14
}

fn open_first_kapa_haka(weeks: Str) -> BrowserTab {
  tab = open_saved_example()
  fill_in_weeks(tab, "Kapa haka", "Wharenui", "2027-03-02", "evening", weeks)
  tab.click("Save")
  tab.click(second_button)
  go_to(tab, "Queue")
  tab.click(css(".case-button", text: "Kapa haka Guests set out tomorrow Must move"))
  tab
}

test "a weekly group is offered dates after the weeks on which it already meets" {
  tab = open_first_kapa_haka("3")
  expect tab.texts(css(".avenue-other_date .option"))
    == ["23 Mar", "30 Mar", "6 Apr", "13 Apr"].map(day => "Tue {day} Wharenui")
}

test "if it meets every week within the limit no date is suggested, but one can still be chosen" {
  tab = open_first_kapa_haka("10")
  expect headlines(tab) == ["Te Pae Marae", "Kōwhai School"]
  expect tab.texts(css(".avenue-other_date .nothing")) == ["No date was found within 8 weeks."]
  tab.click("Something else…")
  tab.type("Beginning", "2027-03-09")
  tab.click("Classroom")
  tab.click("Hold this for Pita")
  expect tab.texts(css(".hold li")) == ["Tue 9 Mar, evening · Classroom"]
}
