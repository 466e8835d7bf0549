import test_tabs { BrowserTab, css, open_tab, role }
import ../steps { cases_at, fill_in_booking, go_to, headlines, hold, open_case, unveiling }

with test_tabs

test "a secretary starts with her own marae, enters a tangihanga, and gets a queue" {
  tab = open_tab("/")
  tab.click("Start with your own marae")
  tab.click("Replace")
  expect tab.value("Our marae") == "Our marae" and tab.count(css(".notice")) == 0
  go_to(tab, "Queue")
  expect tab.is_visible("The diary is empty. Add what's coming up under Bookings.")
  fill_in_booking(tab, "Committee", "2027-03-04", "Wharenui")
  tab.click("Save")
  go_to(tab, "Queue")
  expect tab.is_visible("No booking has to move.")

  tab.click("Enter a tangihanga")
  tab.type("Tangihanga for", "Kuia Mere")
  tab.click("Set aside")
  expect cases_at(tab, "to_decide") == ["Committee"]
  expect headlines(tab) == ["Thu 11 Mar", "Thu 18 Mar", "Thu 25 Mar", "Thu 1 Apr"]
}

test "a backup carries the holds to another browser" {
  tab = open_tab("/")
  hold(tab, unveiling, "Fri 12 Mar")
  tab.click("Backups")
  tab.click("Download a backup")
  backup = tab.downloads()[0]
  expect backup.name == "marae-bookings-2027-03-01.json"

  other = open_tab("/", browser: "phone")
  other.add_file("backup.json", "application/json", backup.body)
  other.click("Backups")
  other.type(css("input[type=file]"), "backup.json")
  other.click("Replace")
  expect cases_at(other, "held") == [unveiling]
}

test "nothing is replaced by a file that isn't a backup, or without a yes" {
  tab = open_tab("/")
  hold(tab, unveiling, "Fri 12 Mar")
  tab.click("Start the example afresh")
  tab.click("Cancel")
  tab.add_file("notes.json", "application/json", "[]".bytes)
  tab.click("Backups")
  tab.type(css("input[type=file]"), "notes.json")
  expect tab.has_text(role(:alert), "That isn't a backup from this page")
  tab.click("Close")
  expect cases_at(tab, "held") == [unveiling]
}

test "the page says so if what was saved can't be read" {
  tab = open_tab("/")
  tab.store(:unsent, "desk", "damaged")
  tab.reload()
  expect tab.has_text(role(:alert), "couldn't be read")
}

fn download_backup(tab: BrowserTab) -> Text {
  tab.click("Backups")
  tab.click("Download a backup")
  tab.click("Close")
  tab.downloads()[0].body.utf8_lossy()
}

fn offer_backup(tab: BrowserTab, text: Str) {
  tab.add_file("backup.json", "application/json", text.bytes)
  tab.click("Backups")
  tab.type(css("input[type=file]"), "backup.json")
}

test "a booking that's waiting on the last date that can be written is shown like any other" {
  tab = open_tab("/")
  edited = download_backup(tab).replace(
    `{"first":83528,"last":83529}},"standing":"on"`,
    `{"first":11000000,"last":11000000}},"standing":"waiting"`,
  )
  offer_backup(tab, edited)
  tab.click("Replace")
  open_case(tab, unveiling)
  expect cases_at(tab, "waiting") == [unveiling]
  expect tab.texts(css(".case .spot")) == ["Fri 31 Mar, morning · Wharenui and Wharekai"]
  expect tab.texts(css(".chart h2")) == ["Wed 29 Mar to Tue 4 Apr"]
  for screen in ["Calls", "Bookings", "Places", "Tikanga"] { go_to(tab, screen) }
}
