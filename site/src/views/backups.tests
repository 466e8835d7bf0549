import test_tabs { BrowserTab, css, open_tab, role }
import ../steps {
  agree, cases_at, class, enter_tangihanga, fill_in_booking, go_to, headlines, hold, linked,
  offer_backup, open_case, scripts, tournament, unveiling,
}

with test_tabs

test "a secretary starts with her own marae, enters a tangihanga, and gets a queue" {
  tab = open_tab("/")
  tab.click("Start with your own marae")
  tab.click("Replace")
  expect tab.value("Our marae") == "Our marae" and tab.count(css(".notice")) == 0
  go_to(tab, "Queue")
  expect tab.is_visible("The diary is empty. Add what's coming up under Bookings.")
  fill_in_booking(tab, "Committee", "2027-03-04", "Wharenui")
  tab.click("Save")
  go_to(tab, "Queue")
  expect tab.is_visible("No booking has to move.")

  enter_tangihanga(tab, [], button: "Enter a tangihanga")
  expect cases_at(tab, "to_decide") == ["Committee"]
  expect headlines(tab) == ["Thu 11 Mar", "Thu 18 Mar", "Thu 25 Mar", "Thu 1 Apr"]
}

test "a backup carries the holds to another browser" {
  tab = open_tab("/")
  hold(tab, unveiling, "Fri 12 Mar")
  tab.click("Backups")
  tab.click("Download a backup")
  backup = tab.downloads()[0]
  expect backup.name == "marae-bookings-2027-03-01.json"

  other = open_tab("/", browser: "phone")
  other.add_file("backup.json", "application/json", backup.body)
  other.click("Backups")
  other.type(css("input[type=file]"), "backup.json")
  other.click("Replace")
  expect cases_at(other, "held") == [unveiling]
}

test "nothing is replaced by a file that isn't a backup, or without a yes" {
  tab = open_tab("/")
  hold(tab, unveiling, "Fri 12 Mar")
  tab.click("Start the example afresh")
  tab.click("Cancel")
  tab.add_file("notes.json", "application/json", "[]".bytes)
  tab.click("Backups")
  tab.type(css("input[type=file]"), "notes.json")
  expect tab.has_text(role(:alert), "That isn't a backup from this page")
  tab.click("Close")
  expect cases_at(tab, "held") == [unveiling]
}

test "the page says so if what was saved can't be read" {
  tab = open_tab("/")
  tab.store(:unsent, "desk", "damaged")
  tab.reload()
  expect tab.has_text(role(:alert), "couldn't be read")
}

fn download_backup(tab: BrowserTab) -> Text {
  tab.click("Backups")
  tab.click("Download a backup")
  tab.click("Close")
  tab.downloads()[0].body.utf8_lossy()
}

test "a booking that's waiting on the last date that can be written is shown like any other" {
  tab = open_tab("/")
  edited = download_backup(tab).replace(
    `{"first":83528,"last":83529}},"standing":"on"`,
    `{"first":11000000,"last":11000000}},"standing":"waiting"`,
  )
  offer_backup(tab, edited)
  tab.click("Replace")
  open_case(tab, unveiling)
  expect cases_at(tab, "waiting") == [unveiling]
  expect tab.texts(css(".case .spot")) == ["Fri 31 Mar, morning · Wharenui and Wharekai"]
  expect tab.texts(css(".chart h2")) == ["Wed 29 Mar to Tue 4 Apr"]
  for screen in ["Calls", "Bookings", "Places", "Tikanga"] { go_to(tab, screen) }
}

// Each way that a backup gives a date, as the text on either side of it, with a value to try there.
data FarDate { before: Text, value: Text, after: Text }

const far_dates: List<FarDate> = [
  FarDate { before: `"span":{`, value: `"first":11000000,"last":11000000`, after: "}" },
  FarDate { before: `"span":{`, value: `"first":-2000000,"last":-2000000`, after: "}" },
  FarDate { before: `"span":{`, value: `"first":-2000000,"last":11000000`, after: "}" },
  FarDate { before: `"linked_at":`, value: "11000000", after: "," },
  FarDate { before: `"linked_at":`, value: "-2000000", after: "," },
  FarDate { before: `"day":`, value: "11000000", after: "}" },
  FarDate { before: `"day":`, value: "-2000000", after: "}" },
]

fn look_at_everything(tab: BrowserTab) {
  for title in tab.texts(css(".case-button strong")) {
    open_case(tab, title)
    for week in ["Later week", "Earlier week", "Earlier week"] { tab.click(week) }
    if not tab.is_visible("Something else…") { continue }
    tab.click("Something else…")
    tab.click("Close")
  }

  for screen in ["Calls", "Bookings", "Places", "Queue"] { go_to(tab, screen) }
}

test "whichever date in a backup is far off, it's refused or all of it can be looked at" {
  set_time_limit(300s)
  far = each(far_dates)
  tab = open_tab("/")
  agree(tab, class, "Tue 9 Mar")
  hold(tab, tournament, "Kōwhai School")
  tab.click("Called Tama")
  open_case(tab, linked)
  tab.click("Wait for a date")
  backup = download_backup(tab)
  pieces = backup.split_text(far.before).list()
  expect pieces.size > 1
  for at in 1..pieces.size {
    rest = pieces[at].cut_text(far.after).1 else panic("the date doesn't end")
    edited = pieces[..at] + ["{far.value}{far.after}{rest}"] + pieces[at + 1..]
    saved = tab.stored(:unsent, "desk")
    offer_backup(tab, edited.join(far.before))
    if tab.is_visible("Replace") {
      tab.click("Replace")
      look_at_everything(tab)
    } else {
      // It may now be over another booking or the tangihanga.
      expect tab.has_text(role(:alert), "it's damaged") and tab.stored(:unsent, "desk") == saved
      tab.click("Close")
    }
  }
}

test "an offer that had outlived the rules when it was saved is withdrawn as the diary opens" {
  tab = open_tab("/")
  hold(tab, tournament, "Kōwhai School")
  tab.click("Called Tama")
  saved = tab.stored(:unsent, "desk") else ""
  tab.store(:unsent, "desk", saved.replace(`"open_air":250`, `"open_air":79`))
  tab.reload()
  open_case(tab, tournament)
  expect cases_at(tab, "held").is_empty() and scripts(tab)[0].contains("We can no longer offer")
  hold(tab, tournament, "Thu 11 Mar")
  expect cases_at(tab, "held") == [tournament]
}
