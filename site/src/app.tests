import test_tabs { BrowserTab, css, open_blank_tab, open_tab, role, wait }
import time
import ./steps {
  agree, birthday, cases_at, go_to, headlines, health_hui, hold, open_case, people, pick, scripts,
  tournament, unveiling,
}
import ./words/dates { day_text }

with test_tabs

test "the queue has each affected booking, starting with those whose guests set out soonest" {
  tab = open_tab("/")
  expect tab.texts(css(".case-button strong")) == [
    "Owners' overnight stay + Land trust hui",
    "Te reo class",
    "Unveiling for Nanny Pare",
    "Kaumātua health hui",
    "Kī-o-rahi tournament",
  ]
  expect tab.texts(css(".case-button small")) == [
    "Guests set out from Sydney today",
    "Guests set out tomorrow",
    "Guests set out from Invercargill tomorrow",
    "Guests set out on Wed 3 Mar",
    "Guests set out on Thu 4 Mar",
  ]
  expect tab.texts(css(".case-button .badge"))
    == ["Must move", "Linked", "Could share", "Must move", "Must move", "Must move"]
}

test "the example in README.md runs as it's shown, on any day" {
  set_time_limit(120s)
  tab = open_blank_tab()

  // These are each day of one week, and 28 December.
  wait(24h * each(0, 1, 2, 3, 4, 5, 6, 302))
  tab.visit("/")
  expect cases_at(tab, "to_decide").size == 5
  open_case(tab, unveiling)
  expect tab.is_visible("Wharenui and Wharekai are set aside for the tangihanga for Koro Wiremu.")
  today = time.date(Clock.now()).day_number()
  (own_date, new_date) = (day_text(today + 4), day_text(today + 11))
  expect tab.texts(css(".avenue-other_date strong"))[0] == new_date
  pick(tab, new_date)
  tab.click("Hold it for Hōne")
  expect cases_at(tab, "held") == [unveiling]
  expect scripts(tab) == [
    "Unveiling for Nanny Pare: Wharenui and Wharekai are set aside for the tangihanga for Koro "
      + "Wiremu. It can't go ahead as booked for {own_date}, morning and afternoon. Offer Wharenui "
      + "and Wharekai, {new_date}, morning and afternoon. It's held for them until they answer. Ask "
      + "the guests not to set out yet.",
  ]
  tab.click("Called Hōne")
  tab.click("They said yes")
  expect cases_at(tab, "settled") == [unveiling]
  go_to(tab, "Calls")
  expect people(tab) == ["Mereana", "Whaea Rina", "Ana", "Tama"]
}

test "every screen fits a phone, and choosing a case brings it to the top" {
  tab = open_tab("/")
  tab.resize(360, 740)
  open_case(tab, unveiling)
  expect 0 <= tab.bounding_box(css(".case")).y < 40
  for screen in ["Queue", "Calls", "Bookings", "Places", "Tikanga"] {
    go_to(tab, screen)
    expect not tab.overflows_horizontally(css("html"))
  }
}

test "two tabs share one diary, and neither can undo the other's work" {
  (first, second) = (open_tab("/"), open_tab("/"))
  hold(first, health_hui, "Committee room")
  open_case(second, unveiling)
  pick(second, "Fri 12 Mar")

  // The first tab takes what the second has picked but not yet held.
  for _ in 0..7 { first.click("Extend by a day") }
  expect headlines(second)[0] == "Fri 19 Mar" and second.is_disabled("Hold it for Hōne")
  hold(second, unveiling, "Fri 19 Mar")
  expect cases_at(first, "held") == [unveiling, health_hui]
  expect first.is_disabled("Undo") and second.is_enabled("Undo")
}

table Form   | screen: Str | opener: Str                                | field: Str       | save: Str   | remove: Str {
  tangihanga | "Queue"     | "Change"                                   | "Tangihanga for" | "Set aside" | "Remove"
  booking    | "Bookings"  | "Kī-o-rahi tournament"                     | "Gathering"      | "Save"      | "Delete"
  space      | "Places"    | "Change Committee room at Te Awaiti Marae" | "Name"           | "Save"      | "Remove"
  neighbour  | "Places"    | "Change Kōwhai School"                     | "Name"           | "Save"      | "Remove"
}

type Work = rename(Form) | remove(Form) | extend | move | turn_down | link

fn open_form(tab: BrowserTab, form: Form) {
  go_to(tab, form.screen)
  tab.click(form.opener)
}

fn do_work(tab: BrowserTab, work: Work) {
  match work {
    :rename(form) => {
      open_form(tab, form)
      tab.type(form.field, "Renamed")
      tab.click(form.save)
    }
    :remove(form) => {
      open_form(tab, form)
      tab.click(form.remove)
    }
    :extend => tab.click("Extend by a day")
    :move => agree(tab, tournament, "Thu 11 Mar")
    :turn_down => {
      hold(tab, tournament, "Kōwhai School")
      tab.click("The venue can't take them")
    }
    :link => {
      open_form(tab, :booking)
      tab.type("Linked with", "aroha")
      tab.click(role(:option, "{birthday}, Sat 6 Mar"))
      tab.click("Save")
    }
  }
}

test "whatever another tab has done, saving a form that wasn't touched changes nothing" {
  set_time_limit(120s)
  form = each(Form.all)
  (first, second) = (open_tab("/"), open_tab("/"))
  open_form(first, form)
  do_work(
    second,
    each(Work.rename(form), Work.remove(form), Work.extend, Work.move, Work.turn_down, Work.link),
  )
  saved = second.stored(:unsent, "desk")
  expect saved is not none
  if first.count(css("dialog")) > 0 { first.click(form.save) }
  expect second.stored(:unsent, "desk") == saved
}

test "a form is still saved if another tab has only changed something else" {
  set_time_limit(120s)
  (form, other) = (each(Form.all), each(Form.all))
  if form == other { return }
  (first, second) = (open_tab("/"), open_tab("/"))
  open_form(first, form)
  do_work(second, :rename(other))
  first.type(form.field, "Corrected")
  first.click(form.save)
  saved = second.stored(:unsent, "desk") else ""
  expect saved.contains("Renamed") and saved.contains("Corrected")
}

test "random clicks and typing never break the page" {
  set_time_limit(180s)
  tab = open_tab("/")
  go_to(tab, each("Queue", "Bookings", "Places"))
  tab.run_random_steps(80)
}
