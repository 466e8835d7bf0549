import test_tabs { css, open_tab }
import ./steps { cases_at, go_to, headlines, health_hui, hold, open_case, pick, unveiling }

with test_tabs

test "the queue has each affected booking, starting with those whose guests set out soonest" {
  tab = open_tab("/")
  expect tab.texts(css(".case-button strong")) == [
    "Owners' overnight stay + Land trust hui",
    "Te reo class",
    "Unveiling for Nanny Pare",
    "Kaumātua health hui",
    "Kī-o-rahi tournament",
  ]
  expect tab.texts(css(".case-button small")) == [
    "Guests set out from Sydney today",
    "Guests set out tomorrow",
    "Guests set out from Invercargill tomorrow",
    "Guests set out on Wed 3 Mar",
    "Guests set out on Thu 4 Mar",
  ]
  expect tab.texts(css(".case-button .badge"))
    == ["Must move", "Linked", "Could share", "Must move", "Must move", "Must move"]
}

test "every screen fits a phone, and choosing a case brings it to the top" {
  tab = open_tab("/")
  tab.resize(360, 740)
  open_case(tab, unveiling)
  expect 0 <= tab.bounding_box(css(".case")).y < 40
  for screen in ["Queue", "Calls", "Bookings", "Places", "Tikanga"] {
    go_to(tab, screen)
    expect not tab.overflows_horizontally(css("html"))
  }
}

test "two tabs share one diary, and neither can undo the other's work" {
  (first, second) = (open_tab("/"), open_tab("/"))
  hold(first, health_hui, "Committee room")
  open_case(second, unveiling)
  pick(second, "Fri 12 Mar")

  // The first tab takes what the second has picked but not yet held.
  for _ in 0..7 { first.click("Extend by a day") }
  expect headlines(second)[0] == "Fri 19 Mar" and second.is_disabled("Hold it for Hōne")
  hold(second, unveiling, "Fri 19 Mar")
  expect cases_at(first, "held") == [unveiling, health_hui]
  expect first.is_disabled("Undo") and second.is_enabled("Undo")
}

test "random clicks and typing never break the page" {
  set_time_limit(180s)
  tab = open_tab("/")
  go_to(tab, each("Queue", "Bookings", "Places"))
  tab.run_random_steps(80)
}
