import test_tabs { css, open_tab }
import ./steps { go_to, open_case, unveiling }

with test_tabs

test "the queue has each affected booking, starting with those whose guests set out soonest" {
  tab = open_tab("/")
  expect tab.texts(css(".case-button strong")) == [
    "Owners' overnight stay + Land trust hui",
    "Te reo class",
    "Unveiling for Nanny Pare",
    "Kaumātua health hui",
    "Kī-o-rahi tournament",
  ]
  expect tab.texts(css(".case-button small")) == [
    "Guests set out from Sydney today",
    "Guests set out tomorrow",
    "Guests set out from Invercargill tomorrow",
    "Guests set out on Wed 3 Mar",
    "Guests set out on Thu 4 Mar",
  ]
  expect tab.texts(css(".case-button .badge"))
    == ["Must move", "Linked", "Could share", "Must move", "Must move", "Must move"]
}

test "every screen fits a phone, and choosing a case brings it to the top" {
  tab = open_tab("/")
  tab.resize(360, 740)
  open_case(tab, unveiling)
  expect 0 <= tab.bounding_box(css(".case")).y < 40
  for screen in ["Queue", "Calls", "Bookings", "Places", "Tikanga"] {
    go_to(tab, screen)
    expect not tab.overflows_horizontally(css("html"))
  }
}
