import test_tabs { css, open_tab }

with test_tabs

test "the queue has each affected booking, starting with those whose guests set out soonest" {
  tab = open_tab("/")
  expect tab.texts(css(".case-button strong")) == [
    "Owners' overnight stay + Land trust hui",
    "Te reo class",
    "Unveiling for Nanny Pare",
    "Kaumātua health hui",
    "Kī-o-rahi tournament",
  ]
  expect tab.texts(css(".case-button small")) == [
    "Guests set out from Sydney today",
    "Guests set out tomorrow",
    "Guests set out from Invercargill tomorrow",
    "Guests set out on Wed 3 Mar",
    "Guests set out on Thu 4 Mar",
  ]
  expect tab.texts(css(".case-button .badge"))
    == ["Must move", "Linked", "Could share", "Must move", "Must move", "Must move"]
}
