import test_tabs { BrowserTab, css, open_tab, wait }
import ../steps {
  agree, cases_at, class, go_to, headlines, health_hui, hold, is_queued, last_toast, open_case,
  toggle, tournament, unveiling,
}

with test_tabs

test "each permission opens or closes its own kind of alternative" {
  tab = open_tab("/")
  open_case(tab, unveiling)
  toggle(tab, "Unveiling: May go to a neighbour")
  expect headlines(tab)[..3] == ["Te Pae Marae", "Kōwhai School", "Fri 12 Mar"]
  toggle(tab, "Unveiling: May change its date")
  expect headlines(tab) == ["Te Pae Marae", "Kōwhai School"]
  expect tab.is_visible("Under our tikanga, unveilings keep their date.")

  open_case(tab, tournament)
  toggle(tab, "Sport or kapa haka: May share the grounds")
  expect headlines(tab)[0] == "Go ahead as booked"
}

test "forbidding a kind to share reopens what was agreed, and withdraws what was offered" {
  tab = open_tab("/")
  agree(tab, class, "Go ahead as booked")
  hold(tab, health_hui, "Committee room")
  toggle(tab, "Class or wānanga: May share the grounds")
  expect last_toast(tab) == "1 case reopened."
  toggle(tab, "Hui (meeting): May share the grounds")
  expect last_toast(tab) == "1 case reopened, 1 offer withdrawn."
  expect cases_at(tab, "to_decide").size == 5
}

test "a gathering that's barred from sharing before its date is still to be decided after it" {
  tab = open_tab("/")
  agree(tab, class, "Go ahead as booked")
  toggle(tab, "Class or wānanga: May share the grounds")
  tab.reload()
  wait(48h)
  expect cases_at(tab, "to_decide").has(class)
}

test "it isn't if the bar was lifted in time, or only came afterwards" {
  tab = open_tab("/")
  agree(tab, class, "Go ahead as booked")
  for _ in 0..2 { toggle(tab, "Class or wānanga: May share the grounds") }
  expect cases_at(tab, "settled") == [class]
  wait(48h)
  toggle(tab, "Class or wānanga: May share the grounds")
  expect not is_queued(tab, class)
}

test "the dates that are suggested keep to the weekday and the limit" {
  tab = open_tab("/")
  open_case(tab, unveiling)
  go_to(tab, "Tikanga")
  tab.type("Move a gathering by at most", "1 week")
  go_to(tab, "Queue")
  expect headlines(tab) == ["Fri 12 Mar"]

  // Aroha's 21st has the kitchen on Saturday afternoon.
  toggle(tab, "Suggest only the same day of the week")
  expect headlines(tab) == ["Sun 7 Mar", "Mon 8 Mar", "Tue 9 Mar", "Wed 10 Mar"]
}

test "a new tangihanga starts with the usual preparation, and one that's entered keeps its own" {
  tab = open_tab("/")
  go_to(tab, "Tikanga")
  tab.type("Preparation before", "2 days")
  go_to(tab, "Queue")
  expect tab.texts(css(".summary dd"))[1] == "Mon 1 Mar afternoon"
  tab.click("Enter another tangihanga")
  expect tab.has_text(css(".forecast"), "Sun 28 Feb to Thu 4 Mar")
}
