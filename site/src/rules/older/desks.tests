// What each earlier version of the page saved still opens, with the same queue and calls.
import test_tabs { BrowserTab, open_tab }
import ../../steps {
  cases_at, correct, go_to, offer_backup, open_case, people, scripts, tournament, unveiling,
}

// The fourth version downloaded both of these from the example. In the first, Marama has an offer
// for the unveiling, and has heard that its own date is free again. In the second, the tournament
// is settled at the school for the afternoon, and the morning and evening have been given back.
const fourth_reassured: [u8] = embed "fourth_reassured.json"
const fourth_given_back: [u8] = embed "fourth_given_back.json"

fn open_with_no_calls(backup: [u8]) -> BrowserTab {
  tab = open_tab("/")
  offer_backup(tab, backup.utf8_lossy())
  tab.click("Replace")
  go_to(tab, "Calls")
  expect people(tab).is_empty()
  go_to(tab, "Queue")
  tab
}

test "a family that had heard that its date was free is warned when it's lost" with test_tabs {
  tab = open_with_no_calls(fourth_reassured)
  open_case(tab, unveiling)
  tab.click("Extend by a day")
  expect cases_at(tab, "held") == [unveiling] and people(tab) == ["Marama"]
  expect scripts(tab) == [
    "Unveiling for Nanny Pare: Wharenui and Wharekai are set aside for the tangihanga for Koro "
      + "Wiremu. It can't go ahead as booked for Fri 5 Mar, morning and afternoon. Offer Wharenui and "
      + "Wharekai, Fri 12 Mar, morning and afternoon. It's held for them until they answer. Ask the "
      + "guests not to set out yet.",
  ]

  // It's only because she had heard the good news that a no doesn't count as this warning.
  tab.click("They said no")
  expect people(tab) == ["Marama"]
}

test "time that a neighbour had been given back is asked for again" with test_tabs {
  tab = open_with_no_calls(fourth_given_back)
  expect cases_at(tab, "settled") == [tournament]
  correct(tab, tournament, [("From, time of day", "morning")], then: "Queue")
  expect cases_at(tab, "venue") == [tournament]
  go_to(tab, "Calls")
  expect people(tab) == ["Dean Harris at Kōwhai School", "Tama"] and scripts(tab).size == 2
  expect scripts(tab)[0]
    == "Ask them to hold Sports ground for Kī-o-rahi tournament (80 guests), Thu 4 Mar, morning and "
      + "afternoon."
}
