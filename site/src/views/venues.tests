import test_tabs { BrowserTab, css, open_tab, wait }
import ../steps { agree, cases_at, correct, go_to, health_hui, hold, linked, open_case }
import ../steps { open_saved_example, people, pick, scripts, settle_at, tournament }

with test_tabs

const school = "Kōwhai School"
const dean = "Dean Harris at Kōwhai School"
const kui = "Aunty Kui at Te Pae Marae"
const ground = "Sports ground for Kī-o-rahi tournament (80 guests), Thu 4 Mar, morning to evening."

fn replies(tab: BrowserTab) -> List<Text> { tab.texts(css(".reply")) }

fn make_every_call(tab: BrowserTab) {
  go_to(tab, "Calls")
  for who in people(tab) { tab.click("Called {who}") }
  go_to(tab, "Queue")
}

test "ringing a neighbour only makes it asked, and it's then chased each day" {
  tab = open_saved_example()
  hold(tab, tournament, school)
  expect replies(tab) == ["Kōwhai School hasn't been asked."]
  tab.click("Called {dean}")
  for _ in 0..2 {
    expect people(tab) == ["Tama"]
    expect replies(tab) == ["Kōwhai School has been asked, and hasn't answered."]
    wait(24h)
    expect people(tab) == [dean, "Tama"]
      and scripts(tab)[0] == "Ask for their answer about {ground}"
    tab.click("Called {dean}")
  }
}

test "if the venue answers first, the family's yes settles it, and the venue hears that it's firm" {
  tab = open_saved_example()
  hold(tab, tournament, school)
  tab.click("Called Tama")
  tab.click("The venue said yes")
  expect replies(tab) == ["Kōwhai School has confirmed."] and not people(tab).has(dean)
  tab.click("They said yes")
  expect cases_at(tab, "settled") == [tournament] and scripts(tab) == ["Confirm {ground}"]
  tab.click("Called {dean}")
  tab.click("Extend by a day")
  wait(24h)
  expect cases_at(tab, "settled") == [tournament] and people(tab).is_empty()
}

test "if the family answers first, the case waits on the venue, whose one answer is for all of it" {
  tab = open_saved_example()
  agree(tab, linked, "Te Pae Marae")
  tab.reload()
  expect cases_at(tab, "venue") == [linked] and tab.is_visible("Waiting on the venue 1")
  go_to(tab, "Bookings")
  expect tab.count(css("td .badge", text: "Waiting on the venue")) == 2
  go_to(tab, "Queue")
  open_case(tab, linked)
  tab.click("The venue said yes")
  expect cases_at(tab, "settled") == [linked] and not people(tab).has(kui)
  tab.click("Undo")
  expect cases_at(tab, "venue") == [linked] and people(tab).has(kui)
  tab.click("The venue can't take them")
  expect cases_at(tab, "to_decide").has(linked) and people(tab) == ["Mereana"]
}

test "a correction within the yes leaves it settled, and one beyond it means asking again" {
  tab = open_saved_example()
  settle_at(tab, tournament, school)
  make_every_call(tab)
  for entry in [("Guests", "70"), ("Guests", "80"), ("Until, time of day", "morning")] {
    correct(tab, tournament, [entry], then: "Queue")
    expect cases_at(tab, "settled") == [tournament]
  }

  correct(tab, tournament, [each(("Guests", "81"), ("From", "2027-03-05"))], then: "Queue")
  expect cases_at(tab, "venue") == [tournament] and people(tab).has(dean)
  expect replies(tab) == ["Kōwhai School hasn't been asked."]
}

test "an answer on a call about two cases is for one of them" {
  tab = open_saved_example()
  for title in [tournament, health_hui] { hold(tab, title, school) }
  go_to(tab, "Calls")
  hall =
    "Ask them to hold Hall for Kaumātua health hui (12 guests), Wed 3 Mar, morning and afternoon."
  expect people(tab).count(it => it == dean) == 1
  expect scripts(tab).filter(it => it.starts_with("Ask them"))
    == [hall, "Ask them to hold {ground}"]
  is_yes = each(true, false)
  tab.click("The venue {if is_yes { "said yes" } else { "can't take them" }}: {tournament}")
  expect scripts(tab).has(hall) and not scripts(tab).any(it => it.contains(ground))
  go_to(tab, "Queue")
  expect cases_at(tab, "held").has(tournament) == is_yes
  expect replies(tab) == ["Kōwhai School hasn't been asked."]
}

test "a yes ends with its offer, so the same place is asked for again" {
  tab = open_saved_example()
  hold(tab, tournament, school)
  tab.click("The venue said yes")
  tab.click("Withdraw the offer")
  expect scripts(tab)[0] == "We no longer need {ground}"
  if each(false, true) { tab.click("Called {dean}") }
  hold(tab, tournament, school)
  expect replies(tab) == ["Kōwhai School hasn't been asked."]
  expect scripts(tab).size == 2 and scripts(tab)[0] == "Ask them to hold {ground}"
}

test "a case at two neighbours waits on each, keeps its flag, and can still be rearranged" {
  tab = open_tab("/")
  for (left_out, venue) in [
    ("Land trust hui", "Te Pae Marae"),
    ("Owners' overnight stay", school),
  ] {
    tab.click("Include {left_out}")
    pick(tab, venue)
    tab.click("They've already agreed")
  }

  expect cases_at(tab, "venue") == [linked] and tab.texts(css(".case .badge")) == ["Not together"]
  expect tab.texts(css(".tally"))[0] == "5"
  tab.click("The venue said yes: Land trust hui")
  expect replies(tab) == ["Te Pae Marae hasn't been asked.", "Kōwhai School has confirmed."]
  expect cases_at(tab, "venue") == [linked]
  agree(tab, linked, "Wed 17 Mar")
  expect cases_at(tab, "settled") == [linked] and replies(tab).is_empty()
}

test "a refusal on the case is for the bookings that are ticked" {
  tab = open_tab("/")
  agree(tab, linked, "Te Pae Marae")
  tab.click("Include Land trust hui")
  tab.click("The venue can't take them")
  expect tab.texts(css(".position"))
    == ["Te Pae Marae can't take them there at that time.", "Agreed, if the venue confirms."]
}
