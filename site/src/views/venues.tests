import test_tabs { BrowserTab, css, open_tab, wait }
import ../steps {
  agree, cases_at, correct, fill_in_booking, go_to, health_hui, hold, is_queued, linked,
  make_every_call, open_case, open_saved_example, people, pick, rows_of, scripts, second_button,
  settle_at, tournament,
}

with test_tabs

const school = "Kōwhai School"
const dean = "Dean Harris at Kōwhai School"
const kui = "Aunty Kui at Te Pae Marae"
const ground = "Sports ground for Kī-o-rahi tournament (80 guests), Thu 4 Mar, morning to evening."

fn replies(tab: BrowserTab) -> List<Text> { tab.texts(css(".reply")) }

// What's to be said to a booking's family, in the calls that are showing.
fn said_about(tab: BrowserTab, title: Str) -> Text {
  scripts(tab).first_where(it => it.starts_with("{title}: ")) else ""
}

fn is_told_to_wait(tab: BrowserTab, title: Str, venue: Str) -> Bool {
  said = said_about(tab, title)
  said.contains("{venue} hasn't confirmed")
    and said.contains("Ask the guests not to set out yet.")
    and not ["held for them", "holding", "going ahead"].any(it => said.contains(it))
}

test "ringing a neighbour only makes it asked, and it's then chased each day" {
  tab = open_saved_example()
  hold(tab, tournament, school)
  expect replies(tab) == ["Kōwhai School hasn't been asked."]
  expect is_told_to_wait(tab, tournament, school)
  tab.click("Called {dean}")
  for _ in 0..2 {
    expect people(tab) == ["Tama"]
    expect replies(tab) == ["Kōwhai School has been asked, and hasn't answered."]
    wait(24h)
    expect people(tab) == [dean, "Tama"]
      and scripts(tab)[0] == "Ask for their answer about {ground}"
    tab.click("Called {dean}")
  }
}

test "if the venue answers first, the family's yes settles it, and the venue hears that it's firm" {
  tab = open_saved_example()
  hold(tab, tournament, school)
  tab.click("Called Tama")
  tab.click("The venue said yes")
  expect replies(tab) == ["Kōwhai School has confirmed."] and people(tab) == ["Tama"]
  expect scripts(tab) == [
    "Kī-o-rahi tournament: Kōwhai School has confirmed. Offer Sports ground at Kōwhai School, "
      + "Thu 4 Mar, morning to evening. It's held for them until they answer.",
  ]
  tab.click("They said yes")
  expect cases_at(tab, "settled") == [tournament] and scripts(tab) == ["Confirm {ground}"]
  tab.click("Called {dean}")
  tab.click("Extend by a day")
  wait(24h)
  expect cases_at(tab, "settled") == [tournament] and people(tab).is_empty()
}

test "if the family answers first, the case waits on the venue, whose one answer is for all of it" {
  tab = open_saved_example()
  agree(tab, linked, "Te Pae Marae")
  tab.reload()
  expect cases_at(tab, "venue") == [linked] and tab.is_visible("Waiting on the venue 1")
  go_to(tab, "Bookings")
  expect tab.count(css("td .badge", text: "Waiting on the venue")) == 2
  go_to(tab, "Queue")
  open_case(tab, linked)
  tab.click("The venue said yes")
  expect cases_at(tab, "settled") == [linked] and people(tab) == ["Mereana"]
  expect scripts(tab) == [
    "Owners' overnight stay: Te Pae Marae has confirmed. It's going ahead in Wharenui and Wharekai "
      + "at Te Pae Marae, Wed 3 Mar, evening and overnight.",
    "Land trust hui: Te Pae Marae has confirmed. It's going ahead in Wharenui at Te Pae Marae, "
      + "Thu 4 Mar, morning and afternoon.",
  ]
  tab.click("Undo")
  expect cases_at(tab, "venue") == [linked] and people(tab).has(kui)
  tab.click("The venue can't take them")
  expect cases_at(tab, "to_decide").has(linked) and people(tab) == ["Mereana"]
}

test "a correction within the yes leaves it settled, and one beyond it means asking again" {
  tab = open_saved_example()
  settle_at(tab, tournament, school)
  make_every_call(tab)
  for entry in [("Guests", "70"), ("Guests", "80"), ("Until, time of day", "morning")] {
    correct(tab, tournament, [entry], then: "Queue")
    expect cases_at(tab, "settled") == [tournament]
  }

  correct(tab, tournament, [each(("Guests", "81"), ("From", "2027-03-05"))], then: "Queue")
  expect cases_at(tab, "venue") == [tournament] and people(tab) == [dean, "Tama"]
  expect is_told_to_wait(tab, tournament, school)
  expect replies(tab) == ["Kōwhai School hasn't been asked."]
}

test "an answer on a call about two cases is for one of them" {
  tab = open_saved_example()
  for title in [tournament, health_hui] { hold(tab, title, school) }
  go_to(tab, "Calls")
  hall =
    "Ask them to hold Hall for Kaumātua health hui (12 guests), Wed 3 Mar, morning and afternoon."
  expect people(tab).count(it => it == dean) == 1
  expect scripts(tab).filter(it => it.starts_with("Ask them"))
    == [hall, "Ask them to hold {ground}"]
  is_yes = each(true, false)
  tab.click("The venue {if is_yes { "said yes" } else { "can't take them" }}: {tournament}")
  expect scripts(tab).has(hall) and not scripts(tab).any(it => it.contains(ground))
  expect is_told_to_wait(tab, health_hui, school)
  go_to(tab, "Queue")
  expect cases_at(tab, "held").has(tournament) == is_yes
  expect replies(tab) == ["Kōwhai School hasn't been asked."]
}

test "a yes ends with its offer, so the same place is asked for again" {
  tab = open_saved_example()
  hold(tab, tournament, school)
  tab.click("The venue said yes")
  tab.click("Withdraw the offer")
  expect scripts(tab)[0] == "We no longer need {ground}"
  if each(false, true) { tab.click("Called {dean}") }
  hold(tab, tournament, school)
  expect replies(tab) == ["Kōwhai School hasn't been asked."]
  expect scripts(tab).size == 2 and scripts(tab)[0] == "Ask them to hold {ground}"
}

test "a case at two neighbours waits on each, keeps its flag, and can still be rearranged" {
  tab = open_tab("/")
  for (left_out, venue) in [
    ("Land trust hui", "Te Pae Marae"),
    ("Owners' overnight stay", school),
  ] {
    tab.click("Include {left_out}")
    pick(tab, venue)
    tab.click("They've already agreed")
  }

  expect cases_at(tab, "venue") == [linked] and tab.texts(css(".case .badge")) == ["Not together"]
  expect tab.texts(css(".tally"))[0] == "5"
  tab.click("The venue said yes: Land trust hui")
  expect replies(tab) == ["Te Pae Marae hasn't been asked.", "Kōwhai School has confirmed."]
  expect cases_at(tab, "venue") == [linked]
  agree(tab, linked, "Wed 17 Mar")
  expect cases_at(tab, "settled") == [linked] and replies(tab).is_empty()
}

test "a refusal on the case is for the bookings that are ticked" {
  tab = open_tab("/")
  agree(tab, linked, "Te Pae Marae")
  tab.click("Include Land trust hui")
  tab.click("The venue can't take them")
  expect tab.texts(css(".position"))
    == ["Te Pae Marae can't take them there at that time.", "Agreed, if the venue confirms."]
}

test "a family's yes doesn't stand in for the call that asks its guests to wait" {
  tab = open_tab("/")
  hold(tab, tournament, school)
  was_rung = each(false, true)
  if was_rung { tab.click("Called Tama") }
  tab.click("They said yes")
  expect is_told_to_wait(tab, tournament, school) != was_rung
  expect people(tab).has("Tama") != was_rung
}

test "a family that heard of a yes is rung again if the same offer comes to be unconfirmed" {
  tab = open_tab("/")
  hold(tab, tournament, school)
  tab.click("The venue said yes")
  tab.click("Called Tama")
  tab.click("Withdraw the offer")
  hold(tab, tournament, school)
  expect is_told_to_wait(tab, tournament, school)
}

test "a second yes brings a call even if the family never heard that it was in doubt" {
  tab = open_tab("/")
  settle_at(tab, tournament, school)
  make_every_call(tab)
  correct(tab, tournament, [("Guests", "81")], then: "Queue")
  open_case(tab, tournament)
  tab.click("The venue said yes")
  expect people(tab) == ["Tama"] and scripts(tab)[0].contains("has confirmed. It's going ahead")
}

test "a family hears how the venue stands, even while other news comes first" {
  tab = open_tab("/")
  tab.click("Include Land trust hui")
  pick(tab, "Te Pae Marae")
  tab.click("They've already agreed")
  if each(false, true) { hold(tab, linked, "Wed 17 Mar") }
  stay = "Owners' overnight stay"
  place = "Wharenui and Wharekai, Wed 3 Mar, evening and overnight."
  expect said_about(tab, stay)
    .ends_with("Te Pae Marae hasn't confirmed {place} Ask the guests not to set out yet.")
  tab.click("Called Mereana")
  tab.click("The venue said yes")
  expect said_about(tab, stay).contains("Te Pae Marae has confirmed {place}")
}

test "an unconfirmed offer that has passed isn't said to have been held" {
  tab = open_saved_example()
  hold(tab, linked, "Te Pae Marae")
  wait(72h)
  expect said_about(tab, "Owners' overnight stay")
    == "Owners' overnight stay: The venue hasn't confirmed Wharenui and Wharekai at Te Pae Marae, "
      + "Wed 3 Mar, evening and overnight, and its date has passed. Ask whether it went ahead."
  expect is_told_to_wait(tab, "Land trust hui", "Te Pae Marae")
  tab.click("It went ahead")
  expect cases_at(tab, "venue") == [linked] and replies(tab) == ["Te Pae Marae hasn't been asked."]
}

// The tournament was agreed for Thursday at the school, which never answered, and it's now Friday.
fn let_it_pass_unconfirmed() -> BrowserTab {
  tab = open_saved_example()
  hold(tab, tournament, school)
  if each(false, true) { make_every_call(tab) }
  tab.click("They said yes")
  wait(72h)
  expect cases_at(tab, "venue") == [tournament] and people(tab).has(dean)
  expect not tab.is_visible("It went ahead")
  wait(24h)
  tab
}

test "once its date has passed unconfirmed, the case and the call ask whether it went ahead" {
  set_time_limit(120s)
  tab = let_it_pass_unconfirmed()
  wait(24h * each(0, 3))
  expect cases_at(tab, "venue") == [tournament] and people(tab) == ["Tama"]
  expect tab.has_text(css(".caution"), "Its date has passed. Did it go ahead?")
  expect tab.texts(css(".hold button, .enquiry button"))
    == ["It went ahead", "They still need a date"]
  expect scripts(tab) == [
    "Kī-o-rahi tournament: The venue hasn't confirmed Sports ground at Kōwhai School, Thu 4 Mar, "
      + "morning to evening, and its date has passed. Ask whether it went ahead.",
  ]
}

test "one that went ahead unconfirmed leaves the queue and the calls" {
  set_time_limit(120s)
  tab = let_it_pass_unconfirmed()
  tab.click("It went ahead")
  expect not is_queued(tab, tournament)
  go_to(tab, "Calls")
  expect not people(tab).has("Tama") and not people(tab).has(dean)
}

test "one that passed unconfirmed, and still needs a date, is to be decided" {
  set_time_limit(120s)
  tab = let_it_pass_unconfirmed()
  tab.click("They still need a date")
  expect cases_at(tab, "to_decide").has(tournament) and people(tab).is_empty()
  agree(tab, tournament, "Thu 11 Mar")
  expect cases_at(tab, "settled") == [tournament]
}

test "every screen shows that one which passed unconfirmed still needs a date" {
  set_time_limit(120s)
  tab = open_saved_example()
  hold(tab, health_hui, "Te Pae Marae")
  tab.click("They said yes")
  make_every_call(tab)
  wait(72h)
  open_case(tab, health_hui)
  tab.click("They still need a date")
  expect cases_at(tab, "to_decide").has(health_hui)
  expect tab.texts(css(".position")) == ["They still need a date."]
  expect tab.count(css(".bar.look-must_move", text: health_hui)) == 1
  go_to(tab, "Bookings")
  expect rows_of(tab, health_hui)[0].ends_with("Needs a date")
  go_to(tab, "Calls")
  expect people(tab).is_empty()
}

test "that one linked booking went ahead doesn't confirm another that's still to come" {
  tab = open_saved_example()
  agree(tab, linked, "Te Pae Marae")
  wait(72h)
  expect tab.has_text(css(".caution"), "never confirmed Owners' overnight stay. Its date")
  is_answered_first = each(false, true)
  tab.click(if is_answered_first { "The venue said yes" } else { "It went ahead" })
  expect cases_at(tab, "venue") == [linked] and people(tab).has(kui) != is_answered_first
  tab.click(if is_answered_first { "It went ahead" } else { "The venue said yes" })
  expect cases_at(tab, "settled") == [linked]
}

test "two weeks of one booking have their dates on a neighbour's call, and are answered apart" {
  tab = open_saved_example()
  for _ in 0..5 { tab.click("Extend by a day") }
  fill_in_booking(tab, "Trustees", "2027-03-02", "Wharenui")
  tab.type("Number of weeks", "2")
  tab.click("Save")
  tab.click(second_button)
  go_to(tab, "Queue")
  for title in ["Trustees Guests set out tomorrow", "Trustees Guests set out on Tue 9 Mar"] {
    tab.click(css(".case-button", text: "{title} Must move"))
    pick(tab, "Te Pae Marae")
    tab.click("They've already agreed")
  }

  go_to(tab, "Calls")
  expect tab.texts(css(".script .actions small"))
    == ["Trustees, Tue 2 Mar:", "Trustees, Tue 9 Mar:"]
  tab.click("The venue said yes: Trustees, Tue 9 Mar")
  go_to(tab, "Queue")
  expect tab.texts(css(".stage-settled .case-button small")) == ["Tue 9 Mar, at Te Pae Marae"]
  expect cases_at(tab, "venue") == ["Trustees"]
}

fn settle_at_the_school() -> BrowserTab {
  tab = open_saved_example()
  settle_at(tab, tournament, school)
  make_every_call(tab)
  tab
}

test "a no to more spaces gives back only those, and the rest stays confirmed" {
  tab = settle_at_the_school()
  tab.click("Change this arrangement")
  tab.click("Something else…")
  for space in ["Hall", "Sports ground"] { tab.click(space) }
  tab.click("Hold this for Tama")
  make_every_call(tab)
  tab.click("They said no")
  expect scripts(tab) == [
    "We no longer need Hall for Kī-o-rahi tournament (80 guests), Thu 4 Mar, morning to evening.",
  ]
  tab.click("Called {dean}")
  expect cases_at(tab, "settled") == [tournament] and people(tab).is_empty()
  expect tab.texts(css(".case .spot"))
    == ["Thu 4 Mar, morning to evening · Sports ground at Kōwhai School"]
  expect replies(tab) == ["Kōwhai School has confirmed."]
}

const ground_on_thursday = "Sports ground for Kī-o-rahi tournament (80 guests), Thu 4 Mar"

test "a booking that's made longer gives nothing back, until it's cancelled" {
  tab = settle_at_the_school()
  correct(tab, tournament, [("Until, time of day", "night")])
  expect people(tab) == [dean, "Tama"] and scripts(tab).size == 2
  expect scripts(tab)[0] == "Ask them to hold {ground_on_thursday}, all day and night."
  make_every_call(tab)
  tab.click("Cancel the gathering")
  expect scripts(tab).filter(it => it.starts_with("We no longer need"))
    == ["We no longer need {ground_on_thursday}, all day and night."]
}

test "a booking that's made shorter gives back just the time that it has left" {
  tab = settle_at_the_school()
  correct(tab, tournament, [("Until, time of day", "afternoon")])
  expect people(tab) == [dean, "Tama"] and scripts(tab).size == 3
  expect scripts(tab)[..2] == [
    "Confirm {ground_on_thursday}, morning and afternoon.",
    "We no longer need {ground_on_thursday}, evening.",
  ]
  make_every_call(tab)
  expect cases_at(tab, "settled") == [tournament] and people(tab).is_empty()
}

test "time is given back from both ends, and has to be asked for again" {
  tab = settle_at_the_school()
  afternoon = [("From, time of day", "afternoon"), ("Until, time of day", "afternoon")]
  correct(tab, tournament, afternoon, then: "Queue")
  expect cases_at(tab, "settled") == [tournament] and people(tab) == [dean, "Tama"]
  expect scripts(tab).size == 4
    and scripts(tab)[..3] == [
      "Confirm {ground_on_thursday}, afternoon.",
      "We no longer need {ground_on_thursday}, morning.",
      "We no longer need {ground_on_thursday}, evening.",
    ]
  make_every_call(tab)
  correct(tab, tournament, [("From, time of day", "morning")], then: "Queue")
  expect cases_at(tab, "venue") == [tournament] and people(tab) == [dean, "Tama"]
  expect scripts(tab).size == 2
    and scripts(tab)[0] == "Ask them to hold {ground_on_thursday}, morning and afternoon."
}

test "a neighbour with nobody to ring and no number is listed by its own name" {
  tab = open_saved_example()
  make_every_call(tab)
  go_to(tab, "Places")
  tab.click("Change {school}")
  for field in ["Who to ring", "Phone"] { tab.type(field, "") }
  tab.click("Save")
  go_to(tab, "Queue")
  hold(tab, tournament, school)
  go_to(tab, "Calls")
  expect people(tab) == [school, "Tama"] and tab.texts(css(".who"))[0].contains("No number")
  expect scripts(tab)[0] == "Ask them to hold {ground}"
}

test "good news during an offer doesn't say that an unconfirmed place is held" {
  tab = open_saved_example()
  hold(tab, tournament, school)
  make_every_call(tab)
  tab.click("Change")
  tab.click("Remove")
  expect said_about(tab, tournament)
    == "Kī-o-rahi tournament: Its own date, Thu 4 Mar, morning to evening, is free again. The offer of "
      + "Sports ground at Kōwhai School, Thu 4 Mar, morning to evening, still stands. Kōwhai School "
      + "hasn't confirmed. Ask the guests not to set out yet."
}
