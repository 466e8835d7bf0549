import test_tabs { BrowserTab, css, open_tab, wait }
import ./steps {
  agree, birthday, cases_at, class, correct, enter_tangihanga, go_to, health_hui, hold, is_queued,
  last_toast, linked, make_every_call, open_case, open_saved_example, people, scripts, settle_at,
  toggle, tournament, unveiling,
}

with test_tabs

test "the tangihanga's card gives its days, and the longer time that's set aside" {
  tab = open_tab("/")
  expect tab.texts(css(".summary .when")) == ["Tue 2 Mar afternoon to Fri 5 Mar afternoon"]
  expect tab.texts(css(".summary dd"))
    == ["Marae ātea, Wharenui and Wharekai", "Mon 1 Mar afternoon", "Fri 5 Mar night"]
}

test "extensions open and reopen the cases that they reach, and leave the rest settled" {
  tab = open_tab("/")
  agree(tab, class, "Go ahead as booked")
  settle_at(tab, linked, "Te Pae Marae")
  agree(tab, health_hui, "Wed 10 Mar")
  hold(tab, unveiling, "Fri 12 Mar")
  tab.click("Extend by a day")
  expect last_toast(tab) == "Extended to Sat 6 Mar. 1 new case."
  expect cases_at(tab, "to_decide") == [tournament, birthday]

  for _ in 0..4 { tab.click("Extend by a day") }
  expect last_toast(tab) == "Extended to Wed 10 Mar. 1 case reopened."
  expect cases_at(tab, "held") == [unveiling]

  for _ in 0..2 { tab.click("Extend by a day") }
  expect last_toast(tab) == "Extended to Fri 12 Mar. 1 case reopened, 1 offer withdrawn."
  expect cases_at(tab, "settled") == [linked, class]
  expect tab.count(css(".case-button .badge", text: "Reopened")) == 2
  expect tab.texts(css(".history"))
    == ["We had to withdraw the offer of Fri 12 Mar, morning and afternoon · Wharenui and Wharekai"]
}

test "the form says what a change would do, and does nothing until it's saved" {
  tab = open_tab("/")
  tab.click("Change")
  tab.type("Until", "2027-03-03")
  tab.type("Clearing up after", "None")
  expect tab.texts(css(".forecast"))
    == ["Set aside over 3 days: Mon 1 Mar afternoon to Wed 3 Mar afternoon. 3 cases cleared."]
  tab.click("Close")
  expect cases_at(tab, "to_decide").size == 5

  tab.click("Change")
  expect tab.value("Until") == "2027-03-05"
  tab.click("Classroom")
  tab.click("Set aside")
  open_case(tab, class)
  expect tab.texts(css(".position"))
    == ["Classroom is set aside for the tangihanga for Koro Wiremu."]
}

test "a tangihanga needs a name, spaces, and days that make sense" {
  tab = open_tab("/")
  tab.click("Enter another tangihanga")
  tab.click("Set aside")
  expect tab.is_visible("Say whose tangihanga it is.")
  tab.type("Tangihanga for", "Kuia Mere")
  for (date, problem) in [
    ("", "Fill in each date."),
    ("2027-03-01", "It can't end before it begins."),
    ("9999-12-31", "Check the year. It's more than 10 years from now."),
  ] {
    tab.type("Until", date)
    tab.click("Set aside")
    expect tab.is_visible(problem)
  }

  tab.type("Until", "2027-03-11")
  for space in ["Wharenui", "Marae ātea", "Wharekai"] { tab.click(space) }
  tab.click("Set aside")
  expect tab.is_visible("Tick the spaces to set aside.")
  tab.click("Wharenui")
  tab.click("Set aside")
  expect last_toast(tab) == "The days and spaces are set aside. 2 new cases."
  expect tab.count(css(".summary")) == 2
}

test "extending, changing or removing one tangihanga leaves another as it was" {
  tab = open_tab("/")
  enter_tangihanga(tab, [("From", "2027-03-20")])
  koro = "Tue 2 Mar afternoon to Fri 5 Mar afternoon"
  tab.click(css(".summary + .summary button", text: "Extend by a day"))
  expect tab.texts(css(".summary .when")) == [koro, "Sat 20 Mar morning to Sun 21 Mar afternoon"]

  tab.click(css(".summary + .summary button", text: "Change"))
  tab.type("Until", "2027-03-23")
  tab.click("Set aside")
  expect tab.texts(css(".summary .when")) == [koro, "Sat 20 Mar morning to Tue 23 Mar afternoon"]

  tab.click(css(".summary + .summary button", text: "Change"))
  tab.click("Remove")
  expect tab.texts(css(".summary .when")) == [koro]
}

test "removing a tangihanga clears the cases that hadn't been decided" {
  tab = open_tab("/")
  agree(tab, unveiling, "Fri 12 Mar")
  tab.click("Change")
  tab.click("Remove")
  expect last_toast(tab) == "The tangihanga was removed. 4 cases cleared."
  expect tab.texts(css(".case-button strong")) == [unveiling]
  expect tab.is_visible("Enter a tangihanga")
}

test "a page that's left open follows the date" {
  tab = open_tab("/")
  agree(tab, class, "Go ahead as booked")
  wait(24h)
  expect tab.texts(css(".pressing")) == [
    "Guests were to set out from Sydney yesterday",
    "Guests set out from Invercargill today",
    "Guests set out tomorrow",
  ]
}

test "a form that was left open doesn't take back another tab's extension" {
  (first, second) = (open_tab("/"), open_tab("/"))
  first.click("Change")
  second.click("Extend by a day")
  first.type("Tangihanga for", "Koro Wiremu Hēnare")
  first.click("Set aside")
  expect second.texts(css(".summary .when")) == ["Tue 2 Mar afternoon to Sat 6 Mar afternoon"]
  expect first.has_text(css("dialog [role=alert]"), "changed in another tab")
  expect first.value("Tangihanga for") == "Koro Wiremu Hēnare"
}

test "an offer that's withdrawn after the booked date has passed reopens its case, and brings a call" {
  tab = open_tab("/")
  hold(tab, class, "Tue 9 Mar")
  tab.click("Called Whaea Rina")
  wait(48h)
  enter_tangihanga(tab, [("From", "2027-03-09")], spaces: ["Classroom"])
  expect cases_at(tab, "to_decide").has(class)
  expect scripts(tab) == [
    "Te reo class: We can no longer offer Classroom, Tue 9 Mar, evening. "
      + "Its date, Tue 2 Mar, evening, has passed. Ask whether they need a new one.",
  ]
}

type Change = no_neighbours | room_for(Int)

fn make_change(tab: BrowserTab, change: Change) {
  match change {
    :no_neighbours => toggle(tab, "Sport or kapa haka: May go to a neighbour")
    :room_for(guests) => {
      go_to(tab, "Places")
      tab.click("Change Sports ground at Kōwhai School")
      tab.type("Room outdoors", "{guests}")
      tab.click("Save")
      go_to(tab, "Queue")
    }
  }
}

fn offer_the_school(tab: BrowserTab) {
  hold(tab, tournament, "Kōwhai School")
  tab.click("Called Tama")
  tab.click("Called Dean Harris at Kōwhai School")
}

test "an offer that the tikanga comes to forbid, or that no longer has room, is withdrawn" {
  tab = open_tab("/")
  offer_the_school(tab)
  make_change(tab, each(Change.no_neighbours, Change.room_for(79)))
  expect cases_at(tab, "to_decide").has(tournament)
  expect last_toast(tab) == "1 case reopened, 1 offer withdrawn."
  expect scripts(tab) == [
    "We no longer need Sports ground for Kī-o-rahi tournament (80 guests), Thu 4 Mar, morning to evening.",
    "Kī-o-rahi tournament: We can no longer offer Sports ground at Kōwhai School, Thu 4 Mar, morning "
      + "to evening. It can't go ahead as booked for Thu 4 Mar, morning to evening. Ask the guests "
      + "not to set out until we've found another way.",
  ]
}

test "an offer that has just enough room stays held" {
  tab = open_tab("/")
  offer_the_school(tab)
  make_change(tab, :room_for(80))
  expect cases_at(tab, "held") == [tournament] and scripts(tab).is_empty()
}

test "what a family has already said yes to stays settled when the rules change" {
  tab = open_tab("/")
  offer_the_school(tab)
  tab.click("The venue said yes")
  tab.click("They said yes")
  make_change(tab, each(Change.no_neighbours, Change.room_for(79), Change.room_for(80)))
  expect cases_at(tab, "settled") == [tournament]
}

// Friday evening is in the clearing up, until the tangihanga is extended.
const on_friday = ("From", "2027-03-05")

test "agreeing to share the clearing up isn't agreeing to share the funeral itself" {
  tab = open_tab("/")
  correct(tab, class, [on_friday], then: "Queue")
  agree(tab, class, "Go ahead as booked")
  tab.click("Extend by a day")
  expect cases_at(tab, "to_decide").has(class)
  expect last_toast(tab) == "Extended to Sat 6 Mar. 1 new case, 1 case reopened."
  expect tab.texts(css(".case .badge")) == ["Reopened", "Could share"]
  expect people(tab) == ["Whaea Rina"]
  expect scripts(tab) == [
    "Te reo class: Its spaces are free, but the tangihanga for Koro Wiremu will be on the grounds. "
      + "It's now during the tangihanga itself. Ask whether they'd still like to come on Fri 5 Mar, "
      + "evening.",
  ]

  agree(tab, class, "Go ahead as booked")
  tab.click("Extend by a day")
  expect cases_at(tab, "settled") == [class] and scripts(tab).is_empty()
}

test "an offer in the clearing up stays held when the funeral reaches it, and they're rung again" {
  tab = open_tab("/")
  correct(tab, class, [on_friday], then: "Queue")
  hold(tab, class, "Go ahead as booked")
  tab.click("Called Whaea Rina")
  tab.click("Extend by a day")
  expect cases_at(tab, "held") == [class]
  expect scripts(tab) == [
    "Te reo class: Offer Classroom, Fri 5 Mar, evening. It's now during the tangihanga itself. "
      + "It's held for them until they answer.",
  ]

  tab.click("Called Whaea Rina")
  tab.click("Extend by a day")
  expect scripts(tab).is_empty()
  tab.click("They said yes")
  expect cases_at(tab, "settled") == [class]
}

test "a class that agreed to share the funeral itself stays settled through an extension" {
  tab = open_tab("/")
  agree(tab, class, "Go ahead as booked")
  tab.click("Extend by a day")
  expect cases_at(tab, "settled") == [class] and scripts(tab).is_empty()
}

test "a yes from a family that hasn't heard of the extension doesn't settle it beside the funeral" {
  tab = open_tab("/")
  correct(tab, class, [on_friday], then: "Queue")
  hold(tab, class, "Go ahead as booked")
  if each(true, false) { tab.click("Called Whaea Rina") }
  expect tab.count(css(".caution")) == 0
  tab.click("Extend by a day")
  expect tab.has_text(css(".caution"), "It's now during the tangihanga itself.")
  tab.click("They said yes")
  expect cases_at(tab, "to_decide").has(class)
  expect scripts(tab).size == 1 and scripts(tab)[0].contains("now during the tangihanga itself")
  expect not scripts(tab)[0].contains("no longer")
  agree(tab, class, "Go ahead as booked")
  expect cases_at(tab, "settled") == [class] and scripts(tab).is_empty()
}

test "a family that's thinking over the clearing up is rung again when the funeral reaches it" {
  tab = open_tab("/")
  correct(tab, class, [on_friday], then: "Queue")
  open_case(tab, class)
  tab.click("Called Whaea Rina")
  tab.click("Extend by a day")
  expect scripts(tab).size == 1 and scripts(tab)[0].contains("now during the tangihanga itself")
}

fn remove_earlier_tangihanga(tab: BrowserTab) {
  tab.click("Earlier tangihanga")
  tab.click("Koro Wiremu")
  tab.click("Remove")
}

const lost_its_date = "It lost its date."

test "gatherings that were turned away stay to decide when their tangihanga is removed" {
  set_time_limit(120s)
  tab = open_saved_example()
  make_every_call(tab)
  wait(24h * 7)
  open_case(tab, unveiling)
  expect tab.is_visible(lost_its_date)
  remove_earlier_tangihanga(tab)
  expect last_toast(tab) == "The tangihanga was removed. No change to the queue."
  tab.reload()
  expect cases_at(tab, "to_decide") == [linked, unveiling, health_hui, tournament]
  expect tab.texts(css(".tally")) == ["4"]

  open_case(tab, health_hui)
  expect tab.texts(css(".position")) == [lost_its_date]
  tab.click("It went ahead")
  hold(tab, unveiling, "Fri 12 Mar")
  expect scripts(tab) == [
    "Unveiling for Nanny Pare: Offer Wharenui and Wharekai, Fri 12 Mar, morning and afternoon. It's "
      + "held for them until they answer.",
  ]
  tab.click("They said yes")
  expect cases_at(tab, "to_decide") == [linked, tournament]
  expect cases_at(tab, "settled") == [unveiling] and not tab.is_visible(lost_its_date)
}

test "a gathering that lost its date says why, and can still wait or be cancelled" {
  set_time_limit(120s)
  tab = open_saved_example()
  make_every_call(tab)
  wait(24h * 7)
  open_case(tab, unveiling)
  expect tab.texts(css(".position"))
    == ["Wharenui and Wharekai are set aside for the tangihanga for Koro Wiremu.", lost_its_date]
  tab.click("Wait for a date")
  open_case(tab, tournament)
  tab.click("Cancel the gathering")
  expect cases_at(tab, "waiting") == [unveiling] and not is_queued(tab, tournament)
  go_to(tab, "Calls")
  expect people(tab) == ["Hōne", "Tama"]
  expect scripts(tab) == [
    "Unveiling for Nanny Pare: It's put off from Fri 5 Mar, morning and afternoon, until we can agree "
      + "on a new date.",
    "Kī-o-rahi tournament: It's cancelled, and won't go ahead on Thu 4 Mar, morning to evening.",
  ]
}

test "the example's gatherings stay to decide even if all that was done to it is undone" {
  set_time_limit(120s)
  tab = open_saved_example()
  tab.click("Undo")
  wait(24h * 7)
  remove_earlier_tangihanga(tab)
  expect cases_at(tab, "to_decide") == [linked, unveiling, health_hui, tournament]
}

test "a later tikanga only clears a gathering that wasn't displaced when its date passed" {
  set_time_limit(120s)
  tab = open_saved_example()
  make_every_call(tab)
  wait(24h * 4)
  toggle(tab, "Sport or kapa haka: May share the grounds")
  expect cases_at(tab, "to_decide").has(tournament)
  open_case(tab, tournament)
  expect tab.texts(css(".position")) == [lost_its_date] and scripts(tab).is_empty()

  wait(24h * 26)
  toggle(tab, "Class or wānanga: May share the grounds")
  expect cases_at(tab, "to_decide").has(class)
  toggle(tab, "Class or wānanga: May share the grounds")
  expect cases_at(tab, "to_decide") == [linked, unveiling, health_hui, tournament]
}
