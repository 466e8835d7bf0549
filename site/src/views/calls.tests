import test_tabs { BrowserTab, css, open_tab, role, wait }
import ../steps {
  agree, birthday, cases_at, change_tangihanga, class, correct, enter_tangihanga, go_to, headlines,
  health_hui, hold, is_queued, linked, make_every_call, open_case, open_saved_example, people, pick,
  rows_of, scripts, toggle, tournament, unveiling,
}

with test_tabs

test "every affected family is to be rung, those who travel soonest first" {
  tab = open_tab("/")
  go_to(tab, "Calls")
  expect tab.texts(css(".tally")) == ["5", "5"]
  expect people(tab) == ["Mereana", "Whaea Rina", "Hōne", "Ana", "Tama"]
  expect tab.attribute(css("a", text: "027 555 0117"), "href") == "tel:0275550117"
  expect scripts(tab)[3]
    == "Unveiling for Nanny Pare: Wharenui and Wharekai are set aside for the "
      + "tangihanga for Koro Wiremu. It can't go ahead as booked for Fri 5 Mar, morning and "
      + "afternoon. Ask the guests not to set out until we've found another way."

  for who in people(tab) { tab.click("Called {who}") }
  expect tab.is_visible("There's nobody to ring. Everyone has heard how things stand.")
  expect tab.is_visible("Calls made (5)")
}

test "a double click ticks off one call" {
  tab = open_tab("/")
  go_to(tab, "Calls")
  tab.double_click("Called Hōne")
  expect people(tab) == ["Mereana", "Whaea Rina", "Ana", "Tama"]
}

test "a neighbour is asked, the family gets the offer, and then the neighbour hears it's firm" {
  tab = open_tab("/")
  open_case(tab, tournament)
  tab.click("Called Tama")
  hold(tab, tournament, "Kōwhai School")
  request = "Sports ground for Kī-o-rahi tournament (80 guests), Thu 4 Mar, morning to evening."
  expect scripts(tab) == [
    "Ask them to hold {request}",
    "Kī-o-rahi tournament: Offer Sports ground at Kōwhai School, Thu 4 Mar, morning to evening. "
      + "Kōwhai School hasn't confirmed. Ask the guests not to set out yet.",
  ]

  tab.click("Called Dean Harris at Kōwhai School")
  tab.click("The venue said yes")
  tab.click("They said yes")
  expect scripts(tab) == ["Confirm {request}"]
}

const warning = "It can't go ahead as booked for Fri 5 Mar, morning and afternoon."

test "an offer comes with the warning, until the family has had that" {
  tab = open_tab("/")
  hold(tab, unveiling, "Fri 12 Mar")
  expect scripts(tab) == [
    "Unveiling for Nanny Pare: Wharenui and Wharekai are set aside for the tangihanga for Koro "
      + "Wiremu. {warning} Offer Wharenui and Wharekai, Fri 12 Mar, morning and afternoon. It's held "
      + "for them until they answer. Ask the guests not to set out yet.",
  ]
  tab.click("Called Hōne")
  tab.click("Withdraw the offer")
  hold(tab, unveiling, "Fri 19 Mar")
  expect scripts(tab)[0].contains("Fri 19 Mar") and not scripts(tab)[0].contains(warning)
  correct(tab, unveiling, [("Who to ring", "Rewi")], then: "Queue")
  expect people(tab) == ["Rewi"] and scripts(tab)[0].contains(warning)
}

test "a family that has heard an offer is rung again when its booking comes to have to move" {
  tab = open_tab("/")
  hold(tab, class, "Tue 9 Mar")
  expect not scripts(tab)[0].contains("can't go ahead")
  tab.click("Called Whaea Rina")
  change_tangihanga(tab, [], spaces: ["Classroom"])
  expect scripts(tab) == [
    "Te reo class: Classroom is set aside for the tangihanga for Koro Wiremu. It can't go ahead as "
      + "booked for Tue 2 Mar, evening. Offer Classroom, Tue 9 Mar, evening. It's held for them until "
      + "they answer. Ask the guests not to set out yet.",
  ]
}

test "when a neighbour says no, the offer is withdrawn and the venue isn't suggested again" {
  tab = open_tab("/")
  hold(tab, tournament, "Kōwhai School")
  tab.click("Called Dean Harris at Kōwhai School")
  tab.click("Called Tama")
  tab.click("The venue can't take them")
  expect headlines(tab) == ["Thu 11 Mar", "Thu 18 Mar", "Thu 25 Mar", "Thu 1 Apr"]
  expect people(tab) == ["Tama"]
  expect scripts(tab)[0]
    .starts_with("Kī-o-rahi tournament: We can no longer offer Sports ground at")
}

test "the list can be copied" {
  tab = open_tab("/")
  open_case(tab, unveiling)
  tab.click("Wait for a date")
  go_to(tab, "Calls")
  for who in ["Mereana", "Whaea Rina", "Ana", "Tama"] { tab.click("Called {who}") }
  tab.click("Copy")
  expect tab.copied()
    == "Calls to make for Te Awaiti Marae\n\n1. Hōne 027 555 0117\n"
      + "- Unveiling for Nanny Pare: It's put off from Fri 5 Mar, morning and afternoon, until we "
      + "can agree on a new date.\n"
}

test "a new contact is given the warning that the old one had" {
  tab = open_tab("/")
  go_to(tab, "Calls")
  first_warning = scripts(tab)[3]
  tab.click("Called Hōne")
  correct(tab, unveiling, [("Who to ring", "Rewi"), ("Phone", "027 555 0199")])
  expect people(tab) == ["Mereana", "Whaea Rina", "Rewi", "Ana", "Tama"]
  expect tab.texts(css(".who a"))[2] == "027 555 0199" and scripts(tab)[3] == first_warning
  tab.click("Called Rewi")
  expect not people(tab).has("Rewi")
}

type Position = could_share | must_move | held | apart | waiting | cancelled | settled

// Gives the booking that's been brought to a position, and what a call should say of it.
fn bring_to(tab: BrowserTab, position: Position) -> (Str, Str) {
  match position {
    :could_share => (class, "Ask whether they'd still like to come")
    :must_move => (health_hui, "It can't go ahead as booked")
    :held => {
      hold(tab, unveiling, "Fri 12 Mar")
      (unveiling, "Offer Wharenui and Wharekai, Fri 12 Mar")
    }
    :apart => {
      for headline in ["Wed 10 Mar", "Thu 25 Mar"] {
        is_first = headline == "Wed 10 Mar"
        tab.click(
          if is_first { "Include Land trust hui" } else { "Include Owners' overnight stay" }
        )
        pick(tab, headline)
        tab.click("They've already agreed")
      }

      expect cases_at(tab, "apart") == [linked]
      ("Land trust hui", "It's going ahead in Wharenui, Thu 25 Mar")
    }
    :waiting | :cancelled => {
      open_case(tab, unveiling)
      tab.click(if position == :waiting { "Wait for a date" } else { "Cancel the gathering" })
      (unveiling, if position == :waiting { "It's put off" } else { "It's cancelled" })
    }
    :settled => {
      agree(tab, unveiling, "Fri 12 Mar")
      (unveiling, "It's going ahead in Wharenui and Wharekai, Fri 12 Mar")
    }
  }
}

test "at any stage, a new name or number brings a call that says how things stand" {
  set_time_limit(120s)
  tab = open_tab("/")
  position = each(Position.all)
  (title, news) = bring_to(tab, position)
  go_to(tab, "Calls")
  for who in people(tab) { tab.click("Called {who}") }
  correct(tab, title, [("Note", "Ring after six.")])
  expect people(tab).is_empty()
  for entry in [("Who to ring", "Rewi"), ("Phone", "027 555 0199")] {
    correct(tab, title, [entry])
    expect people(tab) == ["Rewi"] and scripts(tab).size == 1 and scripts(tab)[0].contains(news)
    tab.click("Called Rewi")
  }

  go_to(tab, "Queue")
  expect cases_at(tab, "held").size == if position == :held { 1 } else { 0 }
}

test "a new contact for a booking that isn't in the queue needs no call" {
  tab = open_tab("/")
  correct(tab, birthday, [("Who to ring", "Rewi")])
  expect people(tab) == ["Mereana", "Whaea Rina", "Hōne", "Ana", "Tama"]
}

fn tries(tab: BrowserTab) -> List<Text> { tab.texts(css(".tries")) }

const two_tries = "No answer: 2 tries, the last today (Mon 1 Mar)."

test "an unanswered call keeps its place and its words, and counts its tries" {
  tab = open_saved_example()
  go_to(tab, "Calls")
  (order, words) = (people(tab), scripts(tab))
  for _ in 0..2 { tab.click("No answer from Hōne") }
  expect people(tab) == order and order[2] == "Hōne" and scripts(tab) == words
  expect tab.texts(css(".who"))[2].ends_with(two_tries) and tries(tab).size == 1
  expect tab.count(css(".made")) == 0
  tab.click("Copy")
  expect (tab.copied() else "").contains("3. Hōne 027 555 0117\n{two_tries}\n- Unveiling")
  tab.click("Undo")
  expect tries(tab) == ["No answer: 1 try, the last today (Mon 1 Mar)."]
  tab.click("Redo")
  tab.reload()

  hold(tab, unveiling, "Fri 12 Mar")
  expect tries(tab) == [two_tries]
  for part in [
    warning,
    "Ask the guests not to set out",
    "Offer Wharenui and Wharekai, Fri 12 Mar",
  ] {
    expect scripts(tab)[0].contains(part)
  }

  for number in ["027 555 0199", "027 555 0117"] {
    correct(tab, unveiling, [("Phone", number)])
    expect people(tab).has("Hōne") and tries(tab).is_empty()
  }
}

type Ending = made | answered | not_needed | renamed

test "a count doesn't come back with a later call" {
  tab = open_tab("/")
  open_case(tab, unveiling)
  tab.click("No answer from Hōne")
  match each(Ending.all) {
    :made => tab.click("Called Hōne")
    :answered => agree(tab, unveiling, "Fri 12 Mar")
    :not_needed => {
      tab.click("Change")
      tab.click("Remove")
    }
    :renamed => for name in ["Rewi", "Hōne"] { correct(tab, unveiling, [("Who to ring", name)]) }
  }

  correct(tab, unveiling, [("From", "2027-04-20")])
  expect people(tab).has("Hōne") and tries(tab).is_empty()
}

test "a count outlasts linking, and isn't shared with another case that has the same contact" {
  tab = open_tab("/")
  correct(tab, health_hui, [("Who to ring", "Hōne"), ("Phone", "027 555 0117")], then: "Queue")
  open_case(tab, unveiling)
  for _ in 0..2 { tab.click("No answer from Hōne") }
  go_to(tab, "Bookings")
  tab.click(unveiling)
  tab.type("Linked with", "aroha")
  tab.click(role(:option, "{birthday}, Sat 6 Mar"))
  tab.click("Save")
  go_to(tab, "Calls")
  expect people(tab).count(it => it == "Hōne") == 2 and tries(tab) == [two_tries]
  expect tab.texts(css(".who"))[2].ends_with(two_tries)
}

test "a neighbour who doesn't pick up hasn't been asked, and its count goes with its call" {
  tab = open_saved_example()
  hold(tab, tournament, "Kōwhai School")
  tab.click("No answer from Dean Harris at Kōwhai School")
  hold(tab, health_hui, "Kōwhai School")
  wait(48h)
  expect tab.texts(css(".reply")) == ["Kōwhai School hasn't been asked."]
  expect tries(tab) == ["No answer: 1 try, the last on Mon 1 Mar."]

  // Both dates pass, and the next change is one that lists Dean Harris again.
  wait(48h)
  open_case(tab, linked)
  tab.click("Include Owners' overnight stay")
  tab.click("Something else…")
  tab.type("Venue", "Kōwhai School")
  tab.type("Beginning", "2027-03-09")
  tab.click("Hall")
  tab.click("Hold this for Mereana")
  expect people(tab).has("Dean Harris at Kōwhai School") and tries(tab).is_empty()
}

// Mereana and Rewi have both been warned, and then one of them agrees to a move for both.
fn agree_with_two_contacts(headline: Str) -> BrowserTab {
  tab = open_saved_example()
  correct(tab, "Land trust hui", [("Who to ring", "Rewi")])
  make_every_call(tab)
  agree(tab, linked, headline)
  expect people(tab).has("Mereana") and people(tab).has("Rewi")
  if each(false, true) { make_every_call(tab) }
  tab
}

const stay_home = "Ask the guests not to set out until we've found another way."

test "both contacts are warned when a new date is lost, whether or not they were rung about it" {
  tab = agree_with_two_contacts("Wed 17 Mar")
  enter_tangihanga(tab, [("From", "2027-03-16"), ("Until", "2027-03-18")])
  go_to(tab, "Calls")
  expect people(tab) == ["Mereana", "Rewi"]
  expect scripts(tab) == [
    "Owners' overnight stay: Wharenui and Wharekai are set aside for the tangihanga for Kuia Mere. "
      + "It can't go ahead as booked for Wed 17 Mar, evening and overnight. {stay_home}",
    "Land trust hui: Wharenui is set aside for the tangihanga for Kuia Mere. It can't go ahead as "
      + "booked for Thu 18 Mar, morning and afternoon. {stay_home}",
  ]
  make_every_call(tab)
  expect people(tab).is_empty()
}

test "both contacts are warned when the neighbour that they agreed to can't take them" {
  tab = agree_with_two_contacts("Te Pae Marae")
  tab.click("The venue can't take them")
  refusal = "Te Pae Marae can't take them there at that time. It can't go ahead as booked for"
  expect people(tab) == ["Mereana", "Rewi"]
  expect scripts(tab) == [
    "Owners' overnight stay: {refusal} Wed 3 Mar, evening and overnight. {stay_home}",
    "Land trust hui: {refusal} Thu 4 Mar, morning and afternoon. {stay_home}",
  ]
}

test "an offer doesn't replace the news that a booking has been put off or cancelled" {
  tab = open_tab("/")
  hold(tab, class, "Tue 9 Mar")
  tab.click("Called Whaea Rina")
  tab.click("Withdraw the offer")
  is_cancelled = each(false, true)
  tab.click(if is_cancelled { "Cancel the gathering" } else { "Wait for a date" })
  has_heard = each(false, true)
  if has_heard { tab.click("Called Whaea Rina") }
  if is_cancelled { tab.click("Change this arrangement") }
  hold(tab, class, "Tue 9 Mar")
  offer = "Offer Classroom, Tue 9 Mar, evening. It's held for them until they answer."
  off = "It can't go ahead as booked for Tue 2 Mar, evening."
  said = if has_heard { offer } else { "{off} {offer} Ask the guests not to set out yet." }
  expect scripts(tab) == ["Te reo class: {said}"]
  tab.click("Called Whaea Rina")
  expect scripts(tab).is_empty()
}

// Hōne has been warned and offered Friday 12 March, and the tangihanga now ends on Thursday.
fn free_the_unveilings_date() -> BrowserTab {
  tab = open_saved_example()
  hold(tab, unveiling, "Fri 12 Mar")
  make_every_call(tab)
  change_tangihanga(tab, [("Until", "2027-03-04")])
  tab
}

test "a family with an offer hears that its own date is free again, and that the offer is held" {
  tab = free_the_unveilings_date()
  expect cases_at(tab, "held") == [unveiling] and people(tab) == ["Hōne"]
  expect scripts(tab) == [
    "Unveiling for Nanny Pare: Its own date, Fri 5 Mar, morning and afternoon, is free again. Offer "
      + "Wharenui and Wharekai, Fri 12 Mar, morning and afternoon. It's still held for them until they "
      + "answer.",
  ]
  tab.click("They said yes")
  expect cases_at(tab, "settled") == [unveiling] and people(tab).is_empty()
  go_to(tab, "Bookings")
  expect rows_of(tab, unveiling)[0].contains("Fri 12 Mar")
  go_to(tab, "Calls")
  expect people(tab).is_empty()
}

test "a no leaves a call that it's going ahead, unless they've heard that their date is free" {
  tab = free_the_unveilings_date()
  has_heard = each(false, true)
  if has_heard { tab.click("Called Hōne") }
  tab.click("They said no")
  go_to(tab, "Bookings")
  row = rows_of(tab, unveiling)[0]
  expect row.contains("Fri 5 Mar") and row.ends_with("Booked")
  go_to(tab, "Calls")
  going_ahead = "Unveiling for Nanny Pare: It's going ahead in Wharenui and Wharekai, Fri 5 Mar, "
    + "morning and afternoon."
  expect scripts(tab) == if has_heard { [] } else { [going_ahead] }
}

test "a family that loses its date again is warned again, just if it had heard the good news" {
  tab = free_the_unveilings_date()
  has_heard = each(false, true)
  if has_heard { tab.click("Called Hōne") }
  tab.click("Extend by a day")
  expect cases_at(tab, "held") == [unveiling]
  if each(false, true) { tab.click("They said no") }
  expect scripts(tab).map(it => it.contains(warning)) == if has_heard { [true] } else { [] }
}

test "an offer that's withdrawn once the date is free leaves one call, that it's going ahead" {
  tab = free_the_unveilings_date()
  if each(false, true) { tab.click("Called Hōne") }
  tab.click("Withdraw the offer")
  expect not is_queued(tab, unveiling)
  go_to(tab, "Calls")
  expect people(tab) == ["Hōne"]
  expect scripts(tab) == [
    "Unveiling for Nanny Pare: We can no longer offer Wharenui and Wharekai, Fri 12 Mar, morning and "
      + "afternoon. It's going ahead in Wharenui and Wharekai, Fri 5 Mar, morning and afternoon.",
  ]
}

test "a new contact hears that the date is free again, and is warned when it's lost again" {
  tab = free_the_unveilings_date()
  correct(tab, unveiling, [("Who to ring", "Marama")])
  offer = "Offer Wharenui and Wharekai, Fri 12 Mar, morning and afternoon."
  expect people(tab) == ["Marama"]
  expect scripts(tab) == [
    "Unveiling for Nanny Pare: Its own date, Fri 5 Mar, morning and afternoon, is free again. {offer} "
      + "It's still held for them until they answer.",
  ]
  make_every_call(tab)
  tab.click("Extend by a day")
  expect cases_at(tab, "held") == [unveiling] and people(tab) == ["Marama"]
  expect scripts(tab) == [
    "Unveiling for Nanny Pare: Wharenui and Wharekai are set aside for the tangihanga for Koro "
      + "Wiremu. {warning} {offer} It's held for them until they answer. Ask the guests not to set "
      + "out yet.",
  ]
}

test "a family whose date is free again hears that the tangihanga will be on the grounds" {
  tab = open_saved_example()
  hold(tab, tournament, "Thu 11 Mar")
  make_every_call(tab)
  toggle(tab, "Sport or kapa haka: May share the grounds")
  expect scripts(tab) == [
    "Kī-o-rahi tournament: Its own date, Thu 4 Mar, morning to evening, is free again. Its spaces are "
      + "free, but the tangihanga for Koro Wiremu will be on the grounds. Offer Playing field, Thu 11 "
      + "Mar, morning to evening. It's still held for them until they answer.",
  ]
  tab.click("They said no")
  expect scripts(tab) == [
    "Kī-o-rahi tournament: Ask whether they'd still like to come on Thu 4 Mar, morning to evening.",
  ]
}

test "a date that has passed isn't said to be free again" {
  tab = free_the_unveilings_date()
  wait(96h)
  expect people(tab) == ["Hōne"]
  wait(24h)
  expect cases_at(tab, "held") == [unveiling] and people(tab).is_empty()
}
