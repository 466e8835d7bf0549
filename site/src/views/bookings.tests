import test_tabs { css, open_tab, role, wait }
import ../steps {
  agree, birthday, cases_at, class, correct, fill_in_booking, go_to, health_hui, hold, is_in_view,
  is_queued, linked, open_case, open_saved_example, pick, problem_on_saving, scripts, second_button,
  tournament, unveiling,
}

with test_tabs

test "the table has every booking in order of time, with how it stands" {
  tab = open_tab("/")
  agree(tab, class, "Go ahead as booked")
  agree(tab, tournament, "Thu 18 Mar")
  hold(tab, unveiling, "Fri 12 Mar")
  go_to(tab, "Bookings")
  expect tab.texts(css("td .link")) == [
    class,
    health_hui,
    "Owners' overnight stay",
    "Land trust hui",
    unveiling,
    birthday,
    "Weaving wānanga",
    tournament,
  ]
  expect tab.texts(css("td .badge")) == [
    "Sharing", "Must move", "Must move", "Must move", "Awaiting an answer", "Booked", "Booked",
    "Moved",
  ]
}

test "a new booking can't have what's set aside, booked or held" {
  tab = open_tab("/")
  hold(tab, unveiling, "Fri 12 Mar")
  fill_in_booking(tab, "Committee", "2027-03-01", "Wharenui")
  expect problem_on_saving(tab) == ["Wharenui is set aside for the tangihanga for Koro Wiremu."]
  tab.type("From", "2027-03-11")
  expect problem_on_saving(tab) == ["Weaving wānanga is booked in Wharenui then."]
  tab.type("From", "2027-03-12")
  expect problem_on_saving(tab)
    == ["We're holding Wharenui for Unveiling for Nanny Pare, until they answer."]
  tab.type("From", "2027-03-13")
  tab.click("Save")
  expect tab.texts(css("td .link")).last() == "Committee"
}

test "a booking that was taken before word came goes straight to the queue" {
  tab = open_tab("/")
  fill_in_booking(tab, "Committee", "2027-03-02", "Wharenui")
  tab.type("The first guests set out", "2 days before")
  tab.click("Save")
  tab.click(second_button)
  go_to(tab, "Queue")
  expect cases_at(tab, "to_decide")[0] == "Committee"
}

test "the second button is only there after a refusal for the tangihanga, until the form changes" {
  tab = open_tab("/")
  fill_in_booking(tab, "Committee", "2027-03-02", "Wharenui")
  expect not tab.is_visible(second_button)
  for _ in 0..2 {
    expect problem_on_saving(tab).size == 1 and tab.is_visible(second_button)
  }

  tab.type("From", "2027-03-11")
  expect not tab.is_visible(second_button)
  expect problem_on_saving(tab) == ["Weaving wānanga is booked in Wharenui then."]
  expect not tab.is_visible(second_button)
}

test "correcting a booking into the tangihanga's spaces takes the second button too" {
  tab = open_tab("/")
  go_to(tab, "Bookings")
  tab.click(birthday)
  tab.type("From", "2027-03-02")
  expect problem_on_saving(tab) == ["Wharekai is set aside for the tangihanga for Koro Wiremu."]
  tab.click(second_button)
  go_to(tab, "Queue")
  expect cases_at(tab, "to_decide").has(birthday)
}

test "a form that's half filled says what's missing" {
  tab = open_tab("/")
  go_to(tab, "Bookings")
  tab.click("Add a booking")
  expect problem_on_saving(tab) == ["Give the gathering a name."]
  tab.type("Gathering", "Committee")
  expect problem_on_saving(tab) == ["Say about how many guests there'll be."]
  tab.type("Guests", "8")
  expect problem_on_saving(tab) == ["Say who to ring about it."]
  tab.type("Who to ring", "Pita")
  expect problem_on_saving(tab) == ["Choose at least one space."]
}

test "correcting a number keeps a hold, and adding guests withdraws it" {
  tab = open_tab("/")
  hold(tab, health_hui, "Committee room")
  for (field, entry, held) in [("Phone", "021 555 0000", 1), ("Guests", "20", 0)] {
    correct(tab, health_hui, [(field, entry)], then: "Queue")
    expect cases_at(tab, "held").size == held
  }
}

test "a booking that's linked to a case joins it" {
  tab = open_tab("/")
  go_to(tab, "Bookings")
  tab.click(birthday)
  tab.type("Linked with", "land")
  tab.click(role(:option, "Land trust hui, Thu 4 Mar"))
  tab.click("Save")
  go_to(tab, "Queue")
  expect cases_at(tab, "to_decide")[0] == "{linked} + {birthday}"
}

test "a link can be taken off in the form" {
  tab = open_tab("/")
  go_to(tab, "Bookings")
  tab.click("Land trust hui")
  tab.click("Remove: Owners' overnight stay, Wed 3 Mar")
  tab.click("Save")
  expect tab.count(css("td .linked")) == 0
}

test "two that have moved apart stay flagged when a third is linked with one of them" {
  tab = open_tab("/")
  tab.click("Include Land trust hui")
  pick(tab, "Wed 10 Mar")
  tab.click("They've already agreed")
  tab.click("Include Owners' overnight stay")
  pick(tab, "Thu 25 Mar")
  tab.click("They've already agreed")
  expect cases_at(tab, "apart") == [linked]

  go_to(tab, "Bookings")
  tab.click(birthday)
  tab.type("Linked with", "land")
  tab.click(role(:option, "Land trust hui, Thu 25 Mar"))
  tab.click("Save")
  go_to(tab, "Queue")
  all_three = "{birthday} + {linked}"
  expect cases_at(tab, "apart") == [all_three]

  // The birthday was linked with the hui, so it's only the stay that has to catch up.
  open_case(tab, all_three)
  for title in [birthday, "Land trust hui"] { tab.click("Include {title}") }
  pick(tab, "Wed 24 Mar")
  tab.click("They've already agreed")
  expect cases_at(tab, "settled") == [all_three]
}

test "changing the time of one linked booking flags them, until they're unlinked" {
  tab = open_tab("/")
  correct(tab, "Land trust hui", [("From", "2027-03-20")], then: "Queue")
  expect tab.texts(css(".case .badge")) == ["Must move", "Not together"]
  tab.click("Unlink them")
  expect tab.texts(css(".case h2")) == ["Owners' overnight stay"]
  expect tab.texts(css(".case .badge")) == ["Must move"]
}

test "a neighbour still hears that its spaces are free when the booking is deleted" {
  tab = open_tab("/")
  agree(tab, tournament, "Kōwhai School")
  tab.click("Called Dean Harris at Kōwhai School")
  go_to(tab, "Bookings")
  tab.click(tournament)
  tab.click("Delete")
  go_to(tab, "Calls")
  expect scripts(tab).count(it => it.starts_with("We no longer need Sports ground")) == 1
}

test "a booking that's moved by hand leaves its family to be rung" {
  tab = open_tab("/")
  correct(tab, health_hui, [("From", "2028-03-09"), ("From", "2027-03-09")])
  expect scripts(tab)[4]
    == "Kaumātua health hui: It's going ahead in Wharekai, Tue 9 Mar, morning and afternoon."
}

test "a booking that's over is only listed on request" {
  tab = open_tab("/")
  agree(tab, class, "Go ahead as booked")
  wait(48h)
  go_to(tab, "Bookings")
  expect tab.texts(css("td .link"))[0] == health_hui
  tab.click("Show past bookings")
  expect tab.texts(css("td .link"))[0] == class and tab.texts(css("td .badge"))[0] == "Past"
}

test "a family whose booking is moved later by hand is rung before it sets out for the old date" {
  tab = open_tab("/")
  correct(tab, unveiling, [("From", "2027-04-20")])
  expect tab.texts(css(".who"))[2] == "Hōne 027 555 0117 Guests set out tomorrow"
}

test "a correction that would make a queued booking over asks first whether it went ahead" {
  tab = open_tab("/")
  open_case(tab, unveiling)
  tab.click("Called Hōne")
  saved = tab.stored(:unsent, "desk")
  go_to(tab, "Bookings")
  tab.click(unveiling)
  tab.type("From", "2027-02-05")
  tab.click("Save")
  expect tab.is_visible(
    "Did Unveiling for Nanny Pare go ahead on Fri 5 Feb, morning and afternoon?"
  )
  tab.click("Cancel")
  expect tab.value("From") == "2027-02-05" and tab.stored(:unsent, "desk") == saved

  tab.click("Save")
  tab.click("It went ahead")
  expect tab.count(css("dialog")) == 0
  go_to(tab, "Queue")
  expect not is_queued(tab, unveiling)
  go_to(tab, "Calls")
  expect not scripts(tab).any(it => it.contains(unveiling))
}

test "one that isn't in the queue, or that would still be, is corrected to the past unasked" {
  tab = open_tab("/")
  agree(tab, tournament, "Kōwhai School")
  go_to(tab, "Bookings")
  tab.click(each(birthday, tournament))
  tab.type("From", "2027-02-05")
  tab.click("Save")
  expect tab.count(css("dialog")) == 0
}

test "Save is in view at 1280 by 800, and so is the reason for a refusal" {
  tab = open_tab("/")
  tab.resize(1280, 800)
  hold(tab, linked, "Wed 17 Mar")
  go_to(tab, "Bookings")
  tab.click("Add a booking")
  expect is_in_view(tab, "Save")
  tab.click("Close")
  tab.click("Land trust hui")
  expect is_in_view(tab, "Save")
  tab.type("From", "2027-03-02")
  tab.click("Save")
  expect is_in_view(tab, "Save") and is_in_view(tab, second_button)
  tab.resize(360, 740)
  expect is_in_view(tab, "Save") and not tab.overflows_horizontally(css("dialog"))
}

test "a booking that's waiting or cancelled can't be corrected to another day, but can otherwise" {
  tab = open_saved_example()
  open_case(tab, unveiling)
  (decision, standing, news) = each(
    ("Wait for a date", "waiting for a date", "It's put off from Fri 5 Mar, morning and"),
    (
      "Cancel the gathering",
      "cancelled",
      "It's cancelled, and won't go ahead on Fri 5 Mar, morning and",
    ),
  )
  tab.click(decision)
  saved = tab.stored(:unsent, "desk")
  go_to(tab, "Bookings")
  tab.click(unveiling)
  for date in ["2027-03-20", "2027-03-03", "2027-02-05"] {
    tab.type("From", date)
    expect problem_on_saving(tab)
      == ["It's {standing}, so nothing was saved. Choose a new date from its case in the queue."]
    expect tab.value("From") == date and not tab.is_visible(second_button)
  }

  expect tab.stored(:unsent, "desk") == saved
  tab.click("Close")
  correct(tab, unveiling, [("Guests", "80")], then: "Bookings")
  tab.click(unveiling)
  expect tab.value("Guests") == "80"
  tab.click("Close")
  go_to(tab, "Calls")
  expect scripts(tab).any(it => it.starts_with("{unveiling}: {news}"))
}

test "a waiting booking gets its new date from its case" {
  tab = open_saved_example()
  open_case(tab, unveiling)
  tab.click("Wait for a date")
  tab.click("Something else…")
  tab.type("Beginning", "2027-03-20")
  for space in ["Wharenui", "Wharekai"] { tab.click(space) }
  tab.click("Hold this for Hōne")
  tab.click("They said yes")
  expect cases_at(tab, "settled") == [unveiling]
  expect tab.texts(css(".case .spot"))
    == ["Sat 20 Mar, morning and afternoon · Wharenui and Wharekai"]
}
