import test_tabs { BrowserTab, css, open_tab, wait }
import ./steps {
  agree, birthday, cases_at, change_tangihanga, class, enter_tangihanga, go_to, headlines,
  health_hui, hold, is_queued, linked, open_case, open_saved_example, people, pick, rows_of,
  scripts, settle_at, tournament, unveiling,
}

with test_tabs

test "each case is offered what the tikanga allows and what has room, or is told why not" {
  tab = open_tab("/")
  expect headlines(tab) == ["Te Pae Marae", "Wed 17 Mar", "Wed 24 Mar", "Wed 31 Mar", "Wed 7 Apr"]
  expect tab.texts(css(".avenue-neighbour small"))
    == ["Wed: Wharenui and Wharekai", "Thu: Wharenui"]

  open_case(tab, unveiling)
  expect headlines(tab) == ["Fri 12 Mar", "Fri 19 Mar", "Fri 26 Mar", "Fri 2 Apr"]
  expect tab.texts(css(".nothing")) == [
    "Under our tikanga, unveilings don't share the grounds with a tangihanga.",
    "Under our tikanga, unveilings stay on our own marae.",
  ]

  open_case(tab, health_hui)
  expect tab.texts(css(".position"))
    == ["Wharekai is set aside for the tangihanga for Koro Wiremu."]
  expect tab.texts(css(".avenue-same_date .option")) == [
    "Committee room Room for 14 Alongside the tangihanga",
    "Classroom Room for 30 Alongside the tangihanga",
  ]
}

test "an alternative is held, survives a reload, and is booked when they say yes" {
  tab = open_tab("/")
  expect tab.is_disabled("Hold it for Mereana")
  hold(tab, tournament, "Kōwhai School")
  tab.reload()
  expect cases_at(tab, "held") == [tournament]
  open_case(tab, tournament)
  place = "Thu 4 Mar, morning to evening · Sports ground at Kōwhai School"
  expect tab.texts(css(".hold > ul li")) == [place]

  tab.click("The venue said yes")
  tab.click("They said yes")
  expect cases_at(tab, "settled") == [tournament]
  expect tab.texts(css(".case .spot")) == [place]
  tab.click("Next to decide")
  expect tab.texts(css(".case h2")) == [linked]
}

test "an offer can be withdrawn, and one that's turned down isn't suggested again" {
  tab = open_tab("/")
  tab.click("Include Owners' overnight stay")
  pick(tab, "Kōwhai School")
  tab.click("Hold it for Mereana")
  expect tab.is_visible("Once they've answered, there's still Owners' overnight stay to decide.")
  tab.click("Withdraw the offer")

  hold(tab, linked, "Wed 17 Mar")
  tab.click("They said no")
  expect headlines(tab) == ["Te Pae Marae", "Wed 24 Mar", "Wed 31 Mar", "Wed 7 Apr", "Wed 14 Apr"]
}

test "a class can share the grounds as it is" {
  tab = open_tab("/")
  agree(tab, class, "Go ahead as booked")
  expect tab.texts(css(".position")) == ["Agreed, sharing the grounds with the tangihanga."]
  expect cases_at(tab, "settled") == [class]
}

test "linked bookings that are moved one at a time are flagged until they're together" {
  tab = open_tab("/")
  tab.click("Include Owners' overnight stay")
  agree_here = "They've already agreed"
  pick(tab, "Te Pae Marae")
  tab.click(agree_here)
  tab.click("The venue said yes")
  expect tab.texts(css(".case .badge")) == ["Must move", "Not together"]

  tab.click("Include Land trust hui")
  pick(tab, "Wed 10 Mar")
  tab.click(agree_here)
  expect cases_at(tab, "apart") == [linked]

  pick(tab, "Wed 3 Mar at Te Pae Marae")
  tab.click(agree_here)
  expect cases_at(tab, "venue") == [linked]
  tab.click("The venue said yes")
  expect cases_at(tab, "settled") == [linked]
  expect tab.texts(css(".case .badge")) == ["Linked"]
}

test "a gathering can wait or be cancelled, and each decision can be undone" {
  tab = open_tab("/")
  open_case(tab, unveiling)
  tab.click("Wait for a date")
  expect cases_at(tab, "waiting") == [unveiling]
  tab.click("Cancel the gathering")
  expect cases_at(tab, "settled") == [unveiling]
  tab.click("Undo")
  tab.click("Undo")
  expect cases_at(tab, "to_decide").size == 5 and tab.is_disabled("Undo")
  tab.click("Redo")
  expect cases_at(tab, "waiting") == [unveiling]
}

test "the queue says what became of each case" {
  tab = open_tab("/")
  settle_at(tab, linked, "Te Pae Marae")
  agree(tab, health_hui, "Wed 10 Mar")
  open_case(tab, unveiling)
  tab.click("Wait for a date")
  open_case(tab, class)
  tab.click("Cancel the gathering")
  expect tab.texts(css(".case-button small")) == [
    "Guests set out on Thu 4 Mar",
    "Put off from Fri 5 Mar",
    "Wed 3 Mar, at Te Pae Marae",
    "Cancelled",
    "Wed 10 Mar, at Te Awaiti Marae",
  ]
  expect tab.texts(css(".count")) == ["1", "1", "3"]
}

test "a cancelled booking isn't brought back when the one that it's linked to moves" {
  tab = open_tab("/")
  tab.click("Include Land trust hui")
  tab.click("Cancel the gathering")
  expect not tab.is_checked("Include Owners' overnight stay")
  settle_at(tab, linked, "Te Pae Marae")
  expect tab.texts(css(".position")) == ["Cancelled. Its spaces have been freed.", "Agreed."]
  expect cases_at(tab, "apart") == [linked]
}

test "one family's offer stays held whatever is decided for another" {
  tab = open_tab("/")
  hold(tab, unveiling, "Fri 12 Mar")
  hold(tab, tournament, "Kōwhai School")
  tab.click(
    each("They said yes", "They said no", "Withdraw the offer", "The venue can't take them")
  )
  open_case(tab, linked)
  tab.click("Cancel the gathering")
  expect cases_at(tab, "held") == [unveiling]
  open_case(tab, unveiling)
  expect tab.texts(css(".hold > ul li"))
    == ["Fri 12 Mar, morning and afternoon · Wharenui and Wharekai"]
}

test "a cancelled booking's guests don't keep its case at the top of the queue" {
  tab = open_tab("/")
  tab.click("Include Land trust hui")
  tab.click("Cancel the gathering")
  expect cases_at(tab, "to_decide") == [class, unveiling, health_hui, linked, tournament]
  expect tab.texts(css(".case-button small"))[3] == "Guests set out on Thu 4 Mar"
}

test "a linked booking whose date passes before the answer is flagged if it's left behind" {
  tab = open_tab("/")
  change_tangihanga(tab, [
    ("From", "2027-03-04"), ("From, time of day", "morning"), ("Preparation before", "None"),
  ])
  hold(tab, linked, "Wed 17 Mar")
  wait(72h)
  tab.click("They said no")
  pick(tab, "Thu 25 Mar")
  tab.click("They've already agreed")
  expect cases_at(tab, "apart") == [linked]

  expect tab.texts(css(".position"))
    == ["Its date has passed. If it didn't go ahead, it can still move.", "Agreed."]

  // The stay never went ahead, so it catches up.
  tab.click("Include Owners' overnight stay")
  pick(tab, "Wed 24 Mar")
  tab.click("They've already agreed")
  expect cases_at(tab, "settled") == [linked]
}

// From Sunday, with a day to prepare, so that it takes the birthday's space on Saturday.
const after_the_birthday = [("From", "2027-03-07"), ("Until", "2027-03-09")]

fn is_to_be_rung(tab: BrowserTab, who: Str) -> Bool {
  go_to(tab, "Calls")
  is_listed = people(tab).has(who)
  go_to(tab, "Queue")
  is_listed
}

test "yesterday's gathering can be said to have gone ahead, and then stays over" {
  tab = open_saved_example()
  wait(144h)
  enter_tangihanga(tab, after_the_birthday, button: "Enter a tangihanga")
  expect cases_at(tab, "to_decide").has(birthday) and is_to_be_rung(tab, "Lena")
  open_case(tab, birthday)
  tab.click("It went ahead")
  expect not is_queued(tab, birthday) and not is_to_be_rung(tab, "Lena")
  tab.click("Undo")
  expect cases_at(tab, "to_decide").has(birthday)
  tab.click("Redo")
  tab.reload()
  tab.click("Extend by a day")
  expect not is_queued(tab, birthday) and not is_to_be_rung(tab, "Lena")
}

test "a gathering that ends today can't be said to have gone ahead" {
  tab = open_saved_example()
  wait(120h)
  enter_tangihanga(tab, after_the_birthday, button: "Enter a tangihanga")
  open_case(tab, birthday)
  expect cases_at(tab, "to_decide").has(birthday) and not tab.is_visible("It went ahead")
}

test "on any day, just the cases with an undecided booking that has passed can have gone ahead" {
  tab = open_saved_example()
  open_case(tab, health_hui)
  tab.click("Wait for a date")
  days = each(0..=5)
  wait(24h * days)
  expect cases_at(tab, "waiting") == [health_hui]
  for (title, last_day) in [(linked, 2), (unveiling, 4), (tournament, 3), (health_hui, 99)] {
    open_case(tab, title)
    expect tab.is_visible("It went ahead") == (last_day < days)
  }
}

test "of linked bookings, only those that are ticked and have passed are said to have gone ahead" {
  tab = open_saved_example()
  wait(72h)
  open_case(tab, linked)
  tab.click("Include Owners' overnight stay")
  expect not tab.is_visible("It went ahead")
  tab.click("Include Owners' overnight stay")
  tab.click("It went ahead")
  expect tab.texts(css(".position")) == [
    "Recorded as having gone ahead.",
    "Wharenui is set aside for the tangihanga for Koro Wiremu.",
  ]
  expect not tab.is_visible("It went ahead") and cases_at(tab, "to_decide").has(linked)
  tab.click("Earlier week")
  expect tab.count(css(".bar.look-booked", text: "Owners' overnight stay")) == 1

  agree(tab, linked, "Thu 18 Mar")
  expect cases_at(tab, "apart") == [linked]
}

test "a gathering that went ahead is only rung about an offer that it still expects" {
  tab = open_saved_example()
  hold(tab, tournament, "Thu 18 Mar")
  tab.click("Called Tama")
  wait(96h)
  tab.click("Withdraw the offer")
  tab.click("It went ahead")
  go_to(tab, "Calls")
  expect scripts(tab).has(
    "Kī-o-rahi tournament: We can no longer offer Playing field, Thu 18 Mar, morning to evening. "
      + "We have it as having gone ahead on Thu 4 Mar, morning to evening."
  )
}

// Hōne has been offered Friday 12 March, and it's now the Saturday after.
fn let_offer_pass() -> BrowserTab {
  tab = open_saved_example()
  hold(tab, unveiling, "Fri 12 Mar")
  if each(false, true) { tab.click("Called Hōne") }
  wait(24h * 11)
  expect tab.is_visible("They said yes")
  wait(24h)
  tab
}

test "once an offer's date has passed, the case and the call ask whether it went ahead" {
  tab = let_offer_pass()
  expect cases_at(tab, "held") == [unveiling]
  expect tab.texts(css(".hold button")) == ["It went ahead", "They still need a date"]
  expect tab.has_text(css(".hold"), "Its date has passed. Did it go ahead?")
  expect scripts(tab) == [
    "Unveiling for Nanny Pare: We held Wharenui and Wharekai, Fri 12 Mar, morning and afternoon, "
      + "but its date has passed. Ask whether it went ahead.",
  ]
}

test "a family that still needs a date is to be decided again" {
  tab = let_offer_pass()
  tab.click("They still need a date")
  expect cases_at(tab, "to_decide").has(unveiling) and headlines(tab)[0] == "Fri 19 Mar"
}

test "an offer that went ahead is booked as it was offered, and is over" {
  tab = let_offer_pass()
  tab.click("It went ahead")
  expect not is_queued(tab, unveiling) and not is_to_be_rung(tab, "Hōne")
  go_to(tab, "Bookings")
  tab.click("Show past bookings")
  row = rows_of(tab, unveiling)[0]
  expect row.contains("Fri 12 Mar, morning and afternoon") and row.ends_with("Past")
}

test "once any of a linked offer has passed, none of it is offered, and going ahead books it all" {
  tab = open_saved_example()
  hold(tab, linked, "Wed 17 Mar")
  wait(24h * 17)
  expect tab.has_text(css(".caution"), "Did it go ahead? If so, Land trust hui will be booked too.")
  expect scripts(tab)[1]
    == "Land trust hui: We're holding Wharenui, Thu 18 Mar, morning and afternoon. It's linked to a "
      + "booking whose date has passed, so ask whether that went ahead."
  tab.click("It went ahead")
  expect cases_at(tab, "settled") == [linked] and scripts(tab).is_empty()
  expect tab.texts(css(".position")) == ["Recorded as having gone ahead.", "Agreed."]
}

test "a family that still needs a date is to be decided even if nothing was in its way" {
  tab = open_saved_example()
  agree(tab, class, "Go ahead as booked")
  tab.click("Change this arrangement")
  hold(tab, class, "Tue 9 Mar")
  wait(24h * 9)
  tab.click("They still need a date")
  expect cases_at(tab, "to_decide").has(class)
  expect tab.texts(css(".case .badge")) == ["Reopened", "Needs a date"]
  agree(tab, class, "Tue 16 Mar")
  expect cases_at(tab, "settled") == [class]
}

test "one that was put off or cancelled, and still needs a date, waits for one" {
  tab = open_saved_example()
  open_case(tab, unveiling)
  is_cancelled = each(false, true)
  tab.click(if is_cancelled { "Cancel the gathering" } else { "Wait for a date" })
  if is_cancelled { tab.click("Change this arrangement") }
  hold(tab, unveiling, "Fri 12 Mar")
  wait(24h * 12)
  tab.click("They still need a date")
  expect cases_at(tab, "waiting") == [unveiling]
}

test "a class that says no after its own date stays to be decided, until it's said to have gone ahead" {
  tab = open_saved_example()
  hold(tab, class, "Tue 9 Mar")
  wait(48h)
  tab.click("They said no")
  expect cases_at(tab, "to_decide").has(class)
  wait(24h * 7)
  expect cases_at(tab, "to_decide").has(class)
  tab.click("It went ahead")
  expect not is_queued(tab, class)
}
