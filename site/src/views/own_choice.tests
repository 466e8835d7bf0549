import test_tabs { css, open_tab, role }
import ../steps { cases_at, class, health_hui, hold, open_case, pick, unveiling }

with test_tabs

test "the tangihanga's spaces can't be chosen by hand, even for its preparation" {
  tab = open_tab("/")
  open_case(tab, class)
  tab.click("Something else…")
  tab.type("Beginning", "2027-03-01")
  expect tab.is_disabled("Wharenui") and tab.is_enabled("Classroom")
  expect tab.texts(css(".reasons")) == [
    "18 guests. Marae ātea, Wharenui and Wharekai are set aside for the tangihanga for Koro Wiremu.",
  ]

  // A space that was ticked for a time when it was free isn't let through afterward.
  tab.type("Beginning, time of day", "morning")
  tab.click("Wharenui")
  tab.type("Beginning, time of day", "afternoon")
  tab.click("Hold this for Whaea Rina")
  expect tab.texts(role(:alert)) == ["Wharenui is set aside for the tangihanga for Koro Wiremu."]
  expect cases_at(tab, "held") == []
}

test "what's held for one family is kept from another, until the first says no" {
  tab = open_tab("/")
  hold(tab, unveiling, "Fri 12 Mar")
  open_case(tab, health_hui)
  tab.click("Something else…")
  tab.type("Beginning", "2027-03-12")
  expect tab.is_disabled("Wharekai")
  expect tab.texts(css(".reasons")) == [
    "12 guests. We're holding Wharenui and Wharekai for Unveiling for Nanny Pare, until they answer.",
  ]

  tab.click("Close")
  open_case(tab, unveiling)
  tab.click("They said no")
  open_case(tab, health_hui)
  tab.click("Something else…")
  tab.type("Beginning", "2027-03-12")
  tab.click("Wharekai")
  tab.click("Hold this for Ana")
  expect tab.texts(css(".hold li")) == ["Fri 12 Mar, morning and afternoon · Wharekai"]
}

test "an alternative of one's own still has to suit, and keep to the tikanga" {
  tab = open_tab("/")
  open_case(tab, unveiling)
  tab.click("Something else…")
  tab.type("Beginning", "2027-03-13")
  for (space, problem) in [
    ("Classroom", "There isn't room there for all the guests."),
    ("Wharenui", "They need a kitchen too."),
  ] {
    tab.click(space)
    tab.click("Hold this for Hōne")
    expect tab.texts(role(:alert)) == [problem]
  }

  tab.type("Venue", "Kōwhai School")
  tab.click("Hold this for Hōne")
  expect tab.texts(role(:alert)) == ["Choose at least one space."]
  tab.click("Hall")
  tab.click("Hold this for Hōne")
  expect tab.texts(role(:alert)) == ["Under our tikanga, unveilings stay on our own marae."]
  tab.type("Beginning", "")
  tab.click("Hold this for Hōne")
  expect tab.texts(role(:alert)) == ["Fill in each date."]
}

test "linked bookings keep their distance from each other" {
  tab = open_tab("/")
  tab.click("Something else…")
  tab.type("Beginning", "2027-03-19")
  expect tab.texts(css("legend")) == [
    "Owners' overnight stay: Fri 19 Mar, evening and overnight",
    "Land trust hui: Sat 20 Mar, morning and afternoon",
  ]
}

test "an alternative of one's own brings linked bookings that have parted back together" {
  tab = open_tab("/")
  tab.click("Include Land trust hui")
  pick(tab, "Wed 10 Mar")
  tab.click("They've already agreed")
  tab.click("Something else…")
  tab.type("Beginning", "2027-03-17")
  expect tab.texts(css("dialog legend")) == [
    "Owners' overnight stay: Wed 17 Mar, evening and overnight",
    "Land trust hui: Thu 18 Mar, morning and afternoon",
  ]
}
