import test_tabs { css, open_tab, role }
import ../steps {
  agree, cases_at, go_to, headlines, last_toast, linked, open_case, scripts, settle_at, tournament,
}

with test_tabs

test "a new neighbour is suggested once it has a space that suits" {
  tab = open_tab("/")
  go_to(tab, "Places")
  tab.click("Add a neighbouring venue")
  tab.click("Save")
  expect tab.is_visible("Give the venue a name.")
  tab.type("Name", "Rugby club")
  tab.click("Save")
  tab.click("Add a space at Rugby club")
  tab.type("Name", "Top field")
  tab.type("Room outdoors", "80")
  tab.click("Save")
  expect tab.texts(css(".list small")).last() == "80 outdoors"

  go_to(tab, "Queue")
  open_case(tab, tournament)
  expect headlines(tab)[..3] == ["Kōwhai School", "Rugby club", "Thu 11 Mar"]
}

test "a neighbour that closes reopens what had moved there" {
  tab = open_tab("/")
  settle_at(tab, linked, "Te Pae Marae")
  go_to(tab, "Places")
  tab.click("Change Te Pae Marae")
  tab.click("Add a time when it's not available")
  tab.type("From", "2027-03-04")
  tab.click("Save")
  expect tab.texts(css(".closed"))
    == ["Not available: Wharenui and Wharekai, Thu 4 Mar, all day and night"]
  expect last_toast(tab) == "1 case reopened."

  tab.click("Change Te Pae Marae")
  tab.click("It's available then after all")
  tab.click("Save")
  go_to(tab, "Queue")
  open_case(tab, linked)
  expect tab.texts(css(".reply"))
    == ["Te Pae Marae has confirmed.", "Te Pae Marae hasn't been asked."]
  tab.click("The venue said yes")
  expect cases_at(tab, "settled") == [linked]
}

test "a place can only be removed when nothing needs it" {
  tab = open_tab("/")
  agree(tab, tournament, "Kōwhai School")
  go_to(tab, "Places")
  for place in ["Marae ātea at Te Awaiti Marae", "Classroom at Te Awaiti Marae", "Kōwhai School"] {
    tab.click("Change {place}")
    tab.click("Remove")
    expect tab.has_text(role(:alert), "still needs this")
    tab.click("Close")
  }

  for place in ["Committee room at Te Awaiti Marae", "Te Pae Marae"] {
    tab.click("Change {place}")
    tab.click("Remove")
  }

  expect tab.count(css(".list li")) == 7
}

test "the marae can be renamed, but not to nothing" {
  tab = open_tab("/")
  go_to(tab, "Places")
  for name in ["Te Kōpua Marae", " "] {
    tab.type("Our marae", name)
    tab.press("enter")
    expect tab.texts(css(".title p")) == ["Te Kōpua Marae"]
  }
}

test "a neighbour that turns down one space leaves alone a gathering in another" {
  tab = open_tab("/")
  tab.click("Include Owners' overnight stay")
  tab.click(css(".option strong", text: "Kōwhai School"))
  tab.click("They've already agreed")
  tab.click("The venue said yes")
  settle_at(tab, tournament, "Kōwhai School")
  tab.click("The venue can't take them")
  expect tab.texts(css(".position")) == ["Kōwhai School can't take them there at that time."]
  open_case(tab, linked)
  expect tab.texts(css(".position"))[1] == "Agreed."
}

test "a neighbour that turns down one of a gathering's spaces still hears that the other is free" {
  tab = open_tab("/")
  agree(tab, linked, "Te Pae Marae")
  tab.click("Called Aunty Kui at Te Pae Marae")
  go_to(tab, "Places")
  tab.click("Change Te Pae Marae")
  tab.click("Add a time when it's not available")
  tab.type("From", "2027-03-03")
  tab.click("Wharenui")
  tab.click("Save")
  go_to(tab, "Queue")
  agree(tab, linked, "Wed 17 Mar")
  expect scripts(tab) == [
    "We no longer need Wharenui and Wharekai for Owners' overnight stay (32 guests), Wed 3 Mar, evening and overnight.",
    "We no longer need Wharenui for Land trust hui (55 guests), Thu 4 Mar, morning and afternoon.",
  ]
}
