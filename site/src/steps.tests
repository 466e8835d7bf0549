// Steps and questions that the page's tests share.
//
// A test's clock starts on Monday 1 March 2027. So the example's tangihanga runs from Tuesday to
// Friday, and its spaces are set aside from Monday afternoon to Friday night.
import test_tabs { BrowserTab, css, open_tab }

pub const linked = "Owners' overnight stay + Land trust hui"
pub const class = "Te reo class"
pub const unveiling = "Unveiling for Nanny Pare"
pub const health_hui = "Kaumātua health hui"
pub const tournament = "Kī-o-rahi tournament"
pub const birthday = "Aroha's 21st"
pub const second_button = "It was booked before word came, so put it in the queue"

// Until it's saved, the example's dates are counted from whatever day it is.
pub fn open_saved_example() -> BrowserTab {
  tab = open_tab("/")
  tab.click("Hide this notice")
  tab
}

pub fn open_case(tab: BrowserTab, title: Str) { tab.click(css(".case-button strong", text: title)) }

pub fn pick(tab: BrowserTab, headline: Str) { tab.click(css(".option strong", text: headline)) }

pub fn hold(tab: BrowserTab, title: Str, headline: Str) {
  open_case(tab, title)
  pick(tab, headline)
  tab.click(css(".options .primary"))
}

pub fn agree(tab: BrowserTab, title: Str, headline: Str) {
  open_case(tab, title)
  pick(tab, headline)
  tab.click("They've already agreed")
}

// Both the family and the neighbour say yes.
pub fn settle_at(tab: BrowserTab, title: Str, venue: Str) {
  agree(tab, title, venue)
  tab.click("The venue said yes")
}

// Corrects some of a booking's fields, and ends on the screen that's named.
pub fn correct(tab: BrowserTab, title: Str, entries: [(Str, Str)], then: Str = "Calls") {
  go_to(tab, "Bookings")
  tab.click(title)
  for (field, entry) in entries { tab.type(field, entry) }
  tab.click("Save")
  go_to(tab, then)
}

// Enters a tangihanga for Kuia Mere. It has the same spaces as the last, apart from any that are
// named, which are ticked or unticked.
pub fn enter_tangihanga(
  tab: BrowserTab,
  entries: [(Str, Str)],
  spaces: [Str] = [],
  button: Str = "Enter another tangihanga",
) {
  tab.click(button)
  tab.type("Tangihanga for", "Kuia Mere")
  set_aside(tab, entries, spaces)
}

pub fn change_tangihanga(tab: BrowserTab, entries: [(Str, Str)], spaces: [Str] = []) {
  tab.click("Change")
  set_aside(tab, entries, spaces)
}

fn set_aside(tab: BrowserTab, entries: [(Str, Str)], spaces: [Str]) {
  for (field, entry) in entries { tab.type(field, entry) }
  for space in spaces { tab.click(space) }
  tab.click("Set aside")
}

// Ticks or unticks a box under Tikanga, and goes back to the queue.
pub fn toggle(tab: BrowserTab, rule: Str) {
  go_to(tab, "Tikanga")
  tab.click(rule)
  go_to(tab, "Queue")
}

pub fn make_every_call(tab: BrowserTab) {
  go_to(tab, "Calls")
  for who in people(tab) { tab.click("Called {who}") }
  go_to(tab, "Queue")
}

// Who's to be rung, in the calls that are showing.
pub fn people(tab: BrowserTab) -> List<Text> { tab.texts(css(".who strong")) }

pub fn headlines(tab: BrowserTab) -> List<Text> { tab.texts(css(".option strong")) }

pub fn cases_at(tab: BrowserTab, stage: Str) -> List<Text> {
  tab.texts(css(".stage-{stage} .case-button strong"))
}

pub fn is_queued(tab: BrowserTab, title: Str) -> Bool {
  tab.texts(css(".case-button strong")).has(title)
}

// The rows that are showing under Bookings and have this title, each without it.
pub fn rows_of(tab: BrowserTab, title: Str) -> List<Text> {
  tab.texts(css("tbody tr")).filter_map(row => "{try row.strip_prefix("{title} ")}")
}

// What's to be said in each call that's showing.
pub fn scripts(tab: BrowserTab) -> List<Text> { tab.texts(css(".script p")) }

// The newest toast, without the button that dismisses it.
pub fn last_toast(tab: BrowserTab) -> Text {
  (tab.texts(css(".toast")).first() else "").replace(" ×", "")
}

pub fn go_to(tab: BrowserTab, screen: Str) { tab.click(css("[role=tab] .label", text: screen)) }

// Fills in the form for a hui of 20 on one day, and leaves it open.
pub fn fill_in_booking(tab: BrowserTab, title: Str, date: Str, space: Str) {
  go_to(tab, "Bookings")
  tab.click("Add a booking")
  tab.type("Gathering", title)
  tab.type("Guests", "20")
  tab.type("From", date)
  tab.type("Who to ring", "Pita")
  tab.click(space)
}

pub fn problem_on_saving(tab: BrowserTab) -> List<Text> {
  tab.click("Save")
  tab.texts(css("dialog [role=alert]"))
}

// Chooses a file with this text, and leaves it at the question or the refusal.
pub fn offer_backup(tab: BrowserTab, text: Str) {
  tab.add_file("backup.json", "application/json", text.bytes)
  tab.click("Backups")
  tab.type(css("input[type=file]"), "backup.json")
}

pub fn is_in_view(tab: BrowserTab, target: Str) -> Bool {
  (box, dialog) = (tab.bounding_box(target), tab.bounding_box(css("dialog")))
  dialog.y <= box.y and box.y + box.height <= min(dialog.y + dialog.height, 800.0)
}
