// What to say in a call.
import time { DayNumber }
import ../rules/booking { Booking }
import ../rules/calls { Call }
import ../rules/cases { trouble }
import ../rules/desk { Desk }
import ../rules/families { Update }
import ../rules/grounds { Grounds }
import ../rules/marae { Marae }
import ../rules/neighbours { Enquiry, Request }
import ../rules/span { day_of }
import ../rules/spot { Spot }
import ../rules/tries { Tries }
import ./dates { day_text, relative_day_text, span_text }
import ./places { listed, place_text, spaces_text, venue_name }
import ./reasons { during_the_funeral, trouble_text }

// There's a line for each thing to cover.
pub fn script(grounds: Grounds, call: Call, today: Int) -> List<Text> {
  marae = grounds.marae
  match call.message {
    :family(updates) =>
      updates.map(it => "{it.booking.gathering.title}: {update_text(grounds, it, today)}")
    :neighbour(_, wanted, released) => wanted.map(it => enquiry_text(marae, it))
      + released.map(it => "We no longer need {request_text(marae, it)}.")
  }
}

fn enquiry_text(marae: Marae, enquiry: Enquiry) -> Text {
  opening = match enquiry.reply {
    :not_asked => "Ask them to hold"
    :asked => "Ask for their answer about"
    :confirmed if enquiry.request.is_firm => "Confirm"
    :confirmed => "Ask them to go on holding"
  }

  "{opening} {request_text(marae, enquiry.request)}."
}

// What one of a call's answers is for. The weeks of a class share a name, so they get their dates.
pub fn answer_label(answered: [Enquiry], wanted: [Enquiry]) -> Text {
  listed(answered.map(enquiry => {
    request = enquiry.request
    has_namesake = wanted.any(it => it.party != enquiry.party and it.request.title == request.title)
    if not has_namesake { return request.title }
    "{request.title}, {day_text(day_of(request.spot.span.first))}"
  }))
}

fn request_text(marae: Marae, request: Request) -> Text {
  spaces = spaces_text(marae, request.spot.spaces)
  guests = request.guests.with_noun("guest", "guests")
  "{spaces} for {request.title} ({guests}), {span_text(request.spot.span)}"
}

fn update_text(grounds: Grounds, update: Update, today: Int) -> Text {
  marae = grounds.marae
  warning = warning_text(update, today)
  opening: List<Text?> = [
    withdrawal(marae, update),
    good_news(update, today),
    reason(grounds, update, today),
    warning,
  ]
  var sentences = opening.filter_map(it => it)
  for spot in update.confirmed {
    sentences.push("{venue_name(marae, spot.venue)} has confirmed{which(marae, update, spot)}.")
  }

  sentences.push(news_text(marae, update, today))
  to_come = update.unconfirmed.filter(it => not it.span.has_passed(today))
  for spot in to_come {
    sentences.push("{venue_name(marae, spot.venue)} hasn't confirmed{which(marae, update, spot)}.")
  }

  if warning is not none or not to_come.is_empty() {
    sentences.push("Ask the guests not to set out yet.")
  }

  sentences.join(" ")
}

// Once both of its dates have passed, there's nobody left to stop.
fn warning_text(update: Update, today: Int) -> Text? {
  is_too_late = update.news is :offer_passed(_) and update.booking.has_passed(today)
  if update.warning != :owed or is_too_late { return none }
  "It can't go ahead as booked for {span_text(update.booking.spot.span)}."
}

fn good_news(update: Update, today: Int) -> Text? {
  if not is_free_again(update, today) { return none }
  "Its own date, {span_text(update.booking.spot.span)}, is free again."
}

fn is_free_again(update: Update, today: Int) -> Bool {
  update.warning == :lifted and not update.booking.has_passed(today)
}

// A place is only spelled out if it isn't the one that the news is about.
fn which(marae: Marae, update: Update, spot: Spot) -> Text {
  if update.news.place() == spot { return "" }
  " {spaces_text(marae, spot.spaces)}, {span_text(spot.span)}"
}

fn withdrawal(marae: Marae, update: Update) -> Text? {
  heard = match update.heard {
    :offered(spot, _) | :offer_passed(spot) => spot
    else => return none
  }

  if update.booking.held == heard or update.news.place() == heard { return none }

  // They said yes to it, and are being asked again.
  if update.news == :could_share and update.is_overtaken and update.booking.spot == heard {
    return none
  }

  "We can no longer offer {where_and_when(marae, heard)}."
}

// A family that has been warned doesn't need the reason again, and nor does one that may have come.
fn reason(grounds: Grounds, update: Update, today: Int) -> Text? {
  was_warned = update.heard is :must_move | :offered(_, _) | :offer_passed(_)
  is_news = update.is_new_contact
    or not update.new_places.is_empty()
    or update.warning == :owed
    or is_free_again(update, today)
  if was_warned and not is_news { return none }
  if update.news is :offer_passed(_) or update.booking.went_ahead { return none }
  trouble_text(grounds, update.booking, try trouble(grounds, update.booking, today))
}

fn news_text(marae: Marae, update: Update, today: Int) -> Text {
  booked = span_text(update.booking.spot.span)
  match update.news {
    :going_ahead(spot) => going_ahead_text(marae, update.booking, spot, today)
    :awaiting_venue(spot) => "We're hoping for {where_and_when(marae, spot)}."
    :must_move => "It can't go ahead as booked for {booked}. Ask the guests not to set out until we've found another way."
    :could_share => could_share_text(update, today)
    :linked_in_doubt =>
      "A booking that it's linked to may have to move, so it may not stay on {booked}."
    :offered(spot, is_alongside) => offer_text(marae, update, spot, is_alongside, today)
    :offer_passed(spot) => passed_offer_text(marae, update, spot, today)
    :passed_unconfirmed(spot) => never_confirmed(marae, spot)
    :waiting => "It's put off from {booked}, until we can agree on a new date."
    :cancelled => "It's cancelled, and won't go ahead on {booked}."
  }
}

fn going_ahead_text(marae: Marae, booking: Booking, spot: Spot, today: Int) -> Text {
  if booking.went_ahead {
    return "We have it as having gone ahead on {span_text(booking.spot.span)}."
  }

  if booking.has_passed(today) { return passed_date_text(booking) }
  "It's going ahead in {where_and_when(marae, spot)}."
}

fn could_share_text(update: Update, today: Int) -> Text {
  if update.booking.has_passed(today) { return passed_date_text(update.booking) }
  question = "Ask whether they'd still like to come on {span_text(update.booking.spot.span)}."
  if update.is_overtaken { "{during_the_funeral} {question}" } else { question }
}

fn passed_date_text(booking: Booking) -> Text {
  "Its date, {span_text(booking.spot.span)}, has passed. Ask whether they need a new one."
}

// After the news that its own date is free again, a family is reminded that the offer stands. A
// place that a neighbour hasn't confirmed is never said to be held.
fn offer_text(marae: Marae, update: Update, spot: Spot, is_alongside: Bool, today: Int) -> Text {
  (place, is_reminder) = (where_and_when(marae, spot), is_free_again(update, today))
  if update.unconfirmed.has(spot) {
    return if is_reminder { "The offer of {place}, still stands." } else { "Offer {place}." }
  }

  offer = if update.is_overtaken {
    "Offer {place}. {during_the_funeral}"
  } else if is_alongside {
    "Offer {place}, alongside the tangihanga."
  } else {
    "Offer {place}."
  }

  if is_reminder {
    "{offer} It's still held for them until they answer."
  } else {
    "{offer} It's held for them until they answer."
  }
}

// The part that has passed may be this booking's own, or only that of one that it's linked to.
fn passed_offer_text(marae: Marae, update: Update, spot: Spot, today: Int) -> Text {
  (place, is_unconfirmed) = (where_and_when(marae, spot), update.unconfirmed.has(spot))
  if not update.booking.has_passed_offer(today) {
    opening = if is_unconfirmed { "We've offered" } else { "We're holding" }
    return "{opening} {place}. It's linked to a booking whose date has passed, so ask whether that went ahead."
  }

  if is_unconfirmed { return never_confirmed(marae, spot) }
  "We held {place}, but its date has passed. Ask whether it went ahead."
}

fn never_confirmed(marae: Marae, spot: Spot) -> Text {
  "The venue hasn't confirmed {where_and_when(marae, spot)}, and its date has passed. Ask whether it went ahead."
}

fn where_and_when(marae: Marae, spot: Spot) -> Text {
  "{place_text(marae, spot)}, {span_text(spot.span)}"
}

pub fn urgency_text(call: Call, today: Int) -> Text {
  verb = if call.departure < today { "were to set out" } else { "set out" }
  "Guests {verb} {relative_day_text(call.departure, today)}"
}

// It gives the date as well, since a printed or copied list may be read on another day.
pub fn tries_text(tries: Tries, today: Int) -> Text {
  count = "No answer: {tries.count.with_noun("try", "tries")}"
  day = DayNumber.of(tries.day) else return "{count}."
  date = if (day - today).abs() <= 1 { " ({day_text(day)})" } else { "" }
  "{count}, the last {relative_day_text(day, today)}{date}."
}

// The whole list as plain text, to send to whoever is helping with the calls.
pub fn call_sheet(desk: Desk, calls: [Call], today: Int) -> Text {
  grounds = desk.diary.grounds
  var sheet = "Calls to make for {grounds.marae.name}\n"
  for at, call in calls {
    sheet.add("\n{at + 1}. {"{call.who} {call.phone}".trim()}\n")
    if desk.tries_at(call) is some(tries) { sheet.add("{tries_text(tries, today)}\n") }
    for line in script(grounds, call, today) { sheet.add("- {line}\n") }
  }

  sheet
}
