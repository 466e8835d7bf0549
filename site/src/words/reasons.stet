// Why a booking is in the queue, and why it can't have a spot, in words.
import ../rules/booking { Booking, BookingId, Needs }
import ../rules/cases { Case, Trouble }
import ../rules/diary { DateRefusal, Diary }
import ../rules/grounds { Grounds, Obstacle }
import ../rules/marae { Marae }
import ../rules/neighbours { Enquiry }
import ../rules/objection { Objection }
import ../rules/span { day_of }
import ../rules/spot { Spot }
import ../rules/tangihanga { TangihangaId }
import ../rules/tikanga { Kind }
import ./dates { day_text, relative_day_text }
import ./places { listed, spaces_text, venue_name }

pub const during_the_funeral = "It's now during the tangihanga itself."
const choose_from_case = "Choose a new date from its case in the queue."

pub fn case_title(case: Case) -> Text {
  case.whole_party().map(it => it.gathering.title).join(" + ")
}

// The line under a case's title in the queue.
pub fn case_summary(marae: Marae, case: Case, today: Int) -> Text {
  first = case.bookings[0]
  day = day_text(day_of(first.spot.span.first))
  match case.stage {
    :waiting => "Put off from {day}"
    :settled if first.standing == :cancelled => "Cancelled"
    :settled => "{day}, at {venue_name(marae, first.spot.venue)}"
    else => departure_text(case, today)
  }
}

fn departure_text(case: Case, today: Int) -> Text {
  from = if case.travel_from.is_empty() { "" } else { " from {case.travel_from}" }
  verb = if case.departure < today { "were to set out" } else { "set out" }
  "Guests {verb}{from} {relative_day_text(case.departure, today)}"
}

pub fn reply_text(marae: Marae, enquiry: Enquiry) -> Text {
  venue = venue_name(marae, enquiry.request.spot.venue)
  match enquiry.reply {
    :not_asked => "{venue} hasn't been asked."
    :asked => "{venue} has been asked, and hasn't answered."
    :confirmed => "{venue} has confirmed."
  }
}

pub fn contacts_text(bookings: [Booking]) -> Text {
  var names = List<Text>()
  for booking in bookings {
    if not names.has(booking.gathering.contact) { names.push(booking.gathering.contact) }
  }

  listed(names)
}

pub fn needs_text(needs: Needs) -> Text {
  guests = needs.guests.with_noun("guest", "guests")
  room = match needs.room {
    :seats => ""
    :beds => " sleeping"
    :open_air => " outdoors"
  }

  if needs.kitchen { "{guests}{room}, with a kitchen" } else { "{guests}{room}" }
}

pub fn tangihanga_text(grounds: Grounds, id: TangihangaId) -> Text {
  found = grounds.tangihanga.first_where(it => it.id == id) else return "the tangihanga"
  "the tangihanga for {found.name}"
}

pub fn trouble_text(grounds: Grounds, booking: Booking, trouble: Trouble) -> Text {
  match trouble {
    :must_move(obstacle) =>
      obstacle_text(grounds, booking.gathering.needs.kind, booking.spot, obstacle)
    :lost_date => "It lost its date."
    :could_share(id) =>
      "Its spaces are free, but {tangihanga_text(grounds, id)} will be on the grounds."
    :needs_date => "They still need a date."
  }
}

fn obstacle_text(grounds: Grounds, kind: Kind, spot: Spot, obstacle: Obstacle) -> Text {
  match obstacle {
    :set_aside(id) => {
      taken = spot.spaces.filter(
        space => grounds.tangihanga.any(it => it.id == id and it.spaces.has(space))
      )
      verb = if taken.size == 1 { "is" } else { "are" }
      "{spaces_text(grounds.marae, taken)} {verb} set aside for {tangihanga_text(grounds, id)}."
    }
    :may_not_share(id) => "Under our tikanga, {kind.plural} don't share the grounds with {tangihanga_text(grounds, id)}."
    :venue_closed => "{venue_name(grounds.marae, spot.venue)} can't take them there at that time."
  }
}

pub fn objection_text(diary: Diary, kind: Kind, spot: Spot, objection: Objection) -> Text {
  match objection {
    :obstacle(obstacle) => obstacle_text(diary.grounds, kind, spot, obstacle)
    :booked_by(id) => "{title_of(diary, id)} is booked in {overlap_text(diary, id, spot)} then."
    :held_for(id) =>
      "We're holding {overlap_text(diary, id, spot)} for {title_of(diary, id)}, until they answer."
    :no_such_spaces => "Choose at least one space."
    :too_small => "There isn't room there for all the guests."
    :no_kitchen => "They need a kitchen too."
    :other_length => "That isn't as long as the gathering is."
    :in_the_past => "That time has passed."
    :must_stay_home => "Under our tikanga, {kind.plural} stay on our own marae."
    :must_keep_date => "Under our tikanga, {kind.plural} keep their date."
    :too_far_off => {
      weeks = diary.grounds.marae.tikanga.furthest_move.with_noun("week", "weeks")
      "Under our tikanga, a gathering moves by {weeks} at most."
    }
    :already_held => "Something else is already being held for them."
    :no_such_booking => "That booking is no longer in the diary."
  }
}

pub fn date_refusal_text(refusal: DateRefusal) -> Text {
  match refusal {
    :is_waiting => "It's waiting for a date, so nothing was saved. {choose_from_case}"
    :is_cancelled => "It's cancelled, so nothing was saved. {choose_from_case}"
    :would_be_over => "That time has passed, so nothing was saved. Check the date."
  }
}

fn title_of(diary: Diary, id: BookingId) -> Text {
  diary.booking(id)?.gathering.title else "another gathering"
}

// The spaces in a spot that another booking has, or has held for it.
fn overlap_text(diary: Diary, id: BookingId, spot: Spot) -> Text {
  other = diary.booking(id) else return "that space"
  spaces_text(diary.grounds.marae, spot.spaces.filter(space => other.blocks(Spot {
    ..spot,
    spaces: [space],
  })))
}
