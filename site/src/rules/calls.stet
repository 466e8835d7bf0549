// The calls to make. A call is owed wherever what someone last heard differs from what's now true,
// so one that's overtaken by events changes or goes by itself. What's owed to whom is worked out in
// families.stet and neighbours.stet, and this file makes it into one list.
import json { Json }
import ./booking { Booking, BookingId, sets_out, sets_out_no_sooner }
import ./diary { Diary }
import ./families { Families, Update }
import ./marae { Neighbour }
import ./neighbours { Enquiry, Neighbours, Request, has_all_unwanted, is_to_be_asked, is_unwanted }
import ./span { day_of }
import ./spot { VenueId }

pub type Message =
  | family(List<Update>)
  | neighbour(venue: VenueId, wanted: List<Enquiry>, released: List<Request>)

// `departure` is the day when the first of the guests that it concerns set out.
pub data Call { key key: Text, who: Text, phone: Text, departure: Int, message: Message }

// Who has been told what.
pub data Told { families: Families = Families(), neighbours: Neighbours = Neighbours {} }

pub Told is Json

// The most pressing come first. On a tie that's a neighbour, whose answer a family will want.
pub fn calls_to_make(diary: Diary, told: Told, today: Int) -> List<Call> {
  claim every at in 1..result.size { result[at - 1].departure <= result[at].departure }
  claim every update in told.families.updates(diary, today) {
    any call in result { passes_on(call, update) }
  }

  claim every call in result { says_only(call, told.families.updates(diary, today)) }
  claim every call in result { is_in_time(call) }
  claim gives_back_all_unwanted(diary, told.neighbours, today, result)
  claim every call in result { gives_back_only_unwanted(diary, call) }
  claim asks_all_unanswered(diary, told.neighbours, today, result)

  var found =
    neighbour_calls(diary, told.neighbours, today) + family_calls(diary, told.families, today)
  found.sort_by(call => call.departure)
  found
}

// Whether a call is to this booking's own contact, and has this in what's to be said.
pub spec fn passes_on(call: Call, update: Update) -> Bool {
  call.who == update.booking.gathering.contact
    and call.phone == update.booking.gathering.phone
    and call.message is :family(said)
    and said.has(update)
}

spec fn says_only(call: Call, owed: [Update]) -> Bool {
  if call.message is :family(said) {
    every it in said { owed.has(it) }
  }
}

// Each neighbour is asked for whatever it has yet to answer, unless it was asked today.
spec fn asks_all_unanswered(
  diary: Diary,
  neighbours: Neighbours,
  today: Int,
  calls: [Call],
) -> Bool {
  every neighbour in diary.grounds.marae.neighbours {
    every it in neighbours.enquiries(diary.bookings) {
      if is_to_be_asked(diary.grounds.marae, neighbours, neighbour, it, today) {
        any call in calls { asks(call, neighbour, it) }
      }
    }
  }
}

spec fn asks(call: Call, neighbour: Neighbour, enquiry: Enquiry) -> Bool {
  call.phone == neighbour.phone and call.message is :neighbour(_, wanted, _) and wanted.has(enquiry)
}

// Nobody sets out before a call is due, for any place that it's about or that they were told of.
spec fn is_in_time(call: Call) -> Bool {
  match call.message {
    :family(said) => every it in said { is_in_time_for(it, call.departure) }
    :neighbour(_, wanted, released) => (every it in wanted {
      call.departure <= day_of(it.request.spot.span.first)
    }) and every it in released { call.departure <= day_of(it.spot.span.first) }
  }
}

spec fn is_in_time_for(update: Update, day: Int) -> Bool {
  sets_out_no_sooner(update.booking, day)
    and (every spot in update.new_places { day <= sets_out(update.booking, spot) })
    and match update.heard {
      :going_ahead(spot) | :awaiting_venue(spot) | :offered(spot, _) | :offer_passed(spot) =>
        day <= sets_out(update.booking, spot)
      else => true
    }
}

// Each neighbour hears of whatever it's keeping for a booking that no longer has it.
spec fn gives_back_all_unwanted(
  diary: Diary,
  neighbours: Neighbours,
  today: Int,
  calls: [Call],
) -> Bool {
  every neighbour in diary.grounds.marae.neighbours {
    has_all_unwanted(diary, neighbours, neighbour, today, [])
      or any call in calls { gives_back_all(diary, neighbours, neighbour, today, call) }
  }
}

spec fn gives_back_all(
  diary: Diary,
  neighbours: Neighbours,
  neighbour: Neighbour,
  today: Int,
  call: Call,
) -> Bool {
  call.phone == neighbour.phone
    and call.message is :neighbour(_, _, released)
    and has_all_unwanted(diary, neighbours, neighbour, today, released)
}

spec fn gives_back_only_unwanted(diary: Diary, call: Call) -> Bool {
  if call.message is :neighbour(_, _, released) {
    every it in released { is_unwanted(diary, it) }
  }
}

// One call covers all of a party's bookings that have the same contact.
fn family_calls(diary: Diary, families: Families, today: Int) -> List<Call> {
  claim every update in families.updates(diary, today) {
    any call in result { passes_on(call, update) }
  }

  claim every call in result { says_only(call, families.updates(diary, today)) }
  claim every call in result { is_in_time(call) and call.message is :family(_) }

  in_order = families.updates(diary, today).sorted_by(it => it.booking.spot.span.first)
  var by_contact = Map<(Int, Text, Text), List<Update>>()
  for done, update in in_order {
    invariant every it in in_order[..done] {
      by_contact.get(contact_for(it.booking)) is some(owed) and owed.has(it)
    }

    invariant every _, owed in by_contact {
      every it in owed { in_order.has(it) }
    }

    by_contact.get_or_insert(contact_for(update.booking), []).push(update)
  }

  by_contact.map((contact, owed) => Call {
    key: "family {Int(owed[0].booking.id)}",
    who: contact.1,
    phone: contact.2,
    departure: owed.map(it => first_departure(it)).min() else today,
    message: :family(owed),
  })
}

fn contact_for(booking: Booking) -> (Int, Text, Text) {
  (Int(booking.party), booking.gathering.contact, booking.gathering.phone)
}

// Until it's rung, a family may set out for the place that it last heard of, or for a newer one.
fn first_departure(update: Update) -> Int {
  claim is_in_time_for(update, result)

  booking = update.booking
  var soonest = booking.departure()
  if update.heard.place() is some(spot) { soonest = min(soonest, booking.departure_for(spot)) }
  for spot in update.new_places { soonest = min(soonest, booking.departure_for(spot)) }
  soonest
}

fn neighbour_calls(diary: Diary, neighbours: Neighbours, today: Int) -> List<Call> {
  claim every call in result { is_in_time(call) }
  claim every call in result { call.message is :neighbour(_, _, _) }
  claim gives_back_all_unwanted(diary, neighbours, today, result)
  claim every call in result { gives_back_only_unwanted(diary, call) }
  claim asks_all_unanswered(diary, neighbours, today, result)

  needed = neighbours.enquiries(diary.bookings)
  diary.grounds.marae.neighbours.filter_map(
    it => neighbour_call(diary, neighbours, it, needed, today)
  )
}

fn neighbour_call(
  diary: Diary,
  neighbours: Neighbours,
  neighbour: Neighbour,
  needed: [Enquiry],
  today: Int,
) -> Call? {
  claim if result is some(call) { is_in_time(call) and call.message is :neighbour(_, _, _) }
  claim every it in needed {
    if is_to_be_asked(diary.grounds.marae, neighbours, neighbour, it, today) {
      result is some(call) and asks(call, neighbour, it)
    }
  }

  claim if result is some(call) { gives_back_only_unwanted(diary, call) }
  claim if result is some(call) {
    gives_back_all(diary, neighbours, neighbour, today, call)
  } else {
    has_all_unwanted(diary, neighbours, neighbour, today, [])
  }

  wanted = neighbours.to_ask(diary.grounds.marae, neighbour, needed, today)
  released = neighbours.to_give_back(diary, neighbour, today)
  departure =
    try (wanted.map(it => it.request) + released).map(it => departure_for(diary, it)).min()
  Call {
    key: "neighbour {Int(neighbour.id)}",
    who: if neighbour.contact.is_empty() {
      neighbour.name
    } else {
      "{neighbour.contact} at {neighbour.name}"
    },
    phone: neighbour.phone,
    departure,
    message: :neighbour(neighbour.id, wanted, released),
  }
}

fn departure_for(diary: Diary, request: Request) -> Int {
  booking = diary.booking(request.booking) else return day_of(request.spot.span.first)
  min(booking.departure(), booking.departure_for(request.spot))
}

// Notes what was said in a call. If things have changed since it was listed, another is owed.
pub fn Told.note(edit self, diary: Diary, message: Message, today: Int) {
  // No family is taken to have heard anything that wasn't in the call.
  claim every id: BookingId {
    heard = @families.knowledge(id).news
    heard == (old @families).knowledge(id).news
      or (message is :family(said) and any it in said { it.booking.id == id and heard == it.news })
  }

  match message {
    :family(said) => for update in said { @families.hear(update) }
    :neighbour(_, wanted, released) => @neighbours.hear(diary, wanted, released, today)
  }
}

pub fn Call.is_about(self, id: BookingId) -> Bool {
  match @message {
    :family(said) => said.any(it => it.booking.id == id)
    :neighbour(_, wanted, released) =>
      wanted.any(it => it.request.booking == id) or released.any(it => it.booking == id)
  }
}
