// The calls to make. A call is owed wherever what someone last heard differs from what's now true,
// so one that's overtaken by events changes or goes by itself.
import json { Json }
import ./booking { Booking, BookingId, PartyId, Terms, sets_out, sets_out_no_sooner }
import ./diary { Diary }
import ./families { Families, Update }
import ./marae { Marae, Neighbour }
import ./span { day_of }
import ./spot { SpaceId, Spot, VenueId, home }

// What we need of a neighbour. It has its own copy of the title, so that the spaces can still be
// given back if the booking is deleted.
pub data Request { booking: BookingId, title: Text, guests: Int, spot: Spot, is_firm: Bool }

pub type Reply = not_asked | asked | confirmed

// A place that a booking has at a neighbour, or that's held for it, and what they've said to it.
pub data Enquiry { request: Request, party: PartyId, reply: Reply }

// What a neighbour has yet to answer, and the day when it was last asked. An older diary has no
// day.
pub data Question { booking: BookingId, terms: Terms, day: Int? }

pub type Message =
  | family(List<Update>)
  | neighbour(venue: VenueId, wanted: List<Enquiry>, released: List<Request>)

// `departure` is the day when the first of the guests that it concerns set out.
pub data Call { key key: Text, who: Text, phone: Text, departure: Int, message: Message }

// What the neighbours have been asked to keep for us, and what they've yet to answer.
pub data Neighbours { keeping: List<Request> = [], questions: List<Question> = [] }

// Who has been told what.
pub data Told { families: Families = Families(), neighbours: Neighbours = Neighbours {} }

pub Told is Json

// The most pressing come first. On a tie that's a neighbour, whose answer a family will want.
pub fn calls_to_make(diary: Diary, told: Told, today: Int) -> List<Call> {
  claim every at in 1..result.size { result[at - 1].departure <= result[at].departure }
  claim every update in told.families.updates(diary, today) {
    any call in result { passes_on(call, update) }
  }

  claim every call in result { says_only(call, told.families.updates(diary, today)) }
  claim every call in result { is_in_time(call) }
  claim gives_back_all_unwanted(diary, told, today, result)
  claim every call in result { gives_back_only_unwanted(diary, call) }
  claim asks_all_unanswered(diary, told, today, result)

  var found = neighbour_calls(diary, told, today) + family_calls(diary, told, today)
  found.sort_by(call => call.departure)
  found
}

// Whether a call is to this booking's own contact, and has this in what's to be said.
pub spec fn passes_on(call: Call, update: Update) -> Bool {
  call.who == update.booking.gathering.contact
    and call.phone == update.booking.gathering.phone
    and call.message is :family(said)
    and said.has(update)
}

spec fn says_only(call: Call, owed: [Update]) -> Bool {
  if call.message is :family(said) {
    every it in said { owed.has(it) }
  }
}

// Each neighbour is asked for whatever it has yet to answer, unless it was asked today.
spec fn asks_all_unanswered(diary: Diary, told: Told, today: Int, calls: [Call]) -> Bool {
  every neighbour in diary.grounds.marae.neighbours {
    every it in told.neighbours.enquiries(diary.bookings) {
      if is_to_be_asked(diary.grounds.marae, told, neighbour, it, today) {
        any call in calls { asks(call, neighbour, it) }
      }
    }
  }
}

spec fn is_to_be_asked(
  marae: Marae,
  told: Told,
  neighbour: Neighbour,
  enquiry: Enquiry,
  today: Int,
) -> Bool {
  enquiry.reply != :confirmed
    and may_be_keeping(marae, neighbour, enquiry.request, today)
    and not marae.is_closed(enquiry.request.spot)
    and every it in told.neighbours.questions {
      it.booking != enquiry.request.booking or it.day != today
    }
}

spec fn asks(call: Call, neighbour: Neighbour, enquiry: Enquiry) -> Bool {
  call.phone == neighbour.phone and call.message is :neighbour(_, wanted, _) and wanted.has(enquiry)
}

// Nobody sets out before a call is due, for any place that it's about or that they were told of.
spec fn is_in_time(call: Call) -> Bool {
  match call.message {
    :family(said) => every it in said { is_in_time_for(it, call.departure) }
    :neighbour(_, wanted, released) => (every it in wanted {
      call.departure <= day_of(it.request.spot.span.first)
    }) and every it in released { call.departure <= day_of(it.spot.span.first) }
  }
}

spec fn is_in_time_for(update: Update, day: Int) -> Bool {
  sets_out_no_sooner(update.booking, day)
    and (every spot in update.new_places { day <= sets_out(update.booking, spot) })
    and match update.heard {
      :going_ahead(spot) | :awaiting_venue(spot) | :offered(spot, _) | :offer_passed(spot) =>
        day <= sets_out(update.booking, spot)
      else => true
    }
}

// Each neighbour hears of whatever it's keeping for a booking that no longer has it.
spec fn gives_back_all_unwanted(diary: Diary, told: Told, today: Int, calls: [Call]) -> Bool {
  every neighbour in diary.grounds.marae.neighbours {
    has_all_unwanted(diary, told, neighbour, today, [])
      or any call in calls { gives_back_all(diary, told, neighbour, today, call) }
  }
}

spec fn gives_back_all(
  diary: Diary,
  told: Told,
  neighbour: Neighbour,
  today: Int,
  call: Call,
) -> Bool {
  call.phone == neighbour.phone
    and call.message is :neighbour(_, _, released)
    and has_all_unwanted(diary, told, neighbour, today, released)
}

spec fn has_all_unwanted(
  diary: Diary,
  told: Told,
  neighbour: Neighbour,
  today: Int,
  released: [Request],
) -> Bool {
  every kept in told.neighbours.keeping {
    every space in kept.spot.spaces {
      every slot in kept.spot.span.first..=kept.spot.span.last {
        if is_kept_in_vain(diary, neighbour, kept, space, slot, today) {
          any it in released { it.booking == kept.booking and it.spot.uses(space, slot) }
        }
      }
    }
  }
}

spec fn is_kept_in_vain(
  diary: Diary,
  neighbour: Neighbour,
  kept: Request,
  space: SpaceId,
  slot: Int,
  today: Int,
) -> Bool {
  kept.spot.venue == neighbour.id
    and day_of(slot) >= today
    and (every it in diary.grounds.marae.neighbours {
      every closed in it.closed { not closed.uses(space, slot) }
    })
    and not is_needed(diary, kept.booking, space, slot)
}

spec fn is_needed(diary: Diary, id: BookingId, space: SpaceId, slot: Int) -> Bool {
  any it in diary.bookings {
    it.id == id
      and ((it.standing == :on and it.spot.uses(space, slot))
        or (it.held is some(held) and held.uses(space, slot)))
  }
}

spec fn gives_back_only_unwanted(diary: Diary, call: Call) -> Bool {
  if call.message is :neighbour(_, _, released) {
    every it in released { is_unwanted(diary, it) }
  }
}

spec fn is_unwanted(diary: Diary, request: Request) -> Bool {
  every it in diary.bookings { it.id != request.booking or not it.blocks(request.spot) }
}

// One call covers all of a party's bookings that have the same contact.
fn family_calls(diary: Diary, told: Told, today: Int) -> List<Call> {
  claim every update in told.families.updates(diary, today) {
    any call in result { passes_on(call, update) }
  }

  claim every call in result { says_only(call, told.families.updates(diary, today)) }
  claim every call in result { is_in_time(call) and call.message is :family(_) }

  in_order = told.families.updates(diary, today).sorted_by(it => it.booking.spot.span.first)
  var by_contact = Map<(Int, Text, Text), List<Update>>()
  for done, update in in_order {
    invariant every it in in_order[..done] {
      by_contact.get(contact_for(it.booking)) is some(owed) and owed.has(it)
    }

    invariant every _, owed in by_contact {
      every it in owed { in_order.has(it) }
    }

    by_contact.get_or_insert(contact_for(update.booking), []).push(update)
  }

  by_contact.map((contact, owed) => Call {
    key: "family {Int(owed[0].booking.id)}",
    who: contact.1,
    phone: contact.2,
    departure: owed.map(it => first_departure(it)).min() else today,
    message: :family(owed),
  })
}

fn contact_for(booking: Booking) -> (Int, Text, Text) {
  (Int(booking.party), booking.gathering.contact, booking.gathering.phone)
}

// Until it's rung, a family may set out for the place that it last heard of, or for a newer one.
fn first_departure(update: Update) -> Int {
  claim is_in_time_for(update, result)

  booking = update.booking
  var soonest = booking.departure()
  if update.heard.place() is some(spot) { soonest = min(soonest, booking.departure_for(spot)) }
  for spot in update.new_places { soonest = min(soonest, booking.departure_for(spot)) }
  soonest
}

fn neighbour_calls(diary: Diary, told: Told, today: Int) -> List<Call> {
  claim every call in result { is_in_time(call) }
  claim every call in result { call.message is :neighbour(_, _, _) }
  claim gives_back_all_unwanted(diary, told, today, result)
  claim every call in result { gives_back_only_unwanted(diary, call) }
  claim asks_all_unanswered(diary, told, today, result)

  needed = told.neighbours.enquiries(diary.bookings)
  diary.grounds.marae.neighbours.filter_map(it => neighbour_call(diary, told, it, needed, today))
}

fn neighbour_call(
  diary: Diary,
  told: Told,
  neighbour: Neighbour,
  needed: [Enquiry],
  today: Int,
) -> Call? {
  claim if result is some(call) { is_in_time(call) and call.message is :neighbour(_, _, _) }
  claim every it in needed {
    if is_to_be_asked(diary.grounds.marae, told, neighbour, it, today) {
      result is some(call) and asks(call, neighbour, it)
    }
  }

  claim if result is some(call) { gives_back_only_unwanted(diary, call) }
  claim if result is some(call) {
    gives_back_all(diary, told, neighbour, today, call)
  } else {
    has_all_unwanted(diary, told, neighbour, today, [])
  }

  marae = diary.grounds.marae
  wanted = needed.filter(
    it => may_be_keeping(marae, neighbour, it.request, today)
      and told.neighbours.is_owed(it, today)
      and not marae.is_closed(it.request.spot)
  )
  released = to_give_back(diary, told, neighbour, today)
  departure =
    try (wanted.map(it => it.request) + released).map(it => departure_for(diary, it)).min()
  Call {
    key: "neighbour {Int(neighbour.id)}",
    who: if neighbour.contact.is_empty() {
      neighbour.name
    } else {
      "{neighbour.contact} at {neighbour.name}"
    },
    phone: neighbour.phone,
    departure,
    message: :neighbour(neighbour.id, wanted, released),
  }
}

fn to_give_back(diary: Diary, told: Told, neighbour: Neighbour, today: Int) -> List<Request> {
  claim every it in result { is_unwanted(diary, it) }
  claim has_all_unwanted(diary, told, neighbour, today, result)

  marae = diary.grounds.marae
  kept = told.neighbours.keeping.filter(it => may_be_keeping(marae, neighbour, it, today))
  parts = unwanted_parts(diary, kept)
  prove has_all_unwanted(diary, told, neighbour, today, parts)

  parts.filter(it => may_be_keeping(marae, neighbour, it, today))
}

// The parts of what a neighbour is keeping that their bookings no longer have. Where a booking and
// its offer overlapped, that's only given once.
fn unwanted_parts(diary: Diary, kept: [Request]) -> List<Request> {
  claim every part in result { is_unwanted(diary, part) }
  claim every part in result {
    any it in kept { part.spot.venue == it.spot.venue }
  }

  claim every it in kept { is_accounted_for(diary, it, result) }

  var parts = List<Request>()
  for done, request in kept {
    invariant every it in kept[..done] { is_accounted_for(diary, it, parts) }

    parts += request.without(places_of(diary, request.booking) + spots_for(request.booking, parts))
  }

  parts
}

spec fn is_accounted_for(diary: Diary, kept: Request, parts: [Request]) -> Bool {
  every space in kept.spot.spaces {
    every slot in kept.spot.span.first..=kept.spot.span.last {
      is_needed(diary, kept.booking, space, slot)
        or any it in parts { it.booking == kept.booking and it.spot.uses(space, slot) }
    }
  }
}

fn Request.without(self, others: [Spot]) -> List<Request> {
  @spot.without_any(others).map(spot => Request { ..self, spot })
}

fn places_of(diary: Diary, id: BookingId) -> List<Spot> { diary.booking(id)?.places() else [] }

fn spots_for(id: BookingId, requests: [Request]) -> List<Spot> {
  requests.filter(it => it.booking == id).map(it => it.spot)
}

// One who has been asked is chased the next day. It only hears of the family's yes after its own.
fn Neighbours.is_owed(self, enquiry: Enquiry, today: Int) -> Bool {
  request = enquiry.request
  match enquiry.reply {
    :not_asked => true
    :asked => not @questions.any(it => it.is_about(request) and it.day == today)
      or not @keeping.any(it => Request { ..it, is_firm: request.is_firm } == request)
    :confirmed => not @keeping.has(request)
  }
}

pub fn Neighbours.enquiries(self, bookings: [Booking]) -> List<Enquiry> {
  claim every it in bookings { are_open_if_unconfirmed(it, result) }

  bookings.flat_map(booking => @enquiries_for(booking))
}

fn Neighbours.enquiries_for(self, booking: Booking) -> List<Enquiry> {
  claim are_open_if_unconfirmed(booking, result)

  requests_for(booking)
    .map(request => Enquiry { request, party: booking.party, reply: @reply_to(booking, request) })
}

spec fn are_open_if_unconfirmed(booking: Booking, enquiries: [Enquiry]) -> Bool {
  (if booking.is_unconfirmed() { has_open(enquiries, booking.id, booking.spot) })
    and if booking.held is some(held) and booking.lacks_yes_for(held) {
      has_open(enquiries, booking.id, held)
    }
}

pub spec fn has_open(enquiries: [Enquiry], id: BookingId, spot: Spot) -> Bool {
  any it in enquiries {
    it.request.booking == id and it.request.spot == spot and it.reply != :confirmed
  }
}

// A neighbour answers for one case at a time, and for its offer apart from what it has booked.
pub fn by_answer(enquiries: [Enquiry]) -> List<List<Enquiry>> {
  var groups = Map<(PartyId, VenueId, Bool), List<Enquiry>>()
  for it in enquiries {
    groups.get_or_insert((it.party, it.request.spot.venue, it.request.is_firm), []).push(it)
  }

  groups.values()
}

fn Neighbours.reply_to(self, booking: Booking, request: Request) -> Reply {
  if not booking.lacks_yes_for(request.spot) { return :confirmed }
  if @questions.any(it => it.is_about(request)) { :asked } else { :not_asked }
}

fn Question.is_about(self, request: Request) -> Bool {
  @booking == request.booking and @terms.covers(request.spot, request.guests)
}

pub fn Request.terms(self) -> Terms { Terms { spot: @spot, guests: @guests } }

// They don't need to hear about a time that has passed, or that they've said is closed. If only
// some of it is closed, they may still be keeping the rest.
fn may_be_keeping(marae: Marae, neighbour: Neighbour, request: Request, today: Int) -> Bool {
  request.spot.venue == neighbour.id
    and not request.spot.span.has_passed(today)
    and not marae.is_wholly_closed(request.spot)
}

fn requests_for(booking: Booking) -> List<Request> {
  claim every it in result {
    it.booking == booking.id
      and (booking.held == it.spot or (booking.standing == :on and booking.spot == it.spot))
  }

  claim if booking.standing == :on and booking.spot.venue != home {
    any it in result { it.spot == booking.spot }
  }

  claim if booking.held is some(held) and held.venue != home {
    any it in result { it.spot == held }
  }

  (title, guests) = (booking.gathering.title, booking.gathering.needs.guests)
  var requests = List<Request>()
  if booking.standing == :on {
    requests.push(Request { booking: booking.id, title, guests, spot: booking.spot, is_firm: true })
  }

  if booking.held is some(spot) and not requests.any(it => it.spot == spot) {
    requests.push(Request { booking: booking.id, title, guests, spot, is_firm: false })
  }

  requests.filter(it => it.spot.venue != home)
}

fn is_same_place(a: Request, b: Request) -> Bool { a.booking == b.booking and a.spot == b.spot }

fn departure_for(diary: Diary, request: Request) -> Int {
  booking = diary.booking(request.booking) else return day_of(request.spot.span.first)
  min(booking.departure(), booking.departure_for(request.spot))
}

// Notes what was said in a call. If things have changed since it was listed, another is owed.
pub fn Told.note(edit self, diary: Diary, message: Message, today: Int) {
  // No family is taken to have heard anything that wasn't in the call.
  claim every id: BookingId {
    heard = @families.knowledge(id).news
    heard == (old @families).knowledge(id).news
      or (message is :family(said) and any it in said { it.booking.id == id and heard == it.news })
  }

  match message {
    :family(said) => for update in said { @families.hear(update) }
    :neighbour(_, wanted, released) => @neighbours.hear(diary, wanted, released, today)
  }
}

// A neighbour has been rung. Whatever it hasn't confirmed now counts as asked today.
pub fn Neighbours.hear(
  edit self,
  diary: Diary,
  wanted: [Enquiry],
  released: [Request],
  today: Int,
) {
  requests = wanted.map(it => it.request)
  @note_kept(diary, requests, released)
  @questions.retain(
    it => not spots_for(it.booking, requests).has(it.terms.spot)
      and not spots_for(it.booking, released).any(spot => spot.clashes_with(it.terms.spot))
  )
  @questions += wanted
    .filter(it => it.reply != :confirmed)
    .map(it => Question { booking: it.request.booking, terms: it.request.terms(), day: today })
}

// Of a place that a booking has left, a neighbour goes on keeping just what hasn't been given back
// or asked for as part of another.
fn Neighbours.note_kept(edit self, diary: Diary, requests: [Request], released: [Request]) {
  @keeping.retain(it => not requests.any(other => is_same_place(it, other)))
  @keeping += requests
  current = @keeping.filter(it => places_of(diary, it.booking).has(it.spot))
  mentioned = current + released
  @keeping = @keeping.flat_map(
    it => it.without(if current.has(it) { [] } else { spots_for(it.booking, mentioned) })
  )
}

// A question lapses with its answer, or with the place that it was about, so it's never taken for a
// later one.
pub fn Neighbours.drop_lapsed_questions(edit self, diary: Diary) {
  open = @enquiries(diary.bookings)
    .filter(it => it.reply == :asked and not diary.grounds.marae.is_closed(it.request.spot))
  @questions.retain(question => open.any(it => question.is_about(it.request)))
}

pub fn Call.is_about(self, id: BookingId) -> Bool {
  match @message {
    :family(said) => said.any(it => it.booking.id == id)
    :neighbour(_, wanted, released) =>
      wanted.any(it => it.request.booking == id) or released.any(it => it.booking == id)
  }
}
