// The calls to make. A call is owed wherever what someone last heard differs from what's now true,
// so one that's overtaken by events changes or goes by itself.
import json { Json }
import ./booking { Booking, BookingId, PartyId, Terms, sets_out, sets_out_no_sooner }
import ./cases { has_passed_unconfirmed, is_over, is_overtaken, must_move, needs_deciding, trouble }
import ./diary { Diary }
import ./grounds { Grounds }
import ./marae { Marae, Neighbour }
import ./span { day_of }
import ./spot { SpaceId, Spot, VenueId, home }
import ./tangihanga { TangihangaId }

// What a family should know about one of its bookings.
pub type News =
  | going_ahead(Spot)
  | awaiting_venue(Spot)
  | must_move
  | could_share
  | linked_in_doubt
  | offered(spot: Spot, is_alongside: Bool)
  // Some of what's held for its party has passed. The spot is this booking's part.
  | offer_passed(Spot)
  | passed_unconfirmed(Spot)
  | waiting
  | cancelled

// A warning is lifted once what stopped the booking has gone, until its family has heard that.
pub type Warning = not_needed | owed | given | lifted

pub data Update {
  booking: Booking,
  heard: News,
  news: News,
  // The tangihanga whose own days its offer, or else its booking, is during.
  funerals: List<TangihangaId>,
  // Whether those days have come over what it's being asked about.
  is_overtaken: Bool,
  is_new_contact: Bool,
  // The places that it has been given since its contact heard that.
  new_places: List<Spot>,
  // Whether it can't go ahead where it was booked while an offer is held, and if its contact knows.
  warning: Warning,
  // Its places that a neighbour has yet to confirm, and those confirmed since the family last
  // heard.
  unconfirmed: List<Spot>,
  confirmed: List<Spot>,
}

// What we need of a neighbour. It has its own copy of the title, so that the spaces can still be
// given back if the booking is deleted.
pub data Request { booking: BookingId, title: Text, guests: Int, spot: Spot, is_firm: Bool }

pub type Reply = not_asked | asked | confirmed

// A place that a booking has at a neighbour, or that's held for it, and what they've said to it.
pub data Enquiry { request: Request, party: PartyId, reply: Reply }

// What a neighbour has yet to answer, and the day when it was last asked. An older diary has no
// day.
pub data Question { booking: BookingId, terms: Terms, day: Int? }

pub type Message =
  | family(List<Update>)
  | neighbour(venue: VenueId, wanted: List<Enquiry>, released: List<Request>)

// `departure` is the day when the first of the guests that it concerns set out.
pub data Call { key key: Text, who: Text, phone: Text, departure: Int, message: Message }

pub data Told {
  families: Map<BookingId, News> = Map(),
  // The tangihanga whose own days it was during, when each family last heard.
  funerals: Map<BookingId, List<TangihangaId>> = Map(),
  // The bookings whose name or number to ring has changed, and hasn't been rung since.
  new_contacts: List<BookingId> = [],
  // The places that each booking has been given, by a yes or a correction, since its contact last
  // heard. The family may be counting on them, and what it heard wasn't about them.
  new_places: Map<BookingId, List<Spot>> = Map(),
  // The bookings whose family knew that it couldn't go ahead, when it last heard of an offer.
  warned: List<BookingId> = [],
  // And those whose family has heard, during an offer, that its own date is free again.
  reassured: List<BookingId> = [],
  // The places that each family was last told a neighbour hadn't confirmed.
  unconfirmed: Map<BookingId, List<Spot>> = Map(),
  // The bookings that a neighbour has said yes to since their family last heard.
  newly_confirmed: List<BookingId> = [],
  neighbours: List<Request> = [],
  questions: List<Question> = [],
}

pub Told is Json

pub fn news_of(diary: Diary, booking: Booking, today: Int) -> News {
  claim if result is :offered(spot, _) { day_of(spot.span.last) >= today }

  if booking.held is some(spot) {
    if booking.has_passed_offer(today) or diary.has_passed_offer(booking.party, today) {
      return :offer_passed(spot)
    }

    return :offered(spot, not diary.grounds.alongside(spot).is_empty())
  }

  if booking.standing == :waiting { return :waiting }
  if booking.standing == :cancelled { return :cancelled }
  if is_over(diary.grounds, booking, today) { return :going_ahead(booking.spot) }
  if has_passed_unconfirmed(diary.grounds, booking, today) {
    return :passed_unconfirmed(booking.spot)
  }

  match trouble(diary.grounds, booking, today) {
    some(:must_move(_) | :lost_date) => :must_move
    some(:could_share(_)) => :could_share
    some(:needs_date) => :waiting
    none if has_undecided_link(diary, booking, today) => :linked_in_doubt
    none if booking.is_unconfirmed() => :awaiting_venue(booking.spot)
    none => :going_ahead(booking.spot)
  }
}

fn has_undecided_link(diary: Diary, booking: Booking, today: Int) -> Bool {
  party = diary.bookings.filter(it => it.party == booking.party)
  party.any(
    it => needs_deciding(diary.grounds, it, today) and not is_over(diary.grounds, it, today)
  )
}

// A family that we haven't rung believes that its booking stands.
pub fn Told.heard(self, booking: Booking) -> News {
  @families.get(booking.id) else :going_ahead(booking.spot)
}

pub fn Told.new_places_of(self, id: BookingId) -> List<Spot> { @new_places.get(id) else [] }

pub fn Told.note_new_place(edit self, id: BookingId, spot: Spot) {
  @new_places[id] = @new_places_of(id) + [spot]
}

// Whether a family knows that its booking can't go ahead in the place that it has now.
pub fn Told.is_warned(self, booking: Booking) -> Bool {
  heard = @heard(booking)
  knows_it_is_off = booking.standing != :on and heard is :waiting | :cancelled
  (heard == :must_move or knows_it_is_off or @warned.has(booking.id))
    and @new_places_of(booking.id).is_empty()
}

// Whether a funeral's own days have come over a family's offer, or else its booking, since that was
// last put to it.
pub fn Told.has_missed_a_funeral(self, grounds: Grounds, booking: Booking) -> Bool {
  claim if not result and booking.held is some(held) {
    every host in grounds.funerals_during(held) { was_put_to(self, booking, held, host) }
  }

  heard = @heard(booking)
  was_asked = if booking.held is some(held) {
    heard is :offered(spot, _) and spot == held
  } else {
    heard == :could_share
  }

  if not was_asked { return is_overtaken(grounds, booking) }
  known = @funerals.get(booking.id) else []
  grounds.funerals_during(booking.held else booking.spot).any(id => not known.has(id))
}

// Whether an offer was during a funeral's own days when the family was last rung about it, or, if
// it hasn't been, when it was first held.
pub spec fn was_put_to(told: Told, booking: Booking, held: Spot, host: TangihangaId) -> Bool {
  if told.heard(booking) is :offered(spot, _) and spot == held {
    told.funerals.get(booking.id) is some(known) and known.has(host)
  } else {
    booking.offered_funerals.has(host)
  }
}

pub fn Told.update(self, grounds: Grounds, booking: Booking, news: News, today: Int) -> Update {
  claim result.booking == booking and result.heard == @heard(booking) and result.news == news

  Update {
    booking,
    heard: @heard(booking),
    news,
    funerals: grounds.funerals_during(booking.held else booking.spot),
    is_overtaken: is_overtaken(grounds, booking) or @has_missed_a_funeral(grounds, booking),
    is_new_contact: @new_contacts.has(booking.id),
    new_places: @new_places_of(booking.id),
    warning: @warning_for(grounds, booking, today),
    unconfirmed: unconfirmed_places(grounds, booking, today),
    confirmed: @confirmed_since(booking),
  }
}

fn Told.warning_for(self, grounds: Grounds, booking: Booking, today: Int) -> Warning {
  if booking.held is none or booking.went_ahead { return :not_needed }
  is_stood_down = booking.standing != :on and booking.held != booking.spot
  if not is_stood_down and not must_move(grounds, booking, today) {
    return if booking.standing == :on and @is_warned(booking) { :lifted } else { :not_needed }
  }

  if @is_warned(booking) and not @new_contacts.has(booking.id) { :given } else { :owed }
}

// A no only answers the offer. So a family that hasn't heard that its own date is free again, or is
// lost again since, still believes what it was last told of that.
pub fn Told.old_news_of_own_date(self, grounds: Grounds, booking: Booking, today: Int) -> News? {
  match @warning_for(grounds, booking, today) {
    :lifted => :must_move
    :owed if booking.standing == :on and @reassured.has(booking.id) => :going_ahead(booking.spot)
    else => none
  }
}

// A place that it has to leave, or that it has been to, is no longer waiting on anyone.
fn unconfirmed_places(grounds: Grounds, booking: Booking, today: Int) -> List<Spot> {
  claim if booking.held is some(held) and booking.lacks_yes_for(held) { result.has(held) }
  claim if booking.is_unconfirmed()
      and not booking.went_ahead
      and trouble(grounds, booking, today) is none {
    result.has(booking.spot)
  }

  booking.places().filter(
    spot => booking.lacks_yes_for(spot)
      and (booking.held == spot
        or (trouble(grounds, booking, today) is none and not booking.went_ahead))
  )
}

fn Told.confirmed_since(self, booking: Booking) -> List<Spot> {
  if not @newly_confirmed.has(booking.id) { return [] }
  booking.places().filter(spot => booking.yes_for(spot) is not none)
}

pub fn Told.heard_unconfirmed(self, id: BookingId) -> List<Spot> { @unconfirmed.get(id) else [] }

// What each family has yet to hear.
pub fn updates(diary: Diary, told: Told, today: Int) -> List<Update> {
  claim every it in result { owns_up(it) }

  diary.bookings.filter_map(booking => {
    (heard, news) = (told.heard(booking), news_of(diary, booking, today))
    has_happened = news is :going_ahead(spot) and spot.span.has_passed(today)
    new_places = told.new_places_of(booking.id)
    is_expected = (heard.place() is some(spot) and not spot.span.has_passed(today))
      or new_places.any(it => not it.span.has_passed(today))
    is_asked_again =
      news is :offered(_, _) | :could_share and told.has_missed_a_funeral(diary.grounds, booking)
    knows_of_venues = told.confirmed_since(booking).is_empty()
      and told.heard_unconfirmed(booking.id) == unconfirmed_places(diary.grounds, booking, today)
    warning = told.warning_for(diary.grounds, booking, today)
    knows_of_own_date = warning != :owed and (warning != :lifted or booking.has_passed(today))
    is_known = heard == news
      and new_places.all(it => news.place() == it)
      and knows_of_venues
      and knows_of_own_date
      and not is_asked_again
      and not told.new_contacts.has(booking.id)
    if is_known or (has_happened and not is_expected) { return none }
    told.update(diary.grounds, booking, news, today)
  })
}

// Whether it says so, if its news is of a place that a neighbour hasn't confirmed.
pub spec fn owns_up(update: Update) -> Bool {
  if update.news.place() is some(spot)
      and update.booking.lacks_yes_for(spot)
      and not update.booking.went_ahead {
    update.news is not :going_ahead(_) and update.unconfirmed.has(spot)
  }
}

pub fn News.place(self) -> Spot? {
  match self {
    :going_ahead(spot)
      | :awaiting_venue(spot)
      | :offered(spot, _)
      | :offer_passed(spot)
      | :passed_unconfirmed(spot) => spot
    else => none
  }
}

// The most pressing come first. On a tie that's a neighbour, whose answer a family will want.
pub fn calls_to_make(diary: Diary, told: Told, today: Int) -> List<Call> {
  claim every at in 1..result.size { result[at - 1].departure <= result[at].departure }
  claim every update in updates(diary, told, today) {
    any call in result { passes_on(call, update) }
  }

  claim every call in result { says_only(call, updates(diary, told, today)) }
  claim every call in result { is_in_time(call) }
  claim gives_back_all_unwanted(diary, told, today, result)
  claim every call in result { gives_back_only_unwanted(diary, call) }
  claim asks_all_unanswered(diary, told, today, result)

  var found = neighbour_calls(diary, told, today) + family_calls(diary, told, today)
  found.sort_by(call => call.departure)
  found
}

// Whether a call is to this booking's own contact, and has this in what's to be said.
pub spec fn passes_on(call: Call, update: Update) -> Bool {
  call.who == update.booking.gathering.contact
    and call.phone == update.booking.gathering.phone
    and call.message is :family(said)
    and said.has(update)
}

spec fn says_only(call: Call, owed: [Update]) -> Bool {
  if call.message is :family(said) {
    every it in said { owed.has(it) }
  }
}

// Each neighbour is asked for whatever it has yet to answer, unless it was asked today.
spec fn asks_all_unanswered(diary: Diary, told: Told, today: Int, calls: [Call]) -> Bool {
  every neighbour in diary.grounds.marae.neighbours {
    every it in told.enquiries(diary.bookings) {
      if is_to_be_asked(diary.grounds.marae, told, neighbour, it, today) {
        any call in calls { asks(call, neighbour, it) }
      }
    }
  }
}

spec fn is_to_be_asked(
  marae: Marae,
  told: Told,
  neighbour: Neighbour,
  enquiry: Enquiry,
  today: Int,
) -> Bool {
  enquiry.reply != :confirmed
    and may_be_keeping(marae, neighbour, enquiry.request, today)
    and not marae.is_closed(enquiry.request.spot)
    and every it in told.questions { it.booking != enquiry.request.booking or it.day != today }
}

spec fn asks(call: Call, neighbour: Neighbour, enquiry: Enquiry) -> Bool {
  call.phone == neighbour.phone and call.message is :neighbour(_, wanted, _) and wanted.has(enquiry)
}

// Nobody sets out before a call is due, for any place that it's about or that they were told of.
spec fn is_in_time(call: Call) -> Bool {
  match call.message {
    :family(said) => every it in said { is_in_time_for(it, call.departure) }
    :neighbour(_, wanted, released) => (every it in wanted {
      call.departure <= day_of(it.request.spot.span.first)
    }) and every it in released { call.departure <= day_of(it.spot.span.first) }
  }
}

spec fn is_in_time_for(update: Update, day: Int) -> Bool {
  sets_out_no_sooner(update.booking, day)
    and (every spot in update.new_places { day <= sets_out(update.booking, spot) })
    and match update.heard {
      :going_ahead(spot) | :awaiting_venue(spot) | :offered(spot, _) | :offer_passed(spot) =>
        day <= sets_out(update.booking, spot)
      else => true
    }
}

// Each neighbour hears of whatever it's keeping for a booking that no longer has it.
spec fn gives_back_all_unwanted(diary: Diary, told: Told, today: Int, calls: [Call]) -> Bool {
  every neighbour in diary.grounds.marae.neighbours {
    has_all_unwanted(diary, told, neighbour, today, [])
      or any call in calls { gives_back_all(diary, told, neighbour, today, call) }
  }
}

spec fn gives_back_all(
  diary: Diary,
  told: Told,
  neighbour: Neighbour,
  today: Int,
  call: Call,
) -> Bool {
  call.phone == neighbour.phone
    and call.message is :neighbour(_, _, released)
    and has_all_unwanted(diary, told, neighbour, today, released)
}

spec fn has_all_unwanted(
  diary: Diary,
  told: Told,
  neighbour: Neighbour,
  today: Int,
  released: [Request],
) -> Bool {
  every kept in told.neighbours {
    every space in kept.spot.spaces {
      every slot in kept.spot.span.first..=kept.spot.span.last {
        if is_kept_in_vain(diary, neighbour, kept, space, slot, today) {
          any it in released { it.booking == kept.booking and it.spot.uses(space, slot) }
        }
      }
    }
  }
}

spec fn is_kept_in_vain(
  diary: Diary,
  neighbour: Neighbour,
  kept: Request,
  space: SpaceId,
  slot: Int,
  today: Int,
) -> Bool {
  kept.spot.venue == neighbour.id
    and day_of(slot) >= today
    and (every it in diary.grounds.marae.neighbours {
      every closed in it.closed { not closed.uses(space, slot) }
    })
    and not is_needed(diary, kept.booking, space, slot)
}

spec fn is_needed(diary: Diary, id: BookingId, space: SpaceId, slot: Int) -> Bool {
  any it in diary.bookings {
    it.id == id
      and ((it.standing == :on and it.spot.uses(space, slot))
        or (it.held is some(held) and held.uses(space, slot)))
  }
}

spec fn gives_back_only_unwanted(diary: Diary, call: Call) -> Bool {
  if call.message is :neighbour(_, _, released) {
    every it in released { is_unwanted(diary, it) }
  }
}

spec fn is_unwanted(diary: Diary, request: Request) -> Bool {
  every it in diary.bookings { it.id != request.booking or not it.blocks(request.spot) }
}

// One call covers all of a party's bookings that have the same contact.
fn family_calls(diary: Diary, told: Told, today: Int) -> List<Call> {
  claim every update in updates(diary, told, today) {
    any call in result { passes_on(call, update) }
  }

  claim every call in result { says_only(call, updates(diary, told, today)) }
  claim every call in result { is_in_time(call) and call.message is :family(_) }

  in_order = updates(diary, told, today).sorted_by(it => it.booking.spot.span.first)
  var by_contact = Map<(Int, Text, Text), List<Update>>()
  for done, update in in_order {
    invariant every it in in_order[..done] {
      by_contact.get(contact_for(it.booking)) is some(owed) and owed.has(it)
    }

    invariant every _, owed in by_contact {
      every it in owed { in_order.has(it) }
    }

    by_contact.get_or_insert(contact_for(update.booking), []).push(update)
  }

  by_contact.map((contact, owed) => Call {
    key: "family {Int(owed[0].booking.id)}",
    who: contact.1,
    phone: contact.2,
    departure: owed.map(it => first_departure(it)).min() else today,
    message: :family(owed),
  })
}

fn contact_for(booking: Booking) -> (Int, Text, Text) {
  (Int(booking.party), booking.gathering.contact, booking.gathering.phone)
}

// Until it's rung, a family may set out for the place that it last heard of, or for a newer one.
fn first_departure(update: Update) -> Int {
  claim is_in_time_for(update, result)

  booking = update.booking
  var soonest = booking.departure()
  if update.heard.place() is some(spot) { soonest = min(soonest, booking.departure_for(spot)) }
  for spot in update.new_places { soonest = min(soonest, booking.departure_for(spot)) }
  soonest
}

fn neighbour_calls(diary: Diary, told: Told, today: Int) -> List<Call> {
  claim every call in result { is_in_time(call) }
  claim every call in result { call.message is :neighbour(_, _, _) }
  claim gives_back_all_unwanted(diary, told, today, result)
  claim every call in result { gives_back_only_unwanted(diary, call) }
  claim asks_all_unanswered(diary, told, today, result)

  needed = told.enquiries(diary.bookings)
  diary.grounds.marae.neighbours.filter_map(it => neighbour_call(diary, told, it, needed, today))
}

fn neighbour_call(
  diary: Diary,
  told: Told,
  neighbour: Neighbour,
  needed: [Enquiry],
  today: Int,
) -> Call? {
  claim if result is some(call) { is_in_time(call) and call.message is :neighbour(_, _, _) }
  claim every it in needed {
    if is_to_be_asked(diary.grounds.marae, told, neighbour, it, today) {
      result is some(call) and asks(call, neighbour, it)
    }
  }

  claim if result is some(call) { gives_back_only_unwanted(diary, call) }
  claim if result is some(call) {
    gives_back_all(diary, told, neighbour, today, call)
  } else {
    has_all_unwanted(diary, told, neighbour, today, [])
  }

  marae = diary.grounds.marae
  wanted = needed.filter(
    it => may_be_keeping(marae, neighbour, it.request, today)
      and told.is_owed(it, today)
      and not marae.is_closed(it.request.spot)
  )
  released = to_give_back(diary, told, neighbour, today)
  departure =
    try (wanted.map(it => it.request) + released).map(it => departure_for(diary, it)).min()
  Call {
    key: "neighbour {Int(neighbour.id)}",
    who: if neighbour.contact.is_empty() {
      neighbour.name
    } else {
      "{neighbour.contact} at {neighbour.name}"
    },
    phone: neighbour.phone,
    departure,
    message: :neighbour(neighbour.id, wanted, released),
  }
}

fn to_give_back(diary: Diary, told: Told, neighbour: Neighbour, today: Int) -> List<Request> {
  claim every it in result { is_unwanted(diary, it) }
  claim has_all_unwanted(diary, told, neighbour, today, result)

  marae = diary.grounds.marae
  kept = told.neighbours.filter(it => may_be_keeping(marae, neighbour, it, today))
  parts = unwanted_parts(diary, kept)
  prove has_all_unwanted(diary, told, neighbour, today, parts)

  parts.filter(it => may_be_keeping(marae, neighbour, it, today))
}

// The parts of what a neighbour is keeping that their bookings no longer have. Where a booking and
// its offer overlapped, that's only given once.
fn unwanted_parts(diary: Diary, kept: [Request]) -> List<Request> {
  claim every part in result { is_unwanted(diary, part) }
  claim every part in result {
    any it in kept { part.spot.venue == it.spot.venue }
  }

  claim every it in kept { is_accounted_for(diary, it, result) }

  var parts = List<Request>()
  for done, request in kept {
    invariant every it in kept[..done] { is_accounted_for(diary, it, parts) }

    parts += request.without(places_of(diary, request.booking) + spots_for(request.booking, parts))
  }

  parts
}

spec fn is_accounted_for(diary: Diary, kept: Request, parts: [Request]) -> Bool {
  every space in kept.spot.spaces {
    every slot in kept.spot.span.first..=kept.spot.span.last {
      is_needed(diary, kept.booking, space, slot)
        or any it in parts { it.booking == kept.booking and it.spot.uses(space, slot) }
    }
  }
}

fn Request.without(self, others: [Spot]) -> List<Request> {
  @spot.without_any(others).map(spot => Request { ..self, spot })
}

fn places_of(diary: Diary, id: BookingId) -> List<Spot> { diary.booking(id)?.places() else [] }

fn spots_for(id: BookingId, requests: [Request]) -> List<Spot> {
  requests.filter(it => it.booking == id).map(it => it.spot)
}

// One who has been asked is chased the next day. It only hears of the family's yes after its own.
fn Told.is_owed(self, enquiry: Enquiry, today: Int) -> Bool {
  request = enquiry.request
  match enquiry.reply {
    :not_asked => true
    :asked => not @questions.any(it => it.is_about(request) and it.day == today)
      or not @neighbours.any(it => Request { ..it, is_firm: request.is_firm } == request)
    :confirmed => not @neighbours.has(request)
  }
}

pub fn Told.enquiries(self, bookings: [Booking]) -> List<Enquiry> {
  claim every it in bookings { are_open_if_unconfirmed(it, result) }

  bookings.flat_map(booking => @enquiries_for(booking))
}

fn Told.enquiries_for(self, booking: Booking) -> List<Enquiry> {
  claim are_open_if_unconfirmed(booking, result)

  requests_for(booking)
    .map(request => Enquiry { request, party: booking.party, reply: @reply_to(booking, request) })
}

spec fn are_open_if_unconfirmed(booking: Booking, enquiries: [Enquiry]) -> Bool {
  (if booking.is_unconfirmed() { has_open(enquiries, booking.id, booking.spot) })
    and if booking.held is some(held) and booking.lacks_yes_for(held) {
      has_open(enquiries, booking.id, held)
    }
}

pub spec fn has_open(enquiries: [Enquiry], id: BookingId, spot: Spot) -> Bool {
  any it in enquiries {
    it.request.booking == id and it.request.spot == spot and it.reply != :confirmed
  }
}

// A neighbour answers for one case at a time, and for its offer apart from what it has booked.
pub fn by_answer(enquiries: [Enquiry]) -> List<List<Enquiry>> {
  var groups = Map<(PartyId, VenueId, Bool), List<Enquiry>>()
  for it in enquiries {
    groups.get_or_insert((it.party, it.request.spot.venue, it.request.is_firm), []).push(it)
  }

  groups.values()
}

fn Told.reply_to(self, booking: Booking, request: Request) -> Reply {
  if not booking.lacks_yes_for(request.spot) { return :confirmed }
  if @questions.any(it => it.is_about(request)) { :asked } else { :not_asked }
}

fn Question.is_about(self, request: Request) -> Bool {
  @booking == request.booking and @terms.covers(request.spot, request.guests)
}

pub fn Request.terms(self) -> Terms { Terms { spot: @spot, guests: @guests } }

// They don't need to hear about a time that has passed, or that they've said is closed. If only
// some of it is closed, they may still be keeping the rest.
fn may_be_keeping(marae: Marae, neighbour: Neighbour, request: Request, today: Int) -> Bool {
  request.spot.venue == neighbour.id
    and not request.spot.span.has_passed(today)
    and not marae.is_wholly_closed(request.spot)
}

fn requests_for(booking: Booking) -> List<Request> {
  claim every it in result {
    it.booking == booking.id
      and (booking.held == it.spot or (booking.standing == :on and booking.spot == it.spot))
  }

  claim if booking.standing == :on and booking.spot.venue != home {
    any it in result { it.spot == booking.spot }
  }

  claim if booking.held is some(held) and held.venue != home {
    any it in result { it.spot == held }
  }

  (title, guests) = (booking.gathering.title, booking.gathering.needs.guests)
  var requests = List<Request>()
  if booking.standing == :on {
    requests.push(Request { booking: booking.id, title, guests, spot: booking.spot, is_firm: true })
  }

  if booking.held is some(spot) and not requests.any(it => it.spot == spot) {
    requests.push(Request { booking: booking.id, title, guests, spot, is_firm: false })
  }

  requests.filter(it => it.spot.venue != home)
}

fn is_same_place(a: Request, b: Request) -> Bool { a.booking == b.booking and a.spot == b.spot }

fn departure_for(diary: Diary, request: Request) -> Int {
  booking = diary.booking(request.booking) else return day_of(request.spot.span.first)
  min(booking.departure(), booking.departure_for(request.spot))
}

// Notes what was said in a call. If things have changed since it was listed, another is owed.
pub fn Told.note(edit self, diary: Diary, message: Message, today: Int) {
  // No family is taken to have heard anything that wasn't in the call.
  claim every id: BookingId {
    @families.get(id) == (old @families).get(id)
      or (message is :family(said)
        and any it in said { it.booking.id == id and @families.get(id) == it.news })
  }

  match message {
    :family(said) => for update in said { @hear(update) }
    :neighbour(_, wanted, released) => {
      requests = wanted.map(it => it.request)
      @note_kept(diary, requests, released)
      @questions.retain(
        it => not spots_for(it.booking, requests).has(it.terms.spot)
          and not spots_for(it.booking, released).any(spot => spot.clashes_with(it.terms.spot))
      )
      @questions += wanted
        .filter(it => it.reply != :confirmed)
        .map(it => Question { booking: it.request.booking, terms: it.request.terms(), day: today })
    }
  }
}

// Of a place that a booking has left, a neighbour goes on keeping just what hasn't been given back
// or asked for as part of another.
fn Told.note_kept(edit self, diary: Diary, requests: [Request], released: [Request]) {
  @neighbours.retain(it => not requests.any(other => is_same_place(it, other)))
  @neighbours += requests
  current = @neighbours.filter(it => places_of(diary, it.booking).has(it.spot))
  mentioned = current + released
  @neighbours = @neighbours.flat_map(
    it => it.without(if current.has(it) { [] } else { spots_for(it.booking, mentioned) })
  )
}

// A question lapses with its answer, or with the place that it was about, so it's never taken for a
// later one.
pub fn Told.drop_lapsed_questions(edit self, diary: Diary) {
  open = @enquiries(diary.bookings)
    .filter(it => it.reply == :asked and not diary.grounds.marae.is_closed(it.request.spot))
  @questions.retain(question => open.any(it => question.is_about(it.request)))
}

pub fn Told.hear(edit self, update: Update) {
  @families[update.booking.id] = update.news
  @funerals[update.booking.id] = copy update.funerals
  _ = @new_places.swap_remove(update.booking.id)
  @warned.retain(id => id != update.booking.id)
  if update.warning is :owed | :given { @warned.push(update.booking.id) }
  if update.warning != :not_needed or update.booking.held is none {
    @reassured.retain(id => id != update.booking.id)
  }

  if update.warning == :lifted { @reassured.push(update.booking.id) }
  @unconfirmed[update.booking.id] = copy update.unconfirmed
  if not update.confirmed.is_empty() { @newly_confirmed.retain(id => id != update.booking.id) }
  if update.is_new_contact { @new_contacts.retain(id => id != update.booking.id) }
}

// Only a call tells a family that a neighbour hasn't confirmed, since its guests may be setting
// out.
pub fn Told.hear_by_answering(edit self, take update: Update) {
  known = @heard_unconfirmed(update.booking.id)
  update.unconfirmed.retain(spot => known.has(spot))
  @hear(update)
}

pub fn Call.is_about(self, id: BookingId) -> Bool {
  match @message {
    :family(said) => said.any(it => it.booking.id == id)
    :neighbour(_, wanted, released) =>
      wanted.any(it => it.request.booking == id) or released.any(it => it.booking == id)
  }
}
