// What we need of the neighbours, what they've been told, and so what they're to be asked for or
// given back.
import ./booking { Booking, BookingId, PartyId, Terms }
import ./diary { Diary }
import ./marae { Marae, Neighbour }
import ./span { day_of }
import ./spot { SpaceId, Spot, VenueId, home }

// What we need of a neighbour. It has its own copy of the title, so that the spaces can still be
// given back if the booking is deleted.
pub data Request { booking: BookingId, title: Text, guests: Int, spot: Spot, is_firm: Bool }

pub type Reply = not_asked | asked | confirmed

// A place that a booking has at a neighbour, or that's held for it, and what they've said to it.
pub data Enquiry { request: Request, party: PartyId, reply: Reply }

// What a neighbour has yet to answer, and the day when it was last asked. An older diary has no
// day.
pub data Question { booking: BookingId, terms: Terms, day: Int? }

// What the neighbours have been asked to keep for us, and what they've yet to answer.
pub data Neighbours { keeping: List<Request> = [], questions: List<Question> = [] }

pub fn Neighbours.enquiries(self, bookings: [Booking]) -> List<Enquiry> {
  claim every it in bookings { are_open_if_unconfirmed(it, result) }

  bookings.flat_map(booking => @enquiries_for(booking))
}

fn Neighbours.enquiries_for(self, booking: Booking) -> List<Enquiry> {
  claim are_open_if_unconfirmed(booking, result)

  requests_for(booking)
    .map(request => Enquiry { request, party: booking.party, reply: @reply_to(booking, request) })
}

spec fn are_open_if_unconfirmed(booking: Booking, enquiries: [Enquiry]) -> Bool {
  (if booking.is_unconfirmed() { has_open(enquiries, booking.id, booking.spot) })
    and if booking.held is some(held) and booking.lacks_yes_for(held) {
      has_open(enquiries, booking.id, held)
    }
}

pub spec fn has_open(enquiries: [Enquiry], id: BookingId, spot: Spot) -> Bool {
  any it in enquiries {
    it.request.booking == id and it.request.spot == spot and it.reply != :confirmed
  }
}

// A neighbour answers for one case at a time, and for its offer apart from what it has booked.
pub fn by_answer(enquiries: [Enquiry]) -> List<List<Enquiry>> {
  var groups = Map<(PartyId, VenueId, Bool), List<Enquiry>>()
  for it in enquiries {
    groups.get_or_insert((it.party, it.request.spot.venue, it.request.is_firm), []).push(it)
  }

  groups.values()
}

fn Neighbours.reply_to(self, booking: Booking, request: Request) -> Reply {
  if not booking.lacks_yes_for(request.spot) { return :confirmed }
  if @questions.any(it => it.is_about(request)) { :asked } else { :not_asked }
}

fn Question.is_about(self, request: Request) -> Bool {
  @booking == request.booking and @terms.covers(request.spot, request.guests)
}

pub fn Request.terms(self) -> Terms { Terms { spot: @spot, guests: @guests } }

fn requests_for(booking: Booking) -> List<Request> {
  claim every it in result {
    it.booking == booking.id
      and (booking.held == it.spot or (booking.standing == :on and booking.spot == it.spot))
  }

  claim if booking.standing == :on and booking.spot.venue != home {
    any it in result { it.spot == booking.spot }
  }

  claim if booking.held is some(held) and held.venue != home {
    any it in result { it.spot == held }
  }

  (title, guests) = (booking.gathering.title, booking.gathering.needs.guests)
  var requests = List<Request>()
  if booking.standing == :on {
    requests.push(Request { booking: booking.id, title, guests, spot: booking.spot, is_firm: true })
  }

  if booking.held is some(spot) and not requests.any(it => it.spot == spot) {
    requests.push(Request { booking: booking.id, title, guests, spot, is_firm: false })
  }

  requests.filter(it => it.spot.venue != home)
}

// What a call to one neighbour has to ask for or confirm.
pub fn Neighbours.to_ask(
  self,
  marae: Marae,
  neighbour: Neighbour,
  needed: [Enquiry],
  today: Int,
) -> List<Enquiry> {
  needed.filter(
    it => may_be_keeping(marae, neighbour, it.request, today)
      and @is_owed(it, today)
      and not marae.is_closed(it.request.spot)
  )
}

pub spec fn is_to_be_asked(
  marae: Marae,
  neighbours: Neighbours,
  neighbour: Neighbour,
  enquiry: Enquiry,
  today: Int,
) -> Bool {
  enquiry.reply != :confirmed
    and may_be_keeping(marae, neighbour, enquiry.request, today)
    and not marae.is_closed(enquiry.request.spot)
    and every it in neighbours.questions {
      it.booking != enquiry.request.booking or it.day != today
    }
}

// One who has been asked is chased the next day. It only hears of the family's yes after its own.
fn Neighbours.is_owed(self, enquiry: Enquiry, today: Int) -> Bool {
  request = enquiry.request
  match enquiry.reply {
    :not_asked => true
    :asked => not @questions.any(it => it.is_about(request) and it.day == today)
      or not @keeping.any(it => Request { ..it, is_firm: request.is_firm } == request)
    :confirmed => not @keeping.has(request)
  }
}

// They don't need to hear about a time that has passed, or that they've said is closed. If only
// some of it is closed, they may still be keeping the rest.
fn may_be_keeping(marae: Marae, neighbour: Neighbour, request: Request, today: Int) -> Bool {
  request.spot.venue == neighbour.id
    and not request.spot.span.has_passed(today)
    and not marae.is_wholly_closed(request.spot)
}

// And what it has to give back.
pub fn Neighbours.to_give_back(
  self,
  diary: Diary,
  neighbour: Neighbour,
  today: Int,
) -> List<Request> {
  claim every it in result { is_unwanted(diary, it) }
  claim has_all_unwanted(diary, self, neighbour, today, result)

  marae = diary.grounds.marae
  kept = @keeping.filter(it => may_be_keeping(marae, neighbour, it, today))
  parts = unwanted_parts(diary, kept)
  prove has_all_unwanted(diary, self, neighbour, today, parts)

  parts.filter(it => may_be_keeping(marae, neighbour, it, today))
}

pub spec fn has_all_unwanted(
  diary: Diary,
  neighbours: Neighbours,
  neighbour: Neighbour,
  today: Int,
  released: [Request],
) -> Bool {
  every kept in neighbours.keeping {
    every space in kept.spot.spaces {
      every slot in kept.spot.span.first..=kept.spot.span.last {
        if is_kept_in_vain(diary, neighbour, kept, space, slot, today) {
          any it in released { it.booking == kept.booking and it.spot.uses(space, slot) }
        }
      }
    }
  }
}

spec fn is_kept_in_vain(
  diary: Diary,
  neighbour: Neighbour,
  kept: Request,
  space: SpaceId,
  slot: Int,
  today: Int,
) -> Bool {
  kept.spot.venue == neighbour.id
    and day_of(slot) >= today
    and (every it in diary.grounds.marae.neighbours {
      every closed in it.closed { not closed.uses(space, slot) }
    })
    and not is_needed(diary, kept.booking, space, slot)
}

spec fn is_needed(diary: Diary, id: BookingId, space: SpaceId, slot: Int) -> Bool {
  any it in diary.bookings {
    it.id == id
      and ((it.standing == :on and it.spot.uses(space, slot))
        or (it.held is some(held) and held.uses(space, slot)))
  }
}

pub spec fn is_unwanted(diary: Diary, request: Request) -> Bool {
  every it in diary.bookings { it.id != request.booking or not it.blocks(request.spot) }
}

// The parts of what a neighbour is keeping that their bookings no longer have. Where a booking and
// its offer overlapped, that's only given once.
fn unwanted_parts(diary: Diary, kept: [Request]) -> List<Request> {
  claim every part in result { is_unwanted(diary, part) }
  claim every part in result {
    any it in kept { part.spot.venue == it.spot.venue }
  }

  claim every it in kept { is_accounted_for(diary, it, result) }

  var parts = List<Request>()
  for done, request in kept {
    invariant every it in kept[..done] { is_accounted_for(diary, it, parts) }

    parts += request.without(places_of(diary, request.booking) + spots_for(request.booking, parts))
  }

  parts
}

spec fn is_accounted_for(diary: Diary, kept: Request, parts: [Request]) -> Bool {
  every space in kept.spot.spaces {
    every slot in kept.spot.span.first..=kept.spot.span.last {
      is_needed(diary, kept.booking, space, slot)
        or any it in parts { it.booking == kept.booking and it.spot.uses(space, slot) }
    }
  }
}

fn Request.without(self, others: [Spot]) -> List<Request> {
  @spot.without_any(others).map(spot => Request { ..self, spot })
}

fn places_of(diary: Diary, id: BookingId) -> List<Spot> { diary.booking(id)?.places() else [] }

fn spots_for(id: BookingId, requests: [Request]) -> List<Spot> {
  requests.filter(it => it.booking == id).map(it => it.spot)
}

// A neighbour has been rung. Whatever it hasn't confirmed now counts as asked today.
pub fn Neighbours.hear(
  edit self,
  diary: Diary,
  wanted: [Enquiry],
  released: [Request],
  today: Int,
) {
  requests = wanted.map(it => it.request)
  @note_kept(diary, requests, released)
  @questions.retain(
    it => not spots_for(it.booking, requests).has(it.terms.spot)
      and not spots_for(it.booking, released).any(spot => spot.clashes_with(it.terms.spot))
  )
  @questions += wanted
    .filter(it => it.reply != :confirmed)
    .map(it => Question { booking: it.request.booking, terms: it.request.terms(), day: today })
}

// Of a place that a booking has left, a neighbour goes on keeping just what hasn't been given back
// or asked for as part of another.
fn Neighbours.note_kept(edit self, diary: Diary, requests: [Request], released: [Request]) {
  @keeping.retain(it => not requests.any(other => is_same_place(it, other)))
  @keeping += requests
  current = @keeping.filter(it => places_of(diary, it.booking).has(it.spot))
  mentioned = current + released
  @keeping = @keeping.flat_map(
    it => it.without(if current.has(it) { [] } else { spots_for(it.booking, mentioned) })
  )
}

fn is_same_place(a: Request, b: Request) -> Bool { a.booking == b.booking and a.spot == b.spot }

// A question lapses with its answer, or with the place that it was about, so it's never taken for a
// later one.
pub fn Neighbours.drop_lapsed_questions(edit self, diary: Diary) {
  open = @enquiries(diary.bookings)
    .filter(it => it.reply == :asked and not diary.grounds.marae.is_closed(it.request.spot))
  @questions.retain(question => open.any(it => question.is_about(it.request)))
}
