// What each family knows about its booking, why it's owed a call, and what changes its knowledge.
// Only this file can change that.
import json { Json }
import ./booking { Booking, BookingId }
import ./cases { is_overtaken, must_move }
import ./diary { Diary }
import ./grounds { Grounds }
import ./news { News, news_of, unconfirmed_places }
import ./spot { Spot }
import ./tangihanga { TangihangaId }

// What a family was told of its own date along with an offer: that it can't go ahead then, or that
// the date is free again.
pub type OwnDate = unmentioned | warned | reassured

// What one booking's family last heard, and what has happened since that its news wouldn't show.
pub data Knowledge {
  // This is none until it's rung, or its booking changes.
  news: News? = none,
  own_date: OwnDate = :unmentioned,
  // The tangihanga whose own days its offer, or else its booking, was during.
  funerals: List<TangihangaId> = [],
  // The places that it was told a neighbour hadn't confirmed.
  unconfirmed: List<Spot> = [],
  // The places that it has been given since, by a yes or a correction. The family may be counting
  // on them, and what it heard wasn't about them.
  new_places: List<Spot> = [],
  // Whether the name or number to ring has changed since.
  is_new_contact: Bool = false,
  // Whether a neighbour has said yes since.
  is_newly_confirmed: Bool = false,
}

pub Knowledge is Json { omits_defaults = true }

pub const nothing_heard = Knowledge {}

pub type Families { by_booking: Map<BookingId, Knowledge> }
pub Families is Json

// A warning is lifted once what stopped the booking has gone, until its family has heard that.
pub type Warning = not_needed | owed | given | lifted

// All that there is to tell a family about one booking.
pub data Update {
  booking: Booking,
  heard: News,
  news: News,
  // The tangihanga whose own days its offer, or else its booking, is during.
  funerals: List<TangihangaId>,
  // Whether those days have come over what it's being asked about.
  is_overtaken: Bool,
  is_new_contact: Bool,
  // The places that it has been given since its contact heard that.
  new_places: List<Spot>,
  // Whether it can't go ahead where it was booked while an offer is held, and if its contact knows.
  warning: Warning,
  // Its places that a neighbour has yet to confirm, and those confirmed since the family last
  // heard.
  unconfirmed: List<Spot>,
  confirmed: List<Spot>,
}

pub fn Families.new(take by_booking: Map<BookingId, Knowledge> = Map()) -> Families {
  Families { by_booking }
}

pub fn Families.knowledge(self, id: BookingId) -> read Knowledge {
  @by_booking.get(id) else nothing_heard
}

// A family that we haven't rung believes that its booking stands.
pub fn Families.heard(self, booking: Booking) -> News {
  @knowledge(booking.id).news else :going_ahead(booking.spot)
}

// Whether a family knows that its booking can't go ahead in the place that it has now.
pub fn Families.is_warned(self, booking: Booking) -> Bool {
  known = @knowledge(booking.id)
  knows_it_is_off = booking.standing != :on and known.news is some(:waiting | :cancelled)
  (known.news == :must_move or knows_it_is_off or known.own_date == :warned)
    and known.new_places.is_empty()
}

// What each family has yet to hear.
pub fn Families.updates(self, diary: Diary, today: Int) -> List<Update> {
  claim every it in result { owns_up(it) }

  diary.bookings.filter_map(booking => {
    news = news_of(diary, booking, today)
    if not @is_owed_a_call(diary.grounds, booking, news, today) { return none }
    @update(diary.grounds, booking, news, today)
  })
}

// Whether it says so, if its news is of a place that a neighbour hasn't confirmed.
pub spec fn owns_up(update: Update) -> Bool {
  if update.news.place() is some(spot)
      and update.booking.lacks_yes_for(spot)
      and not update.booking.went_ahead {
    update.news is not :going_ahead(_) and update.unconfirmed.has(spot)
  }
}

// These are all the reasons to ring a family. Once its gathering has happened there's none, unless
// it still expects some other place.
fn Families.is_owed_a_call(
  self,
  grounds: Grounds,
  booking: Booking,
  news: News,
  today: Int,
) -> Bool {
  has_happened = news is :going_ahead(spot) and spot.span.has_passed(today)
  if has_happened and not @expects_a_place(booking, today) { return false }
  known = @knowledge(booking.id)
  @heard(booking) != news
    or known.is_new_contact
    or known.new_places.any(it => news.place() != it)
    or @has_missed_word_of_a_venue(grounds, booking, today)
    or @has_missed_word_of_own_date(grounds, booking, today)
    or (news is :offered(_, _) | :could_share and @has_missed_a_funeral(grounds, booking))
}

fn Families.expects_a_place(self, booking: Booking, today: Int) -> Bool {
  (@heard(booking).place() is some(spot) and not spot.span.has_passed(today))
    or @knowledge(booking.id).new_places.any(it => not it.span.has_passed(today))
}

fn Families.has_missed_word_of_a_venue(
  self,
  grounds: Grounds,
  booking: Booking,
  today: Int,
) -> Bool {
  not @confirmed_since(booking).is_empty()
    or @knowledge(booking.id).unconfirmed != unconfirmed_places(grounds, booking, today)
}

fn Families.confirmed_since(self, booking: Booking) -> List<Spot> {
  if not @knowledge(booking.id).is_newly_confirmed { return [] }
  booking.places().filter(spot => booking.yes_for(spot) is not none)
}

// A date that has passed isn't said to be free again.
fn Families.has_missed_word_of_own_date(
  self,
  grounds: Grounds,
  booking: Booking,
  today: Int,
) -> Bool {
  match @warning_for(grounds, booking, today) {
    :owed => true
    :lifted => not booking.has_passed(today)
    :not_needed | :given => false
  }
}

fn Families.warning_for(self, grounds: Grounds, booking: Booking, today: Int) -> Warning {
  if booking.held is none or booking.went_ahead { return :not_needed }
  is_stood_down = booking.standing != :on and booking.held != booking.spot
  if not is_stood_down and not must_move(grounds, booking, today) {
    return if booking.standing == :on and @is_warned(booking) { :lifted } else { :not_needed }
  }

  if @is_warned(booking) and not @knowledge(booking.id).is_new_contact { :given } else { :owed }
}

// Whether a funeral's own days have come over a family's offer, or else its booking, since that was
// last put to it.
pub fn Families.has_missed_a_funeral(self, grounds: Grounds, booking: Booking) -> Bool {
  claim if not result and booking.held is some(held) {
    every host in grounds.funerals_during(held) { was_put_to(self, booking, held, host) }
  }

  known = @knowledge(booking.id)
  was_asked = if booking.held is some(held) {
    known.news is some(:offered(spot, _)) and spot == held
  } else {
    known.news == :could_share
  }

  if not was_asked { return is_overtaken(grounds, booking) }
  grounds.funerals_during(booking.held else booking.spot).any(id => not known.funerals.has(id))
}

// Whether an offer was during a funeral's own days when the family was last rung about it, or, if
// it hasn't been, when it was first held.
pub spec fn was_put_to(
  families: Families,
  booking: Booking,
  held: Spot,
  host: TangihangaId,
) -> Bool {
  if families.heard(booking) is :offered(spot, _) and spot == held {
    families.knowledge(booking.id).funerals.has(host)
  } else {
    booking.offered_funerals.has(host)
  }
}

pub fn Families.update(self, grounds: Grounds, booking: Booking, news: News, today: Int) -> Update {
  claim result.booking == booking and result.heard == @heard(booking) and result.news == news

  known = @knowledge(booking.id)
  Update {
    booking,
    heard: @heard(booking),
    news,
    funerals: grounds.funerals_during(booking.held else booking.spot),
    is_overtaken: is_overtaken(grounds, booking) or @has_missed_a_funeral(grounds, booking),
    is_new_contact: known.is_new_contact,
    new_places: known.new_places,
    warning: @warning_for(grounds, booking, today),
    unconfirmed: unconfirmed_places(grounds, booking, today),
    confirmed: @confirmed_since(booking),
  }
}

// A family has been told an update. A new contact or a neighbour's yes that wasn't in it is still
// to be rung about.
pub fn Families.hear(edit self, update: Update) {
  edit known = @entry(update.booking.id)
  known = Knowledge {
    news: update.news,
    own_date: own_date_after(update, known.own_date),
    funerals: update.funerals,
    unconfirmed: update.unconfirmed,
    is_new_contact: known.is_new_contact and not update.is_new_contact,
    is_newly_confirmed: known.is_newly_confirmed and update.confirmed.is_empty(),
  }
}

// The good news is only given once, but it still counts through any later call about an offer.
fn own_date_after(update: Update, before: OwnDate) -> OwnDate {
  match update.warning {
    :owed | :given => :warned
    :lifted => :reassured
    :not_needed if before == :reassured and update.booking.held is not none => :reassured
    :not_needed => :unmentioned
  }
}

// A family has answered about a booking, which is given as it was before that, and so knows how it
// stands now. But only a call tells it that a neighbour hasn't confirmed, since its guests may be
// setting out.
pub fn Families.hear_by_answering(
  edit self,
  diary: Diary,
  before: Booking,
  is_no: Bool,
  today: Int,
) {
  booking = diary.booking(before.id) else panic("an answer loses no booking")
  old_news = if is_no { @old_news_of_own_date(diary.grounds, before, today) } else { none }
  var update = @update(diary.grounds, booking, old_news else news_of(diary, booking, today), today)
  update.unconfirmed.retain(spot => @knowledge(booking.id).unconfirmed.has(spot))
  @hear(update)
}

// A no only answers the offer. So a family that hasn't heard that its own date is free again, or is
// lost again since, still believes what it was last told of that.
fn Families.old_news_of_own_date(self, grounds: Grounds, booking: Booking, today: Int) -> News? {
  was_reassured = @knowledge(booking.id).own_date == :reassured
  match @warning_for(grounds, booking, today) {
    :lifted => :must_move
    :owed if booking.standing == :on and was_reassured => :going_ahead(booking.spot)
    else => none
  }
}

// The offers to these bookings are about to end with an answer, which may have come from just one
// of their contacts. The unaware haven't heard of a funeral that has come over their offer.
pub fn Families.note_answer(edit self, asked: [Booking], takes_offer: Bool, unaware: [BookingId]) {
  claim only_writes_down_beliefs(old self, self, asked)
  claim every it in asked { has_noted_answer(self, it, takes_offer) }

  for done, booking in asked {
    invariant only_writes_down_beliefs(old self, self, asked)
    invariant every it in asked[..done] { has_noted_answer(self, it, takes_offer) }

    @write_down_belief(booking)
    edit known = @entry(booking.id)
    if takes_offer and booking.held is some(held) { known.new_places.push(held) }

    // A yes that missed one funeral covers none, so each has to be put to the family afresh. Those
    // that it heard of before would otherwise pass for that.
    if unaware.has(booking.id) { known.funerals.clear() }
  }
}

spec fn only_writes_down_beliefs(before: Families, after: Families, asked: [Booking]) -> Bool {
  every id: BookingId {
    news = after.knowledge(id).news
    news == before.knowledge(id).news
      or any it in asked { it.id == id and news == before.heard(it) }
  }
}

spec fn has_noted_answer(families: Families, booking: Booking, takes_offer: Bool) -> Bool {
  known = families.knowledge(booking.id)
  known.news is not none
    and if takes_offer and booking.held is some(held) { known.new_places.has(held) }
}

// A booking has been corrected to another spot. Its family still believes what it did before, so
// a call is owed.
pub fn Families.note_correction(edit self, before: Booking, spot: Spot) {
  @write_down_belief(before)

  // News of where it's going ahead shows by itself whether it's out of date.
  if before.standing == :on and @heard(before) is not :going_ahead(_) | :awaiting_venue(_) {
    @entry(before.id).new_places.push(spot)
  }
}

pub fn Families.note_new_contact(edit self, id: BookingId) { @entry(id).is_new_contact = true }

pub fn Families.note_venue_yes(edit self, id: BookingId) { @entry(id).is_newly_confirmed = true }

// This is done as a booking moves, or a family that was never rung would seem to know of the move.
fn Families.write_down_belief(edit self, booking: Booking) {
  heard = @heard(booking)
  @entry(booking.id).news = heard
}

fn Families.entry(edit self, id: BookingId) -> edit Knowledge {
  @by_booking.get_or_insert(id, nothing_heard)
}
