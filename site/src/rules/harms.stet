// What must never happen to anyone, stated for one space at one moment. None of this leans on the
// diary's own tests for a clash, so a slip in those couldn't hide here.
import ./alternatives { alternatives }
import ./booking { Booking, BookingId, Gathering, Terms, has_yes }
import ./calls { Told, calls_to_make, passes_on }
import ./cases {
  Case, has_passed_unconfirmed, is_displaced, is_over, moved_together, nobody_is_forgotten, queue,
  together_or_flagged, trouble,
}
import ./desk { Correction, Desk }
import ./diary { Diary, Move, Taken, enters_only_where_allowed }
import ./families { Update, was_put_to }
import ./grounds { Grounds }
import ./marae { Neighbour }
import ./neighbours { Request, has_open }
import ./news { News, news_of, unconfirmed_places }
import ./objection { keeps_the_rules }
import ./span { day_of }
import ./spot { SpaceId, Spot, home }
import ./tangihanga { Tangihanga, TangihangaId }
import ./weekly { Weeks, add_weekly }

spec fn covers(spot: Spot, space: SpaceId, slot: Int) -> Bool {
  spot.spaces.has(space) and spot.span.first <= slot <= spot.span.last
}

spec fn is_offered(booking: Booking, space: SpaceId, slot: Int) -> Bool {
  booking.held is some(held) and covers(held, space, slot)
}

spec fn is_booked(booking: Booking, space: SpaceId, slot: Int) -> Bool {
  booking.standing == :on and covers(booking.spot, space, slot)
}

spec fn is_set_aside(grounds: Grounds, space: SpaceId, slot: Int) -> Bool {
  any it in grounds.tangihanga {
    it.spaces.has(space) and it.span.first - it.preparation <= slot <= it.span.last + it.clearing
  }
}

// A grieving whānau never finds that one of its spaces is on offer, even while it's being prepared.
pub proof fn nothing_set_aside_is_on_offer(
  diary: Diary,
  booking: Booking,
  space: SpaceId,
  slot: Int,
) {
  require diary.bookings.has(booking) and is_offered(booking, space, slot)
  claim not is_set_aside(diary.grounds, space, slot)
}

// Nor that a booking has newly been put in one, by a change that wasn't marked as taken beforehand.
pub proof fn nothing_set_aside_is_newly_booked(
  before: Diary,
  after: Diary,
  booking: Booking,
  space: SpaceId,
  slot: Int,
) {
  require enters_only_where_allowed(before, after)
  require after.bookings.has(booking) and is_booked(booking, space, slot)
  require is_set_aside(after.grounds, space, slot)
  claim any it in before.bookings { it.id == booking.id and is_booked(it, space, slot) }
}

// No family is even shown a space that's set aside, or that another has booked or on offer.
pub proof fn nothing_taken_is_suggested(
  diary: Diary,
  case: Case,
  chosen: [Booking],
  today: Int,
  space: SpaceId,
  slot: Int,
) {
  claim if alternatives(diary, case, chosen, today) returns found {
    every option in found {
      every move in option.moves {
        if covers(move.spot, space, slot) {
          not is_set_aside(diary.grounds, space, slot) and every it in diary.bookings {
            it.id == move.booking or not (is_offered(it, space, slot) or is_booked(it, space, slot))
          }
        }
      }
    }
  }
}

// No group is shown another date that has a moment when it's already meeting, or may be.
pub proof fn no_group_is_suggested_its_own_time(
  diary: Diary,
  case: Case,
  chosen: [Booking],
  today: Int,
  other: Booking,
  space: SpaceId,
  slot: Int,
) {
  require diary.bookings.has(other) and every it in chosen { it.id != other.id }
  require is_booked(other, space, slot) or is_offered(other, space, slot)

  claim if alternatives(diary, case, chosen, today) returns found {
    every option in found {
      every at, move in option.moves {
        moving = chosen[at]
        if moving.gathering.title == other.gathering.title
            and moving.gathering.contact == other.gathering.contact
            and move.spot.span != moving.spot.span {
          slot < move.spot.span.first or move.spot.span.last < slot
        }
      }
    }
  }
}

// An extension frees nothing. It adds that tangihanga's spaces for the next morning, afternoon,
// evening and night after its clearing up, and takes nothing else from anyone.
pub proof fn an_extension_adds_just_a_day(
  grounds: Grounds,
  tangihanga: Tangihanga,
  space: SpaceId,
  slot: Int,
) {
  require grounds.tangihanga.has(tangihanga)

  spec end = tangihanga.span.last + tangihanga.clearing
  claim if extended(grounds, tangihanga.id) returns after {
    is_set_aside(after, space, slot)
      == (is_set_aside(grounds, space, slot)
        or (tangihanga.spaces.has(space) and end < slot <= end + 4))
  }
}

fn extended(grounds: Grounds, id: TangihangaId) -> Grounds {
  var after = copy grounds
  after.extend(id)
  after
}

// Two families are never given the same space at once, whether it's offered or booked.
pub proof fn nothing_is_promised_twice(
  diary: Diary,
  a: Booking,
  b: Booking,
  space: SpaceId,
  slot: Int,
) {
  require diary.bookings.has(a) and diary.bookings.has(b) and a != b
  require is_offered(a, space, slot) or is_booked(a, space, slot)
  claim not is_offered(b, space, slot) and not is_booked(b, space, slot)
}

// Whatever is done to the links, two that have moved apart and are still linked are still flagged.
pub proof fn linking_clears_no_flag(
  diary: Diary,
  id: BookingId,
  others: [BookingId],
  today: Int,
  a: Booking,
  b: Booking,
  a_now: Booking,
  b_now: Booking,
) {
  require diary.bookings.has(a) and diary.bookings.has(b) and a.party == b.party
  require day_of(a.spot.span.last) >= today and day_of(b.spot.span.last) >= today
  require not moved_together(a, b)

  spec after = relinked(diary, id, others)

  require after.bookings.has(a_now) and after.bookings.has(b_now)
  require a_now.id == a.id and b_now.id == b.id and a_now.party == b_now.party

  claim any case in queue(after, today) {
    case.is_flagged and case.bookings.has(a_now) and case.bookings.has(b_now)
  }

  together_or_flagged(after, today, a_now, b_now)
}

fn relinked(diary: Diary, id: BookingId, others: [BookingId]) -> Diary {
  var after = copy diary
  after.link_with(id, others)
  after
}

// No guests are left to turn up, at any moment, to a space that they can't have.
pub proof fn nobody_turns_up_in_vain(
  grounds: Grounds,
  booking: Booking,
  today: Int,
  space: SpaceId,
  slot: Int,
) {
  require is_booked(booking, space, slot) and day_of(slot) >= today

  spec is_closed = any it in grounds.marae.neighbours {
    any spot in it.closed { covers(spot, space, slot) }
  }

  spec is_mourning = any it in grounds.tangihanga {
    it.span.first - it.preparation <= slot <= it.span.last + it.clearing
  }

  spec may_share = grounds.marae.tikanga.may_share.has(booking.gathering.needs.kind)

  require is_set_aside(grounds, space, slot)
    or if booking.spot.venue == home { is_mourning and not may_share } else { is_closed }

  claim is_displaced(grounds, booking, today)
}

// Unless the last thing that a family heard was a warning about this very place, a displaced
// booking has a call on the list.
pub proof fn the_displaced_are_warned(diary: Diary, told: Told, today: Int, booking: Booking) {
  require diary.bookings.has(booking) and booking.held is none
  require is_displaced(diary.grounds, booking, today)

  spec warning = told.families.update(diary.grounds, booking, :must_move, today)
  spec is_news = told.families.heard(booking) != :must_move
    or not told.families.knowledge(booking.id).new_places.is_empty()
  claim if is_news and calls_to_make(diary, told, today) returns calls {
    any call in calls { passes_on(call, warning) }
  }

  // The warning names no place, so it can't pass for news of one that has been given since.
  prove news_of(diary, booking, today) == :must_move
  prove told.families.knowledge(booking.id).new_places.is_empty()
    or not told.families.knowledge(booking.id).new_places.all(it => News.must_move.place() == it)
}

// Nothing is held for a family without its being told what, and of each funeral that it's during,
// or being on the list to be told.
pub proof fn every_offer_is_passed_on(
  diary: Diary,
  told: Told,
  today: Int,
  booking: Booking,
  held: Spot,
) {
  require diary.bookings.has(booking) and booking.held == held
  require not diary.has_passed_offer(booking.party, today)

  spec offer = News.offered(held, any it in diary.grounds.tangihanga { it.is_during(held) })
  spec is_news = told.families.heard(booking) != offer
    or any host in diary.grounds.funerals_during(held) {
      not was_put_to(told.families, booking, held, host)
    }

  claim if is_news and calls_to_make(diary, told, today) returns calls {
    any call in calls {
      passes_on(call, told.families.update(diary.grounds, booking, offer, today))
    }
  }
}

// Once any of an offer has passed, each of its families is asked whether it went ahead.
pub proof fn every_passed_offer_is_asked_about(
  diary: Diary,
  told: Told,
  today: Int,
  booking: Booking,
  held: Spot,
) {
  require diary.bookings.has(booking) and booking.held == held
  require diary.has_passed_offer(booking.party, today)

  spec question = told.families.update(diary.grounds, booking, :offer_passed(held), today)
  claim if told.families.heard(booking) != question.news
      and calls_to_make(diary, told, today) returns calls {
    any call in calls { passes_on(call, question) }
  }
}

// Whatever the last contact heard, a new one is told how things stand.
pub proof fn a_new_contact_is_rung(diary: Diary, told: Told, today: Int, booking: Booking) {
  require diary.bookings.has(booking) and told.families.knowledge(booking.id).is_new_contact
  require not is_over(diary.grounds, booking, today)

  spec update = told.families.update(diary.grounds, booking, news_of(diary, booking, today), today)
  claim if calls_to_make(diary, told, today) returns calls {
    any call in calls { passes_on(call, update) }
  }
}

// An offer never stands in for the warning that a booking can't go ahead where it is.
pub proof fn no_offer_replaces_the_warning(diary: Diary, told: Told, today: Int, booking: Booking) {
  require diary.bookings.has(booking) and booking.held is not none and not booking.went_ahead

  spec heard = told.families.heard(booking)

  require is_displaced(diary.grounds, booking, today)
    or (booking.standing != :on and booking.held != booking.spot)
  require told.families.knowledge(booking.id).is_new_contact
    or not told.families.knowledge(booking.id).new_places.is_empty()
    or (heard != :must_move
      and told.families.knowledge(booking.id).own_date != :warned
      and (booking.standing == :on or heard is not :waiting | :cancelled))

  spec update = told.families.update(diary.grounds, booking, news_of(diary, booking, today), today)
  claim if calls_to_make(diary, told, today) returns calls {
    update.warning == :owed and any call in calls { passes_on(call, update) }
  }
}

// Nor does it stand in for the news that a family has its own place back.
pub proof fn a_regained_place_is_passed_on(diary: Diary, told: Told, today: Int, booking: Booking) {
  require diary.bookings.has(booking) and booking.standing == :on and not booking.went_ahead
  require day_of(booking.spot.span.last) >= today
  require diary.grounds.allows(booking.gathering.needs.kind, booking.spot)
  require told.families.heard(booking) == :must_move
    or (booking.held is not none and told.families.knowledge(booking.id).own_date == :warned)
  require told.families.knowledge(booking.id).new_places.is_empty()

  spec update = told.families.update(diary.grounds, booking, news_of(diary, booking, today), today)
  claim if calls_to_make(diary, told, today) returns calls {
    update.news != :must_move
      and (booking.held is none or update.warning == :lifted)
      and any call in calls { passes_on(call, update) }
  }
}

// Once a booking has passed without its neighbour's yes, its family is asked whether it went ahead.
pub proof fn what_passed_unconfirmed_is_asked_about(
  diary: Diary,
  told: Told,
  today: Int,
  booking: Booking,
) {
  require diary.bookings.has(booking) and has_passed_unconfirmed(diary.grounds, booking, today)

  spec question =
    told.families.update(diary.grounds, booking, :passed_unconfirmed(booking.spot), today)
  claim if told.families.heard(booking) != question.news
      and calls_to_make(diary, told, today) returns calls {
    any call in calls { passes_on(call, question) }
  }
}

// No family is left expecting a place that it was promised or offered, or agreed to, and no longer
// has.
pub proof fn nobody_counts_on_a_lost_place(
  diary: Diary,
  told: Told,
  today: Int,
  booking: Booking,
  spot: Spot,
  is_alongside: Bool,
) {
  spec heard = told.families.heard(booking)

  require diary.bookings.has(booking) and day_of(spot.span.last) >= today
  require heard == :going_ahead(spot)
    or heard == :awaiting_venue(spot)
    or heard == :offered(spot, is_alongside)
    or heard == :offer_passed(spot)
    or told.families.knowledge(booking.id).new_places.has(spot)
  require booking.held != spot and not (booking.standing == :on and booking.spot == spot)

  claim if calls_to_make(diary, told, today) returns calls {
    any call in calls {
      passes_on(
        call,
        told.families.update(diary.grounds, booking, news_of(diary, booking, today), today),
      )
    }
  }
}

// No neighbour is left keeping a space that we don't need, at any moment that it hasn't closed.
pub proof fn nothing_is_kept_for_nobody(
  diary: Diary,
  told: Told,
  today: Int,
  neighbour: Neighbour,
  kept: Request,
  space: SpaceId,
  slot: Int,
) {
  require diary.grounds.marae.neighbours.has(neighbour) and kept.spot.venue == neighbour.id
  require told.neighbours.keeping.has(kept)
    and covers(kept.spot, space, slot)
    and day_of(slot) >= today
  require every it in diary.grounds.marae.neighbours {
    every spot in it.closed { not covers(spot, space, slot) }
  }

  require every it in diary.bookings {
    it.id != kept.booking or not (is_booked(it, space, slot) or is_offered(it, space, slot))
  }

  claim if calls_to_make(diary, told, today) returns calls {
    any call in calls {
      call.phone == neighbour.phone
        and call.message is :neighbour(_, _, released)
        and any it in released { it.booking == kept.booking and covers(it.spot, space, slot) }
    }
  }
}

// Nor is it told to let go of a space, at any moment, that the booking still has or is offered.
pub proof fn nothing_still_needed_is_given_back(
  diary: Diary,
  told: Told,
  today: Int,
  booking: Booking,
  space: SpaceId,
  slot: Int,
) {
  require diary.bookings.has(booking)
  require is_booked(booking, space, slot) or is_offered(booking, space, slot)

  claim if calls_to_make(diary, told, today) returns calls {
    every call in calls {
      if call.message is :neighbour(_, _, released) {
        every it in released { it.booking != booking.id or not covers(it.spot, space, slot) }
      }
    }
  }
}

// A family that never agreed to share, and loses the offer that it had instead, is back in the
// queue, however late it is.
pub proof fn a_lost_offer_reopens_its_case(diary: Diary, today: Int, booking: Booking) {
  require diary.bookings.has(booking) and booking.standing == :on and booking.held is none
  require booking.was_offered and not booking.went_ahead
  require any it in diary.grounds.tangihanga {
    it.is_during(booking.spot) and not booking.has_agreed_to(it)
  }

  claim any case in queue(diary, today) { case.bookings.has(booking) and case.stage == :to_decide }
}

// A family that can't have its place isn't dropped from the queue just because its date goes by.
pub proof fn waiting_clears_no_case(diary: Diary, today: Int, later: Int, booking: Booking) {
  spec saved = noted(diary, today)

  require saved.bookings.has(booking) and booking.standing == :on and not booking.went_ahead
  require day_of(booking.spot.span.last) >= today and is_displaced(saved.grounds, booking, today)

  claim any case in queue(saved, later) {
    case.bookings.has(booking) and (case.stage == :to_decide or case.stage == :held)
  }

  nobody_is_forgotten(saved, later, booking)
}

// Nor by anything that's done afterward to a tangihanga, the tikanga or the places.
pub proof fn no_later_change_clears_a_case(
  diary: Diary,
  today: Int,
  grounds: Grounds,
  later: Int,
  booking: Booking,
  now: Booking,
) {
  spec saved = noted(diary, today)

  require saved.bookings.has(booking) and grounds.next_id >= saved.grounds.next_id
  require not booking.went_ahead and is_displaced(saved.grounds, booking, today)
  require today <= day_of(booking.spot.span.last) < later

  spec after = changed_to(saved, grounds, later)

  require after.bookings.has(now) and now.id == booking.id

  claim any case in queue(after, later) {
    case.bookings.has(now) and (case.stage == :to_decide or case.stage == :held)
  }

  what_was_turned_away_stays(saved, grounds, later, booking, now)
}

// However many changes there have been, since none of them forgets that it was barred.
pub proof fn what_was_turned_away_stays(
  diary: Diary,
  grounds: Grounds,
  today: Int,
  booking: Booking,
  now: Booking,
) {
  require diary.bookings.has(booking) and grounds.next_id >= diary.grounds.next_id
  require booking.standing == :on and booking.was_barred and not booking.went_ahead
  require day_of(booking.spot.span.last) < today

  spec after = changed_to(diary, grounds, today)

  require after.bookings.has(now) and now.id == booking.id

  claim any case in queue(after, today) {
    case.bookings.has(now) and (case.stage == :to_decide or case.stage == :held)
  }

  nobody_is_forgotten(after, today, now)
}

// The diary as the page saves it after any change.
fn noted(diary: Diary, today: Int) -> Diary {
  var after = copy diary
  after.note_barred(today)
  after
}

// Whatever is changed, no family is left with an offer to come that the community wouldn't make
// now.
pub proof fn no_offer_outlives_the_rules(
  diary: Diary,
  grounds: Grounds,
  today: Int,
  booking: Booking,
  held: Spot,
) {
  require grounds.next_id >= diary.grounds.next_id
  require changed_to(diary, grounds, today).bookings.has(booking) and booking.held == held
  require day_of(held.span.last) >= today
  claim keeps_the_rules(grounds.marae, booking, held, today)
}

fn changed_to(diary: Diary, grounds: Grounds, today: Int) -> Diary {
  var after = copy diary
  after.change_grounds(grounds, today)
  after
}

// No family is settled on the grounds, at any moment of a funeral, unless it agreed to the funeral.
pub proof fn nobody_is_settled_beside_a_funeral_unasked(
  diary: Diary,
  today: Int,
  booking: Booking,
  host: Tangihanga,
  space: SpaceId,
  slot: Int,
) {
  require diary.bookings.has(booking) and is_booked(booking, space, slot) and day_of(slot) >= today
  require diary.grounds.tangihanga.has(host) and host.span.first <= slot <= host.span.last
  require booking.spot.venue == home and not booking.beside_funerals.has(host.id)

  claim any case in queue(diary, today) {
    case.bookings.has(booking) and (case.stage == :to_decide or case.stage == :held)
  }

  // It's still to come, and hasn't agreed to share the grounds with this host.
  prove not is_over(diary.grounds, booking, today)
  prove host.is_during(booking.spot) and not booking.has_agreed_to(host)
}

// Whatever the grounds have become, a gathering that went ahead is never to be decided again.
pub proof fn what_went_ahead_stays_over(diary: Diary, today: Int, booking: Booking) {
  require booking.went_ahead and day_of(booking.spot.span.last) < today
  require booking.standing == :on and booking.held is none
  claim every case in queue(diary, today) { not case.bookings.has(booking) }
}

// A family that has said that it still needs a date is to be decided, however long that takes.
pub proof fn nobody_who_needs_a_date_is_dropped(diary: Diary, today: Int, booking: Booking) {
  require diary.bookings.has(booking) and booking.standing == :on and booking.held is none
  require booking.needs_date and not booking.went_ahead
  claim any case in queue(diary, today) { case.bookings.has(booking) and case.stage == :to_decide }
}

// No correction makes a displaced gathering count as having happened, unless the secretary says so.
pub proof fn no_correction_ends_a_case(
  desk: Desk,
  booking: Booking,
  correction: Correction,
  taken: Taken,
  today: Int,
) {
  require desk.diary.bookings.has(booking) and is_displaced(desk.diary.grounds, booking, today)
  claim if corrected(desk, booking.id, correction, taken, today) returns after {
    every it in after.bookings { it.id != booking.id or not is_over(after.grounds, it, today) }
  }

  nobody_is_forgotten(desk.diary, today, booking)
}

fn corrected(desk: Desk, id: BookingId, correction: Correction, taken: Taken, today: Int) -> Diary {
  var after = copy desk
  after.correct(id, correction, taken, today)
  after.diary
}

// Whether a neighbour has said yes to this many guests, in one of its spaces at one moment.
spec fn is_welcome(booking: Booking, space: SpaceId, slot: Int) -> Bool {
  (booking.spot_yes is some(yes) and takes_in(booking, yes, space, slot))
    or (booking.held_yes is some(yes) and takes_in(booking, yes, space, slot))
}

spec fn takes_in(booking: Booking, yes: Terms, space: SpaceId, slot: Int) -> Bool {
  has_yes(booking, yes)
    and covers(yes.spot, space, slot)
    and booking.gathering.needs.guests <= yes.guests
}

// A booking that a neighbour hasn't said yes to, at any moment of it, is never settled or out of
// the queue, whatever the day, unless it's said to have gone ahead.
pub proof fn nobody_is_settled_where_they_arent_expected(
  diary: Diary,
  today: Int,
  booking: Booking,
  space: SpaceId,
  slot: Int,
) {
  require diary.bookings.has(booking) and is_booked(booking, space, slot)
  require booking.spot.venue != home and not is_welcome(booking, space, slot)
  require not booking.went_ahead
  claim any case in queue(diary, today) {
    case.bookings.has(booking) and case.stage is :to_decide | :held | :venue
  }
}

// No call tells a family of such a place as if it had it.
pub proof fn nobody_is_promised_what_a_neighbour_hasnt(
  diary: Diary,
  told: Told,
  today: Int,
  update: Update,
  spot: Spot,
  space: SpaceId,
  slot: Int,
) {
  require update.news.place() == spot and spot.venue != home and covers(spot, space, slot)
  require not is_welcome(update.booking, space, slot) and not update.booking.went_ahead
  claim if calls_to_make(diary, told, today) returns calls {
    every call in calls {
      if passes_on(call, update) {
        update.news is not :going_ahead(_) and update.unconfirmed.has(spot)
      }
    }
  }
}

// And no family that's offered one, or is to go to one, is left unaware that it's unconfirmed.
pub proof fn nobody_sets_out_unwarned_for_a_neighbour(
  diary: Diary,
  told: Told,
  today: Int,
  booking: Booking,
  spot: Spot,
  space: SpaceId,
  slot: Int,
) {
  require diary.bookings.has(booking) and not booking.went_ahead
  require booking.held == spot
    or (booking.standing == :on
      and booking.spot == spot
      and trouble(diary.grounds, booking, today) is none)
  require spot.venue != home and covers(spot, space, slot) and not is_welcome(booking, space, slot)
  require not told.families.knowledge(booking.id).unconfirmed.has(spot)

  spec update = told.families.update(diary.grounds, booking, news_of(diary, booking, today), today)
  claim if calls_to_make(diary, told, today) returns calls {
    update.unconfirmed.has(spot) and any call in calls { passes_on(call, update) }
  }

  // No yes covers the place, so it's among those that the family has to hear are unconfirmed.
  prove booking.lacks_yes_for(spot)
  prove unconfirmed_places(diary.grounds, booking, today).has(spot)
}

// A neighbour that has yet to answer is on the list on each day that it hasn't been asked.
pub proof fn no_neighbour_is_left_unasked(
  diary: Diary,
  told: Told,
  today: Int,
  neighbour: Neighbour,
  booking: Booking,
  spot: Spot,
  space: SpaceId,
  slot: Int,
) {
  require diary.bookings.has(booking) and diary.grounds.marae.neighbours.has(neighbour)
  require booking.held == spot or (booking.standing == :on and booking.spot == spot)
  require spot.venue == neighbour.id and not diary.grounds.marae.is_closed(spot)
  require covers(spot, space, slot)
    and day_of(slot) >= today
    and not is_welcome(booking, space, slot)
  require every it in told.neighbours.questions { it.booking != booking.id or it.day != today }

  claim if told.neighbours.enquiries(diary.bookings) returns _
      and calls_to_make(diary, told, today) returns calls {
    any call in calls {
      call.phone == neighbour.phone
        and call.message is :neighbour(_, wanted, _)
        and has_open(wanted, booking.id, spot)
    }
  }

  // It has an enquiry that's unanswered, about a place that the neighbour may be keeping.
  prove booking.lacks_yes_for(spot) and not diary.grounds.marae.is_wholly_closed(spot)
  prove has_open(told.neighbours.enquiries(diary.bookings), booking.id, spot)
}

// No two weeks that are entered together are linked, whatever was chosen for the first.
pub proof fn no_week_is_tied_to_another(
  diary: Diary,
  gathering: Gathering,
  first: Spot,
  weeks: Weeks,
  linked: [BookingId],
  taken: Taken,
) {
  claim if with_weeks(diary, gathering, first, weeks, linked, taken) returns after {
    every later in diary.bookings.size..after.bookings.size {
      every earlier in diary.bookings.size..later {
        after.bookings[earlier].party != after.bookings[later].party
      }
    }
  }
}

fn with_weeks(
  diary: Diary,
  gathering: Gathering,
  first: Spot,
  weeks: Weeks,
  linked: [BookingId],
  taken: Taken,
) -> Diary {
  var after = copy diary
  add_weekly(edit after, gathering, first, weeks, linked, taken)
  after
}

pub type Change = correct(Correction, Taken, went_ahead: Bool) | move(List<Move>) | cancel | delete

// So whatever becomes of one week, no family finds that another has changed, unless the secretary
// links the two.
pub proof fn one_week_leaves_another_alone(
  desk: Desk,
  week: Booking,
  other_at: Int,
  change: Change,
  today: Int,
) {
  require desk.diary.bookings.has(week) and 0 <= other_at < desk.diary.bookings.size

  spec other = desk.diary.bookings[other_at]

  require week.party != other.party
  require if change is :correct(correction, _, _) {
    every it in desk.diary.bookings { it.party != other.party or not correction.linked.has(it.id) }
  }

  claim if after_change(desk, week, change, today) returns after { after.bookings.has(other) }
}

fn after_change(desk: Desk, booking: Booking, change: Change, today: Int) -> Diary {
  var after = copy desk
  match change {
    :correct(correction, taken, went_ahead) =>
      after.correct(booking.id, correction, taken, today, went_ahead: went_ahead)
    :move(moves) => {
      after.diary.hold(booking.party, moves, today)
      after.answer(booking.party, :yes, today)
    }
    :cancel => after.diary.stand_down(booking.party, [booking.id], :cancelled)
    :delete => after.diary.remove(booking.id)
  }

  after.diary
}
