// All that the page saves: the diary, and who has been told what.
import json { Json }
import ./booking { Booking, BookingId, Gathering, PartyId }
import ./calls { Call, Message, Told, calls_to_make }
import ./cases { has_passed_unconfirmed, is_over, is_queued, must_move }
import ./diary { DateRefusal, Diary, Taken, leaves_others_alone }
import ./families { Families, was_put_to }
import ./neighbours { Enquiry }
import ./news { news_of }
import ./objection { Objection }
import ./older/desks { DeskV4, fifth_from_fourth }
import ./span { day_of }
import ./spot { Spot }
import ./tries { Tries, carried_over }

pub data MadeCall { who: Text, said: List<Text>, day: Int }

pub data Desk {
  diary: Diary,
  told: Told = Told {},
  // The latest is first.
  made_calls: List<MadeCall> = [],
  tries: List<Tries> = [],
  is_example: Bool = false,
}

pub Desk is Json {
  is_saved = true
  version = 5
  fn upgrade(take old: DeskV4) -> Desk { fifth_from_fourth(old) }
}

// An offer that has passed has its own two answers, which don't answer any other. A family that
// takes an offer does so as it last heard it, but `already_agreed` is a yes to it as it stands now.
pub table Answer  | is_for_passed_offer: Bool | takes_offer: Bool | takes_it_as_heard: Bool {
  yes             | false                     | true              | true
  already_agreed  | false                     | true              | false
  no              | false                     | false             | false
  went_ahead      | true                      | true              | true
  still_need_date | true                      | false             | false
}

pub data Correction { gathering: Gathering, spot: Spot, linked: List<BookingId> }

const most_made_calls = 100

// Ends a party's offer with its family's answer, and notes what they know by having given it.
pub fn Desk.answer(edit self, party: PartyId, answer: Answer, today: Int) {
  spec has_passed = any it in old @diary.bookings {
    it.party == party and it.held is some(held) and day_of(held.span.last) < today
  }

  spec is_answer = has_passed == (answer is :went_ahead | :still_need_date)
  claim leaves_others_alone(old @diary.bookings, @diary.bookings, party)
  claim every at, before in old @diary.bookings {
    now = @diary.bookings[at]
    if is_answer and before.party == party and before.held is some(held) {
      is_answered(before, held, now, answer, today)
    } else {
      now == before and @told.families.heard(now) == (old @told.families).heard(before)
    }
  }

  // Nobody can say yes to a date that has passed.
  claim every at, before in old @diary.bookings {
    if answer is :yes | :already_agreed and @diary.bookings[at].spot != before.spot {
      day_of(@diary.bookings[at].spot.span.last) >= today
    }
  }

  // One person's answer never counts as word to someone else.
  claim every at, before in old @diary.bookings {
    @told.families.heard(@diary.bookings[at]) == (old @told.families).heard(before)
      or every it in old @diary.bookings {
        if it.party == party and it.held is not none {
          it.gathering.contact == before.gathering.contact
            and it.gathering.phone == before.gathering.phone
        }
      }
  }

  // No earlier warning counts for the place that a family has just said yes to.
  claim every at, before in old @diary.bookings {
    if is_answer
        and answer is :yes | :already_agreed
        and before.party == party
        and before.held is not none {
      not @told.families.is_warned(@diary.bookings[at])
    }
  }

  // A yes only covers a funeral that the offer was during when it was last put to the family.
  claim every at, before in old @diary.bookings {
    if is_answer
        and answer is :yes | :went_ahead
        and before.party == party
        and before.held is some(held) {
      every host in @diary.bookings[at].beside_funerals {
        was_put_to(old @told.families, before, held, host)
      }
    }
  }

  if @diary.has_passed_offer(party, today) != answer.is_for_passed_offer { return }
  asked = @diary.bookings.filter(it => it.party == party and it.held is not none)
  unaware = @unaware_of_a_funeral(asked, answer)
  @told.families.note_answer(asked, answer.takes_offer, unaware)
  end_offer(edit @diary, party, answer, unaware, today)
  @let_lone_contact_hear(asked, answer, unaware, today)
}

// Those that are taking an offer without having heard that it's now during a funeral itself.
fn Desk.unaware_of_a_funeral(self, asked: [Booking], answer: Answer) -> List<BookingId> {
  if not answer.takes_it_as_heard { return [] }
  asked.filter(it => @told.families.has_missed_a_funeral(@diary.grounds, it)).map(it => it.id)
}

// A lone contact who has just answered knows how things now stand, and needs no call to say so,
// unless a funeral has yet to be put to them. If several contacts were asked, the page can't tell
// which answered, so each is still rung. `asked` has the bookings as they were beforehand.
fn Desk.let_lone_contact_hear(
  edit self,
  asked: [Booking],
  answer: Answer,
  unaware: [BookingId],
  today: Int,
) {
  spec families = old @told.families
  claim @diary == old @diary
  claim hears_only_as_a_lone_contact(families, @told.families, asked)
  claim answer == :no or warns_nobody_falsely(families, @told.families, @diary, today)

  if asked.any(a => asked.any(b => not a.gathering.has_same_contact(b.gathering))) { return }
  for before in asked.filter(it => not unaware.has(it.id)) {
    invariant hears_only_as_a_lone_contact(families, @told.families, asked)
    invariant answer == :no or warns_nobody_falsely(families, @told.families, @diary, today)

    @told.families.hear_by_answering(@diary, before, answer == :no, today)
  }
}

spec fn hears_only_as_a_lone_contact(before: Families, after: Families, asked: [Booking]) -> Bool {
  every id: BookingId {
    after.knowledge(id).news == before.knowledge(id).news or any one in asked {
      one.id == id and every it in asked {
        it.gathering.contact == one.gathering.contact and it.gathering.phone == one.gathering.phone
      }
    }
  }
}

// No booking that can stay where it is comes to count as warned that it can't.
spec fn warns_nobody_falsely(before: Families, after: Families, diary: Diary, today: Int) -> Bool {
  every it in diary.bookings {
    if it.standing == :on and not must_move(diary.grounds, it, today) and after.is_warned(it) {
      before.is_warned(it)
    }
  }
}

fn end_offer(edit diary: Diary, party: PartyId, answer: Answer, unaware: [BookingId], today: Int) {
  claim diary.grounds == old diary.grounds
  claim leaves_others_alone(old diary.bookings, diary.bookings, party)
  claim every at, before in old diary.bookings {
    now = diary.bookings[at]
    if before.party == party and before.held is some(held) {
      is_answered(before, held, now, answer, today)
    } else {
      now == before
    }
  }

  claim every at, before in old diary.bookings {
    if answer is :yes | :went_ahead and before.party == party and before.held is some(held) {
      diary.bookings[at].beside_funerals
        == if unaware.has(before.id) { [] } else { diary.grounds.funerals_during(held) }
    }
  }

  claim every at, before in old diary.bookings {
    if answer is :yes | :already_agreed and before.party == party and before.held is not none {
      diary.bookings[at].standing == :on and not must_move(diary.grounds, diary.bookings[at], today)
    }
  }

  match answer {
    :yes | :already_agreed => diary.accept(party, unaware: unaware)
    :no => diary.decline(party)
    :went_ahead => {
      offered =
        diary.bookings.filter(it => it.party == party and it.held is not none).map(it => it.id)
      diary.accept(party, unaware: unaware)
      diary.mark_gone_ahead(offered, today)
    }
    :still_need_date => diary.seek_another_date(party)
  }
}

// What an answer makes of a booking that had a spot held for it.
spec fn is_answered(before: Booking, held: Spot, now: Booking, answer: Answer, today: Int) -> Bool {
  now.id == before.id and now.held is none and match answer {
    :yes | :already_agreed => now.spot == held and not now.went_ahead
    :no => now.spot == before.spot and now.went_ahead == before.went_ahead
    :went_ahead => now.spot == held and now.went_ahead == (day_of(held.span.last) < today)
    :still_need_date => now.spot == before.spot and now.needs_date and not now.went_ahead
  }
}

// Whether the party's bookings that passed without a neighbour's yes went ahead, or still need a
// date.
pub fn Desk.answer_for_unconfirmed(edit self, party: PartyId, went_ahead: Bool, today: Int) {
  claim @diary.bookings.size == old @diary.bookings.size
  claim every at, before in old @diary.bookings {
    now = @diary.bookings[at]
    if before.party != party or not has_passed_unconfirmed(@diary.grounds, before, today) {
      now == before
    } else if went_ahead {
      now == Booking { ..before, went_ahead: true }
    } else {
      now == Booking { ..before, needs_date: true }
    }
  }

  asked = @diary.bookings.filter(
    it => it.party == party and has_passed_unconfirmed(@diary.grounds, it, today)
  )
  ids = asked.map(it => it.id)
  if went_ahead { @diary.mark_gone_ahead(ids, today) } else { @diary.mark_needing_date(ids) }
  @let_lone_contact_hear(asked, if went_ahead { :went_ahead } else { :still_need_date }, [], today)
}

// What the booking form saves. A booking in the queue only becomes over if it's said to have gone
// ahead then. One that's cancelled can't have. A new name or number for it is to be rung.
pub fn Desk.correct(
  edit self,
  id: BookingId,
  take correction: Correction,
  taken: Taken,
  today: Int,
  went_ahead: Bool = false,
) {
  claim if fails { identical(self, old self) }
  claim @diary.bookings.size == old @diary.bookings.size
  claim every at, before in old @diary.bookings {
    @diary.bookings[at] == before or any it in old @diary.bookings {
      (it.id == id or correction.linked.has(it.id)) and it.party == before.party
    }
  }

  claim if succeeds and is_queued(old @diary, id, today) {
    every it in @diary.bookings {
      if it.id == id and it.standing == :on and is_over(@diary.grounds, it, today) {
        went_ahead and it.went_ahead
      }
    }
  }

  claim if succeeds
      and is_queued(old @diary, id, today)
      and (old @diary).booking(id) is some(before) {
    (before.gathering.contact == correction.gathering.contact
        and before.gathering.phone == correction.gathering.phone)
      or @told.families.knowledge(id).is_new_contact
  }

  before = @diary.booking(id) else fail Objection.no_such_booking
  was_queued = is_queued(@diary, id, today)
  var desk = copy self
  desk.revise(id, correction.gathering, correction.spot, taken)
  desk.diary.link_with(id, correction.linked)
  is_now_over = desk.diary.bookings.any(
    it => it.id == id and it.standing == :on and is_over(desk.diary.grounds, it, today)
  )
  if was_queued and is_now_over {
    if not went_ahead { fail DateRefusal.would_be_over }
    desk.diary.mark_gone_ahead([id], today)
  }

  if not before.gathering.has_same_contact(correction.gathering) {
    // One that has left the queue may come back before a call that it's still owed is made.
    is_owed = @told.families.heard(before) != news_of(@diary, before, today)
    if was_queued or is_owed or is_queued(desk.diary, id, today) {
      desk.told.families.note_new_contact(id)
    }
  }

  self = desk
}

// The family still believes what it did before, so a change of time or spaces leaves a call owed.
fn Desk.revise(edit self, id: BookingId, take gathering: Gathering, take spot: Spot, taken: Taken) {
  claim leaves_others_alone(old @diary.bookings, @diary.bookings, (old @diary).booking(id)?.party)
  claim every at, before in old @diary.bookings {
    @told.families.heard(@diary.bookings[at]) == (old @told.families).heard(before)
  }

  before = @diary.booking(id) else fail Objection.no_such_booking
  @diary.revise(id, gathering, spot, taken)
  if before.spot != spot { @told.families.note_correction(before, spot) }
}

pub fn Desk.note_call(edit self, call: Call, take said: List<Text>, today: Int) {
  @note(call.message, today)
  @tries.retain(it => not it.is_for(call))
  @made_calls.insert(0, MadeCall { who: call.who, said, day: today })
  @made_calls.truncate(most_made_calls)
}

pub fn Desk.note_no_answer(edit self, call: Call, today: Int) {
  // Nobody is taken to have heard anything, so every call keeps its place and its words.
  claim identical(self, Desk { ..old self, tries: @tries })

  count = @tries_at(call)?.count else 0
  @tries.retain(it => not it.is_for(call))
  @tries.push(Tries(call, count + 1, today))
}

pub fn Desk.tries_at(self, call: Call) -> Tries? { @tries.first_where(it => it.is_for(call)) }

fn Desk.note(edit self, message: Message, today: Int) {
  @told.note(@diary, message, today)
  if message is :neighbour(_, _, released) {
    for request in released { @diary.give_back(request.booking, request.spot) }
  }
}

// A neighbour has said yes to these. That counts as having rung about their case, and no other.
pub fn Desk.note_venue_yes(edit self, answered: [Enquiry], today: Int) {
  for it in answered {
    @diary.note_yes(it.request.booking, it.request.terms(), today)
    @told.families.note_venue_yes(it.request.booking)
  }

  first = answered.first() else return
  for call in calls_to_make(@diary, @told, today) {
    :neighbour(venue, wanted, released) = call.message else continue
    if venue != first.request.spot.venue { continue }
    given_back = released.filter(it => @diary.booking(it.booking)?.party == first.party)
    @note(:neighbour(venue, wanted.filter(it => it.party == first.party), given_back), today)
  }
}

// The page does this before every change. It withdraws any offer that was saved after the rules had
// come to forbid it, and drops the tries at calls that have gone just by their dates passing.
pub fn Desk.catch_up(edit self, today: Int) {
  @diary.review_offers(today)
  if @tries.is_empty() { return }
  listed = calls_to_make(@diary, @told, today)
  @tries.retain(it => listed.any(call => it.is_for(call)))
}

// And it does this after every change, to note what couldn't be worked out later: which bookings
// can't stay where they are, which questions have lapsed, and which call each count belongs to.
pub fn Desk.note_consequences(edit self, today: Int) {
  @diary.note_barred(today)
  @told.neighbours.drop_lapsed_questions(@diary)
  if @tries.is_empty() { return }
  @tries = carried_over(@tries, @diary, calls_to_make(@diary, @told, today))
}
