import ./booking { BookingId }
import ./diary { Move }
import ./fixtures { agree, all_day, book, classroom, gathering, hall, koro, offer, party_of }
import ./fixtures { confirm, permit, put, quiet_diary, set_aside, their_hall, today }
import ./grounds { unsaved_id }
import ./objection { Objection }
import ./tangihanga { Tangihanga }

fn stages(diary: Diary, day: Int = today) -> List<Stage> { queue(diary, day).map(it => it.stage) }

fn first_ids(diary: Diary) -> List<BookingId> { queue(diary, today).map(it => it.bookings[0].id) }

test "the queue goes by when guests set out, and not by when they're due" {
  var diary = quiet_diary()
  local = book(edit diary, hall, 11)
  from_afar = diary.add(gathering(travel_days: 3), all_day(hall, 13), :now)
  same_day = diary.add(gathering(travel_days: 1), all_day(hall, 12), :now)
  _ = book(edit diary, hall, 14)
  expect stages(diary) == []
  set_aside(edit diary)
  expect first_ids(diary) == [from_afar, local, same_day]
}

test "an extension reopens the moves and holds that it reaches, and no others" {
  var diary = quiet_diary()
  to_next_day = book(edit diary, hall, 10)
  to_next_door = book(edit diary, hall, 11)
  offered = book(edit diary, hall, 12)
  sharing = book(edit diary, classroom, 13)
  _ = book(edit diary, classroom, 15)
  set_aside(edit diary)
  agree(edit diary, to_next_day, all_day(hall, 14))
  agree(edit diary, to_next_door, all_day(their_hall, 14))
  confirm(edit diary, to_next_door)
  offer(edit diary, offered, all_day(hall, 15))
  agree(edit diary, sharing, all_day(classroom, 13))
  expect first_ids(diary) == [offered, sharing, to_next_day, to_next_door]
  expect stages(diary) == [:held, :settled, :settled, :settled]

  set_aside(edit diary, until: 14)
  expect stages(diary) == [:held, :settled, :to_decide, :settled]

  set_aside(edit diary, until: 15)
  expect stages(diary) == [:to_decide, :settled, :to_decide, :settled, :to_decide]
  expect queue(diary, today).map(it => it.is_reopened(diary.grounds, today))
    == [true, false, true, false, false]
}

test "an extension that's entered late reopens a case through a linked booking that's over" {
  var diary = quiet_diary()
  hui = book(edit diary, hall, 12)
  stay = book(edit diary, hall, 14, kind: :stay)
  set_aside(edit diary)
  agree(edit diary, hui, all_day(hall, 19))
  diary.link([hui, stay])
  expect stages(diary, day: 15) == [:settled]
  set_aside(edit diary, until: 14)
  expect stages(diary, day: 15) == [:to_decide]
}

test "agreeing to share with one tangihanga isn't agreeing to share with a second" {
  var diary = quiet_diary()
  hui = book(edit diary, classroom, 12)
  set_aside(edit diary)
  agree(edit diary, hui, all_day(classroom, 12))
  put(edit diary, Tangihanga { ..koro, id: TangihangaId(unsaved_id) })
  expect stages(diary) == [:to_decide]
}

test "a case that was never decided outlasts its date, and a settled one doesn't" {
  var diary = quiet_diary()
  _ = book(edit diary, hall, 11)
  moved = book(edit diary, hall, 12)
  set_aside(edit diary)
  agree(edit diary, moved, all_day(hall, 20))
  expect stages(diary, day: 20) == [:to_decide, :settled]
  expect stages(diary, day: 21) == [:to_decide]
}

test "linked bookings are one case, which is flagged while only one of them has moved" {
  var diary = quiet_diary()
  hui = book(edit diary, hall, 13)
  stay = book(edit diary, hall, 14, kind: :stay)
  diary.link([hui, stay])
  set_aside(edit diary)
  expect queue(diary, today).map(it => (it.bookings.size, it.is_flagged)) == [(2, false)]

  agree(edit diary, hui, all_day(hall, 20))
  expect stages(diary) == [:apart]
  agree(edit diary, stay, all_day(their_hall, 21))
  expect queue(diary, today).map(it => (it.stage, it.is_flagged)) == [(:venue, true)]
  confirm(edit diary, stay)
  expect stages(diary) == [:apart]
  agree(edit diary, stay, all_day(hall, 21))
  expect stages(diary) == [:settled]

  diary.stand_down(party_of(diary, hui), [hui], :cancelled)
  expect stages(diary) == [:apart]
  diary.unlink(party_of(diary, hui))
  expect stages(diary) == [:settled, :settled]
}

test "linked bookings are held together or not at all, and lose their hold together" {
  var diary = quiet_diary()
  hui = book(edit diary, hall, 11)
  stay = book(edit diary, hall, 12, kind: :stay)
  diary.link([hui, stay])
  set_aside(edit diary)
  party = party_of(diary, hui)
  first = Move { booking: hui, spot: all_day(hall, 14) }
  expect diary.hold(
    party,
    [first, Move { ..first, booking: stay }],
    today,
  ) fails Objection.held_for(_)
  expect diary.bookings.all(it => it.held is none)

  diary.hold(party, [first, Move { booking: stay, spot: all_day(hall, 15) }], today)
  set_aside(edit diary, until: 14)
  expect diary.bookings.all(it => it.held is none)
}

test "a gathering that went ahead alongside isn't brought back by a later change of tikanga" {
  var diary = quiet_diary()
  hui = book(edit diary, classroom, 12)
  set_aside(edit diary)
  agree(edit diary, hui, all_day(classroom, 12))
  permit(edit diary, :hui, :share_grounds, false)
  expect stages(diary, day: 12) == [:to_decide] and stages(diary, day: 13) == []
}

test "an agreement to share only lets a booking go if the tikanga was changed after its date" {
  var diary = quiet_diary()
  hui = book(edit diary, classroom, 12)
  set_aside(edit diary)
  agree(edit diary, hui, all_day(classroom, 12))
  changed_on = each(11, 12, 13)
  permit(edit diary, :hui, :share_grounds, false)
  for day in changed_on..=14 { diary.note_barred(day) }
  expect stages(diary, day: 14).size == if changed_on <= 12 { 1 } else { 0 }
}

test "one that's kept off the grounds outlasts its date, unless it agreed to every tangihanga" {
  var diary = quiet_diary()
  hui = book(edit diary, classroom, 12)
  set_aside(edit diary)
  agree(edit diary, hui, all_day(classroom, 12))
  put(edit diary, Tangihanga { ..koro, id: TangihangaId(unsaved_id) })
  permit(edit diary, :hui, :share_grounds, false)
  expect stages(diary, day: each(12, 13, 400)) == [:to_decide]
}

test "an agreement to share doesn't carry over to a time that's entered by hand" {
  var diary = quiet_diary()
  hui = book(edit diary, classroom, 12)
  set_aside(edit diary)
  agree(edit diary, hui, all_day(classroom, 12))
  diary.revise(hui, gathering(), all_day(classroom, 13), :now)
  expect stages(diary) == [:to_decide]
}

// A hui and its stay, which were a day apart when they were linked, and are now eight.
fn parted() -> (Diary, BookingId, BookingId) {
  var diary = quiet_diary()
  hui = book(edit diary, hall, 12)
  stay = book(edit diary, hall, 13, kind: :stay)
  diary.link([hui, stay])
  agree(edit diary, hui, all_day(hall, 19))
  agree(edit diary, stay, all_day(hall, 27))
  (diary, hui, stay)
}

test "linking a third booking, or unlinking it again, doesn't clear the flag on two that have parted" {
  var (diary, hui, stay) = parted()
  class = book(edit diary, classroom, 20)
  diary.link_with(class, [stay, hui])
  expect stages(diary) == [:apart]
  diary.link_with(hui, [stay])
  expect stages(diary) == [:apart]
  agree(edit diary, stay, all_day(hall, 20))
  expect stages(diary) == [:settled]
}

test "a booking that joins two that have parted is in step with the one that's named first" {
  var (diary, hui, stay) = parted()
  class = book(edit diary, classroom, 20)
  diary.link_with(class, [stay, hui])
  agree(edit diary, hui, all_day(hall, 26))
  expect stages(diary) == [:settled]
}

test "a booking that joins a party is in step with those that are on, and not with one that's put off" {
  var (diary, hui, stay) = parted()
  diary.stand_down(party_of(diary, hui), [hui], :waiting)
  class = book(edit diary, classroom, 20)
  diary.link_with(class, [hui, stay])
  expect stages(diary) == [:apart]
  agree(edit diary, hui, all_day(hall, 26))
  expect stages(diary) == [:settled]
}

test "a booking that joins two that moved together isn't flagged" {
  var (diary, hui, stay) = parted()
  agree(edit diary, stay, all_day(hall, 20))
  diary.link_with(book(edit diary, classroom, 30), [hui, stay])
  expect queue(diary, today).map(it => (it.bookings.size, it.stage)) == [(3, :settled)]
}

test "a flag outlasts the first of two that have parted, until they're unlinked or both are over" {
  var (diary, hui, _) = parted()
  expect [19, 20, 27, 28].map(day => stages(diary, day: day)) == [[:apart], [:apart], [:apart], []]
  expect queue(diary, 20).map(it => (it.departure, it.past.map(over => over.id))) == [(27, [hui])]
  diary.unlink(party_of(diary, hui))
  expect stages(diary, day: 20) == [:settled]
}

test "linked bookings that nothing has touched stay out of the queue when one is over" {
  var diary = quiet_diary()
  diary.link([book(edit diary, hall, 12), book(edit diary, hall, 20)])
  expect stages(diary, day: 13) == []
}

test "one that went ahead outlasts any change but to its own time or spaces" {
  var diary = quiet_diary()
  hui = book(edit diary, hall, 12)
  set_aside(edit diary)
  diary.mark_gone_ahead([hui], 13)
  put(edit diary, Tangihanga { ..koro, id: TangihangaId(unsaved_id) })
  permit(edit diary, :hui, :share_grounds, false)
  spot = each(all_day(hall, 12), all_day(hall, 11), all_day(classroom, 12))
  diary.revise(hui, gathering(guests: 16), spot, :before_tangihanga)
  expect stages(diary, day: 13).size == if spot == all_day(hall, 12) { 0 } else { 1 }
}

type Ending =
  | said_no
  | released
  | set_aside
  | tikanga
  | corrected
  | linked
  | unlinked
  | partner_put_off

test "however its offer ends without a yes, one that could have shared outlasts every date" {
  var diary = quiet_diary()
  (class, partner) = (book(edit diary, classroom, 12), book(edit diary, their_hall, 12))
  diary.link([class, partner])
  set_aside(edit diary)
  offer(edit diary, class, all_day(hall, 14))
  party = party_of(diary, class)
  match each(Ending.all) {
    :said_no => diary.decline(party)
    :released => diary.release(party)
    :set_aside => set_aside(edit diary, until: 14)
    :tikanga => permit(edit diary, :hui, :change_date, false)
    :corrected => diary.revise(class, gathering(guests: 16), all_day(classroom, 12), :now)
    :linked => diary.link_with(class, [partner, book(edit diary, hall, 9)])
    :unlinked => diary.unlink(party)
    :partner_put_off => diary.stand_down(party, [partner], :cancelled)
  }

  expect diary.bookings.all(it => it.held is none)
  for day in [12, 13, 15, 400] {
    expect queue(diary, day).any(it => it.stage == :to_decide and it.bookings[0].id == class)
  }
}

test "one that could have shared, and was never offered anything, leaves once it's over" {
  var diary = quiet_diary()
  _ = book(edit diary, classroom, 12)
  set_aside(edit diary)
  expect stages(diary, day: 12) == [:to_decide] and stages(diary, day: 13) == []
}
