import ./fixtures { all_day, book, classroom, gathering, hall, offer, quiet_diary, set_aside }
import ./span { day_of, whole_days }

fn days(diary: Diary) -> List<Int> { diary.bookings.map(it => day_of(it.spot.span.first)) }

// The weeks that are refused, of four in the hall from day 5.
fn refused_weeks(edit diary: Diary, taken: Taken) -> List<Int> {
  add_weekly(edit diary, gathering(), all_day(hall, 5), 4, [], taken) catch refused {
    return refused.clashes.map(it => it.week)
  }

  []
}

test "the weeks are what filling in the form once for each would give" (weeks: Weeks) {
  var weekly = quiet_diary(), by_hand = quiet_diary()
  add_weekly(edit weekly, gathering(), all_day(hall, 20), weeks, [], :now)
  for week in 0..weeks { _ = book(edit by_hand, hall, 20 + 7 * week) }
  expect weekly == by_hand
}

test "if any week is set aside, booked or held, none is added" {
  var diary = quiet_diary()
  hui = book(edit diary, hall, 19)
  offer(edit diary, hui, all_day(hall, 26))
  set_aside(edit diary)
  before = copy diary
  expect refused_weeks(edit diary, :now) == [2, 3, 4] and diary == before
  expect refused_weeks(edit diary, :before_tangihanga) == [3, 4] and diary == before
}

test "weeks that were taken beforehand can be in the tangihanga's spaces" {
  var diary = quiet_diary()
  set_aside(edit diary)
  expect refused_weeks(edit diary, :before_tangihanga) == [] and days(diary) == [5, 12, 19, 26]
}

test "a booking can repeat if it lasts seven days, but not if it lasts longer" {
  var diary = quiet_diary()
  var spot = Spot { ..all_day(hall, 20), span: whole_days(20, 26) }
  spot.span.last += 1
  expect add_weekly(edit diary, gathering(), spot, 2, [], :now) fails Refused { .. }
  spot.span.last -= 1
  add_weekly(edit diary, gathering(), spot, 2, [], :now)
  expect days(diary) == [20, 27]
}

test "only the first week is linked, and never with a later one that took a lost booking's id" {
  var diary = quiet_diary()
  hui = book(edit diary, classroom, 20)
  var undone = copy diary
  lost = [book(edit undone, classroom, 21), book(edit undone, classroom, 22)]
  add_weekly(edit diary, gathering(), all_day(hall, 20), 3, [hui, lost[1]], :now)
  expect diary.bookings[2].id == lost[1]
  expect diary.bookings.map(it => diary.linked_with(it.id).size) == [1, 1, 0, 0]
}
