// The tries at a call that got no answer. Calls aren't stored, so a count is matched to its call by
// who it's to and what it was last about.
import ./booking { BookingId }
import ./calls { Call }
import ./diary { Diary }
import ./spot { VenueId, home }

pub data Tries {
  who: Text,
  phone: Text,
  // This is our own marae for a call to a family.
  venue: VenueId,
  about: List<BookingId>,
  count: Int,
  // The day of the last.
  day: Int,
}

pub fn Tries.new(call: Call, count: Int, day: Int) -> Tries {
  about = match call.message {
    :family(said) => said.map(it => it.booking.id)
    :neighbour(_, wanted, released) =>
      wanted.map(it => it.request.booking) + released.map(it => it.booking)
  }

  Tries { who: call.who, phone: call.phone, venue: venue_of(call), about, count, day }
}

pub fn Tries.is_for(self, call: Call) -> Bool {
  @is_to_same_person(call) and @about.any(id => call.is_about(id))
}

fn Tries.is_to_same_person(self, call: Call) -> Bool {
  @who == call.who and @phone == call.phone and @venue == venue_of(call)
}

fn venue_of(call: Call) -> VenueId {
  if call.message is :neighbour(venue, _, _) { venue } else { home }
}

// The counts for the calls that are listed after a change. A call is still the same one if it's
// now about other bookings of that family's case, or of any case at that neighbour.
pub fn carried_over(tries: [Tries], diary: Diary, calls: [Call]) -> List<Tries> {
  calls.filter_map(call => {
    most = try tries.filter(it => goes_on_as(it, diary, call)).max_by(it => it.count)
    Tries(call, most.count, most.day)
  })
}

fn goes_on_as(tries: Tries, diary: Diary, call: Call) -> Bool {
  if not tries.is_to_same_person(call) { return false }
  :family(said) = call.message else return true
  tries.about.any(id => said.any(it => it.booking.party == diary.booking(id)?.party))
}
