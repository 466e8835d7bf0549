// Whether a space or a neighbour can be taken off the page without stranding anyone.
import ./cases { is_displaced, is_over }
import ./desk { Desk }
import ./span { day_of, parts_a_day }
import ./spot { SpaceId, VenueId }

pub fn is_space_needed(desk: Desk, space: SpaceId, today: Int) -> Bool {
  // Removing a space takes it from every tangihanga, so none may still be keeping it.
  claim result or every it in desk.diary.grounds.tangihanga {
    not it.spaces.has(space) or it.span.last + it.clearing < today * parts_a_day
  }

  claim result or every it in desk.diary.bookings {
    is_wanted = day_of(it.spot.span.last) >= today or is_displaced(desk.diary.grounds, it, today)
    not (is_wanted and it.spot.spaces.has(space))
      and not (it.held is some(held) and held.spaces.has(space))
  }

  grounds = desk.diary.grounds
  to_come = desk.diary.bookings.filter(it => not is_over(grounds, it, today))
  to_come.any(it => it.spot.spaces.has(space) or (it.held?.spaces.has(space) else false))
    or grounds.tangihanga.any(it => it.spaces.has(space) and not it.has_ended(today))
    or desk.told.neighbours.keeping.any(
      it => it.spot.spaces.has(space)
        and not it.spot.span.has_passed(today)
        and not grounds.marae.is_wholly_closed(it.spot)
    )
}

pub fn is_neighbour_needed(desk: Desk, venue: VenueId, today: Int) -> Bool {
  desk.diary.grounds.marae.spaces_at(venue).any(it => is_space_needed(desk, it.id, today))
}
