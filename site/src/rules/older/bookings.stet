// The changes to an older diary's bookings that desks.stet makes as it's opened. They're a part of
// the diary's module, since nothing else can change a booking.
part of diary

// From the first version. Its offers and agreements stand for the days as they are.
pub fn Diary.fill_in_funerals_and_offers(edit self) {
  @bookings = @bookings.map(booking => Booking {
    ..booking,
    offered_funerals: if booking.held is some(held) { @grounds.funerals_during(held) } else { [] },
    beside_funerals: @grounds.funerals_during(booking.spot).filter(id => booking.beside.has(id)),
    was_offered: booking.was_offered or shows_an_offer(booking),
  })
}

// If it has both turned one down and agreed to one, there's no telling which came last.
fn shows_an_offer(booking: Booking) -> Bool {
  booking.held is not none
    or booking.lost_hold is not none
    or (not booking.declined.is_empty() and booking.first_spot is none)
}

// From the second version, which didn't record a neighbour's answer. What's been agreed counts as
// confirmed.
pub fn Diary.confirm_agreed_moves(edit self) {
  @bookings = @bookings.map(booking => {
    spot = booking.spot
    if booking.standing != :on or spot.venue == home or @grounds.marae.is_closed(spot) {
      return booking
    }

    Booking { ..booking, spot_yes: Terms { spot, guests: booking.gathering.needs.guests } }
  })
}

// From the third version, in which a lost date didn't stay lost.
pub fn Diary.mark_barred(edit self, ids: [BookingId]) {
  @bookings =
    @bookings.map(it => if ids.has(it.id) { Booking { ..it, was_barred: true } } else { it })
}
