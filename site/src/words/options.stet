// The words on an alternative's card.
import ../rules/alternatives { Alternative, Avenue }
import ../rules/booking { Booking }
import ../rules/grounds { Grounds }
import ../rules/marae { Marae }
import ../rules/span { day_of }
import ../rules/spot { home }
import ./dates { day_text, weekday_text }
import ./places { spaces_text, venue_name }

pub fn headline(marae: Marae, chosen: [Booking], option: Alternative) -> Text {
  first = option.moves[0].spot
  match option.avenue {
    :same_date if option.moves.map(it => it.spot) == chosen.map(it => it.spot) =>
      "Go ahead as booked"
    :same_date => spaces_text(marae, option.moves.flat_map(it => it.spot.spaces))
    :neighbour => venue_name(marae, first.venue)
    :other_date if first.venue == home => day_text(day_of(first.span.first))
    :other_date => "{day_text(day_of(first.span.first))} at {venue_name(marae, first.venue)}"
  }
}

pub fn detail_lines(marae: Marae, chosen: [Booking], option: Alternative) -> List<Text> {
  if option.moves.size > 1 {
    return option.moves.map(it => {
      "{weekday_text(day_of(it.spot.span.first))}: {spaces_text(marae, it.spot.spaces)}"
    })
  }

  (spot, needs) = (option.moves[0].spot, chosen[0].gathering.needs)
  room = marae.spaces_of(spot).sum(it => Int(it.capacity(needs.room)))
  if spot.spaces == chosen[0].spot.spaces { return [spaces_text(marae, spot.spaces)] }
  if option.avenue == :same_date { return ["Room for {room}"] }
  ["{spaces_text(marae, spot.spaces)}, with room for {room}"]
}

pub fn is_as_first_booked(chosen: [Booking], option: Alternative) -> Bool {
  chosen.map(it => it.first_spot) == option.moves.map(it => some(it.spot))
}

// Says whether it's the tikanga that closes an avenue, or just that nothing was found.
pub fn why_none(grounds: Grounds, chosen: [Booking], avenue: Avenue) -> Text {
  tikanga = grounds.marae.tikanga
  for booking in chosen {
    kind = booking.gathering.needs.kind
    is_during = grounds.tangihanga.any(it => it.whole_span().overlaps(booking.spot.span))
    rule = match avenue {
      :same_date if is_during and not tikanga.may_share.has(kind) =>
        "don't share the grounds with a tangihanga"
      :neighbour if not tikanga.may_go_to_neighbour.has(kind) => "stay on our own marae"
      :other_date if booking.standing != :waiting and not tikanga.may_change_date.has(kind) =>
        "keep their date"
      else => continue
    }

    return "Under our tikanga, {kind.plural} {rule}."
  }

  match avenue {
    :same_date => "No other space that suits was found."
    :neighbour if grounds.marae.neighbours.is_empty() => "Add a neighbouring venue under Places."
    :neighbour => "No other venue that suits was found."
    :other_date => "No date was found within {tikanga.furthest_move.with_noun("week", "weeks")}."
  }
}
