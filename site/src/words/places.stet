// Venues, spaces and spots in words.
import ../rules/marae { Marae, Space }
import ../rules/spot { SpaceId, Spot, VenueId, home }
import ./dates { span_text }

pub fn listed(items: [Text]) -> Text {
  if items.size < 2 { return items.join("") }
  "{items[..items.size - 1].join(", ")} and {items[items.size - 1]}"
}

pub fn venue_name(marae: Marae, venue: VenueId) -> Text {
  if venue == home { marae.name } else { marae.neighbour(venue)?.name else "a former neighbour" }
}

pub fn spaces_text(marae: Marae, spaces: [SpaceId]) -> Text {
  names = marae.spaces.filter(it => spaces.has(it.id)).map(it => it.name)
  if names.is_empty() { "a space that's since been removed" } else { listed(names) }
}

pub fn capacity_text(space: Space) -> Text {
  var parts = List<Text>()
  if space.seats > 0 { parts.push("Seats {space.seats}") }
  if space.beds > 0 { parts.push("Sleeps {space.beds}") }
  if space.open_air > 0 { parts.push("{space.open_air} outdoors") }
  if space.has_kitchen { parts.push("Kitchen") }
  if parts.is_empty() { "Not suggested as an alternative" } else { parts.join(" · ") }
}

// Our own spaces need no venue.
pub fn place_text(marae: Marae, spot: Spot) -> Text {
  spaces = spaces_text(marae, spot.spaces)
  if spot.venue == home { spaces } else { "{spaces} at {venue_name(marae, spot.venue)}" }
}

pub fn spot_text(marae: Marae, spot: Spot) -> Text {
  "{span_text(spot.span)} · {place_text(marae, spot)}"
}

expect listed([]) == "" and listed(["a"]) == "a" and listed(["a", "b", "c"]) == "a, b and c"
