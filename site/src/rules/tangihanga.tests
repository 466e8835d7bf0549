const hall = SpaceId(1)
const field = SpaceId(2)

// It runs from slot 20 to 29, so 16 to 31 are set aside.
const tangihanga = Tangihanga {
  id: TangihangaId(1),
  name: "Koro",
  span: Span { first: 20, last: 29 },
  spaces: [hall],
  preparation: 4,
  clearing: 2,
}

fn moment_in(space: SpaceId, slot: Int) -> Spot {
  Spot { venue: home, spaces: [space], span: Span { first: slot, last: slot } }
}

test "its spaces are taken from the start of preparation to the end of clearing up" {
  slot = each(10..40)
  expect tangihanga.takes(moment_in(hall, slot)) == (16 <= slot <= 31)
  expect tangihanga.whole_span().has(slot) == (16 <= slot <= 31)
}

test "another space is alongside it, but isn't taken" {
  slot = each(10..40)
  expect not tangihanga.takes(moment_in(field, slot))
  expect tangihanga.is_during(moment_in(field, slot)) == (16 <= slot <= 31)
}

test "an extension moves the clearing up along too" {
  expect tangihanga.extended_by_a_day().whole_span() == Span { first: 16, last: 35 }
}

test "it hasn't ended until the day after its clearing up" {
  longer = Tangihanga { ..tangihanga, clearing: 3 }
  expect not longer.has_ended(8) and longer.has_ended(9)
}
