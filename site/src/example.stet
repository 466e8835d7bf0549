// A made-up marae, on the day that word comes of a tangihanga. Its dates are counted from today.
import ./rules/booking { Gathering, Needs }
import ./rules/desk { Desk }
import ./rules/diary { Diary }
import ./rules/grounds { Grounds, unsaved_id }
import ./rules/marae { Marae, Neighbour, Space }
import ./rules/span { Part, Span, slot_at }
import ./rules/spot { SpaceId, Spot, VenueId, home }
import ./rules/tangihanga { Tangihanga, TangihangaId }
import ./rules/tikanga { starting_tikanga }

const atea = SpaceId(1)
pub const wharenui = SpaceId(2)
const wharekai = SpaceId(3)
const classroom = SpaceId(4)
const committee_room = SpaceId(5)
const field = SpaceId(6)
const te_pae = VenueId(7)
const school = VenueId(8)

fn example_marae() -> Marae {
  spaces: List<Space> = [
    Space { id: atea, venue: home, name: "Marae ātea" },
    Space { id: wharenui, venue: home, name: "Wharenui", seats: 150, beds: 70 },
    Space { id: wharekai, venue: home, name: "Wharekai", seats: 120, has_kitchen: true },
    Space { id: classroom, venue: home, name: "Classroom", seats: 30 },
    Space { id: committee_room, venue: home, name: "Committee room", seats: 14 },
    Space { id: field, venue: home, name: "Playing field", open_air: 200 },
    Space { id: SpaceId(9), venue: te_pae, name: "Wharenui", seats: 80, beds: 45 },
    Space { id: SpaceId(10), venue: te_pae, name: "Wharekai", seats: 70, has_kitchen: true },
    Space { id: SpaceId(11), venue: school, name: "Hall", seats: 140, has_kitchen: true },
    Space { id: SpaceId(12), venue: school, name: "Sports ground", open_air: 250 },
  ]

  neighbours: List<Neighbour> = [
    Neighbour { id: te_pae, name: "Te Pae Marae", contact: "Aunty Kui", phone: "07 555 0120" },
    Neighbour { id: school, name: "Kōwhai School", contact: "Dean Harris", phone: "07 555 0188" },
  ]

  Marae { name: "Te Awaiti Marae", spaces, neighbours, tikanga: starting_tikanga }
}

data Entry { gathering: Gathering, day: Int, from: Part, to: Part, spaces: List<SpaceId> }

// The first two are linked.
const entries: List<Entry> = [
  Entry {
    gathering: Gathering {
      title: "Owners' overnight stay",
      needs: Needs { kind: :stay, guests: 32, room: :beds, kitchen: true },
      contact: "Mereana",
      phone: "021 555 0142",
      travel_days: 2,
      travel_from: "Sydney",
    },
    day: 2,
    from: :evening,
    to: :night,
    spaces: [wharenui, wharekai],
  },
  Entry {
    gathering: Gathering {
      title: "Land trust hui",
      needs: Needs { kind: :hui, guests: 55, room: :seats },
      contact: "Mereana",
      phone: "021 555 0142",
    },
    day: 3,
    from: :morning,
    to: :afternoon,
    spaces: [wharenui],
  },
  Entry {
    gathering: Gathering {
      title: "Unveiling for Nanny Pare",
      needs: Needs { kind: :unveiling, guests: 90, room: :seats, kitchen: true },
      contact: "Hōne",
      phone: "027 555 0117",
      travel_days: 3,
      travel_from: "Invercargill",
      note: "The headstone is already in place.",
    },
    day: 4,
    from: :morning,
    to: :afternoon,
    spaces: [wharenui, wharekai],
  },
  Entry {
    gathering: Gathering {
      title: "Te reo class",
      needs: Needs { kind: :learning, guests: 18, room: :seats },
      contact: "Whaea Rina",
      phone: "022 555 0163",
    },
    day: 1,
    from: :evening,
    to: :evening,
    spaces: [classroom],
  },
  Entry {
    gathering: Gathering {
      title: "Kaumātua health hui",
      needs: Needs { kind: :hui, guests: 12, room: :seats },
      contact: "Ana",
      phone: "021 555 0109",
    },
    day: 2,
    from: :morning,
    to: :afternoon,
    spaces: [wharekai],
  },
  Entry {
    gathering: Gathering {
      title: "Kī-o-rahi tournament",
      needs: Needs { kind: :sport, guests: 80, room: :open_air },
      contact: "Tama",
      phone: "027 555 0175",
    },
    day: 3,
    from: :morning,
    to: :evening,
    spaces: [field],
  },
  Entry {
    gathering: Gathering {
      title: "Aroha's 21st",
      needs: Needs { kind: :celebration, guests: 100, room: :seats, kitchen: true },
      contact: "Lena",
      phone: "021 555 0131",
      travel_days: 1,
      travel_from: "Auckland",
    },
    day: 5,
    from: :afternoon,
    to: :night,
    spaces: [wharekai],
  },
  Entry {
    gathering: Gathering {
      title: "Weaving wānanga",
      needs: Needs { kind: :learning, guests: 25, room: :seats },
      contact: "Kiri",
      phone: "022 555 0154",
    },
    day: 10,
    from: :morning,
    to: :evening,
    spaces: [wharenui, wharekai],
  },
]

pub fn example_desk(today: Int) -> Desk {
  var diary = Diary(Grounds(example_marae()))
  for entry in entries {
    day = today + entry.day
    span = Span { first: slot_at(day, entry.from), last: slot_at(day, entry.to) }
    _ = diary.add(entry.gathering, Spot { venue: home, spaces: entry.spaces, span }, :now) catch _ {
      panic("the example's bookings clash")
    }
  }

  diary.link(diary.bookings[..2].map(it => it.id))
  tangihanga = Tangihanga {
    id: TangihangaId(unsaved_id),
    name: "Koro Wiremu",
    span: Span { first: slot_at(today + 1, :afternoon), last: slot_at(today + 4, :afternoon) },
    spaces: [atea, wharenui, wharekai],
    preparation: starting_tikanga.preparation,
    clearing: starting_tikanga.clearing,
  }

  var grounds = copy diary.grounds
  grounds.put_tangihanga(tangihanga)
  diary.change_grounds(grounds, today)
  diary.note_barred(today)
  Desk { diary, is_example: true }
}

// A marae with only the spaces that nearly every one has, for a secretary to make her own.
pub fn empty_desk() -> Desk {
  spaces = example_marae().spaces.filter(it => [atea, wharenui, wharekai].has(it.id))
  marae = Marae { name: "Our marae", spaces, neighbours: [], tikanga: starting_tikanga }
  Desk { diary: Diary(Grounds(marae)) }
}
