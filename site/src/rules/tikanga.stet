// The community's own rules. They differ from one marae to the next, so all of them can be changed.
import json { Json }
import ./tangihanga { Margin }

pub table Kind | label: Str           | plural: Str {
  hui          | "Hui (meeting)"      | "hui"
  stay         | "Overnight stay"     | "overnight stays"
  learning     | "Class or wānanga"   | "classes and wānanga"
  unveiling    | "Unveiling"          | "unveilings"
  celebration  | "Celebration"        | "celebrations"
  sport        | "Sport or kapa haka" | "sport and kapa haka"
}

pub Kind is Json

pub table Permission | label: Str {
  share_grounds      | "May share the grounds"
  go_to_neighbour    | "May go to a neighbour"
  change_date        | "May change its date"
}

pub type Weeks = Int where 1 <= it <= 52

pub data Tikanga {
  // These kinds may go ahead on the grounds during a tangihanga, in spaces that it doesn't need.
  may_share: List<Kind>,
  may_go_to_neighbour: List<Kind>,
  may_change_date: List<Kind>,
  // How far one move may take a gathering from the date that it has.
  furthest_move: Weeks,
  keeps_weekday: Bool,
  // A new tangihanga starts with these.
  preparation: Margin,
  clearing: Margin,
}

pub Tikanga is Json

pub fn Tikanga.permits(self, kind: Kind, permission: Permission) -> Bool {
  @kinds_that_may(permission).has(kind)
}

pub fn Tikanga.set(edit self, kind: Kind, permission: Permission, is_allowed: Bool) {
  edit kinds = @kinds_that_may(permission)
  kinds.retain(it => it != kind)
  if is_allowed { kinds.push(kind) }
}

fn Tikanga.kinds_that_may(self, permission: Permission) -> edit List<Kind> {
  match permission {
    :share_grounds => @may_share
    :go_to_neighbour => @may_go_to_neighbour
    :change_date => @may_change_date
  }
}

// This is only somewhere to start from, and isn't any real marae's tikanga.
pub const starting_tikanga = Tikanga {
  may_share: [:hui, :learning],
  may_go_to_neighbour: [:hui, :stay, :learning, :celebration, :sport],
  may_change_date: [:hui, :stay, :learning, :unveiling, :celebration, :sport],
  furthest_move: 8,
  keeps_weekday: true,
  preparation: 4,
  clearing: 2,
}
