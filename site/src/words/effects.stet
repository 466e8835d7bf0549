// What a change does to the queue, in words.
import ../rules/effect { Effect }

pub fn effect_text(effect: Effect) -> Text {
  var parts = List<Text>()
  if effect.new_cases > 0 {
    parts.push(effect.new_cases.with_noun("new case", "new cases"))
  }

  if effect.reopened > 0 {
    parts.push("{effect.reopened.with_noun("case", "cases")} reopened")
  }

  if effect.holds_withdrawn > 0 {
    parts.push("{effect.holds_withdrawn.with_noun("offer", "offers")} withdrawn")
  }

  if effect.cleared > 0 {
    parts.push("{effect.cleared.with_noun("case", "cases")} cleared")
  }

  if parts.is_empty() { "No change to the queue." } else { "{parts.join(", ")}." }
}
