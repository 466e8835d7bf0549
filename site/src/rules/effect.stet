// What a change to the grounds would do to the queue, so that the secretary can be told.
import ./cases { Case, queue }
import ./diary { Diary }
import ./grounds { Grounds }

pub data Effect {
  new_cases: Int = 0,
  reopened: Int = 0,
  holds_withdrawn: Int = 0,
  cleared: Int = 0,
}

pub fn effect_of(diary: Diary, grounds: Grounds, today: Int) -> Effect {
  var changed = copy diary
  changed.change_grounds(grounds, today)
  (before, after) = (queue(diary, today), queue(changed, today))
  (undecided_before, undecided_after) = (undecided(before), undecided(after))
  Effect {
    new_cases: undecided_after.count(it => not includes(before, it)),
    reopened: undecided_after.count(
      it => includes(before, it) and not includes(undecided_before, it)
    ),
    holds_withdrawn: before.count(it => it.has_hold()) - after.count(it => it.has_hold()),
    cleared: undecided_before.count(it => not includes(undecided_after, it)),
  }
}

fn undecided(cases: [Case]) -> List<Case> { cases.filter(it => it.stage == :to_decide) }

fn includes(cases: [Case], case: Case) -> Bool { cases.any(it => it.party == case.party) }
