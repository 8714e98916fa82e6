// The best score for each crop and kind of wind, which is kept in the browser.
import json { Json }
import storage
import ./rules/plan { Plan }
import ./rules/weather { WindKind }
import ./rules/weighing { Score }

data Records { best: Map<Text, Score> = Map() }
Records is Json

live saved = storage.slot("best-scores", Records {})

// The usual wind's scores keep the names that they had before there was another kind.
fn name_for(plan: Plan, kind: WindKind) -> Text {
  if kind == :usual { plan.name } else { "{plan.name}-{kind.name}" }
}

pub fn best_for(plan: Plan, kind: WindKind) -> Score? {
  @saved.value.best.get(name_for(plan, kind))
}

// Returns whether the score beat an earlier one.
pub fn add(plan: Plan, kind: WindKind, score: Score) -> Bool {
  name = name_for(plan, kind)
  @saved.change(records => {
    earlier = records.best.get(name) else score
    records.best[name] = max(earlier, score)
    score > earlier
  })
}
