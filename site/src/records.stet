// The best score for each crop, which is kept in the browser.
import json { Json }
import storage
import ./rules/plan { Plan }
import ./rules/weighing { Score }

data Records { best: Map<Text, Score> = Map() }
Records is Json

live saved = storage.slot("best-scores", Records {})

pub fn best_for(plan: Plan) -> Score? { @saved.value.best.get(plan.name) }

// Returns whether the score beat an earlier one.
pub fn add(plan: Plan, score: Score) -> Bool {
  @saved.change(records => {
    earlier = records.best.get(plan.name) else score
    records.best[plan.name] = max(earlier, score)
    score > earlier
  })
}
