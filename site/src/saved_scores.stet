// The best time and the honors that the browser keeps for each drum.
import storage
import ./rules/harvests { Harvest }
import ./rules/scores { Score, Scores }

const scores_key = "scores"

// The slot's own notice would cover the controls, so a win's replay tells her instead.
live saved = storage.slot(scores_key, Scores {}, from_text: Scores.from_saved, shows_notice: false)

pub fn best_in(harvest: Harvest) -> Score? { @saved.value.best.get(harvest.name) }

// Returns false if the score has a new time or honor, and the browser refused it.
pub fn record(harvest: Harvest, score: Score) -> Bool {
  @saved.change(it => it.record(harvest.name, score))

  // The slot also fails for an earlier win that it's still holding, so look at what's stored.
  stored = Scores.from_saved(Storage.get(:local, scores_key) else "")
  stored is some(scores) and scores.includes(harvest.name, score)
}
