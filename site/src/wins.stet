// Saves a win, which has two parts that the browser stores separately: its score and its run.
import ./kept
import ./rules/harvests { Harvest }
import ./rules/run { Run }
import ./rules/scores { Score }
import ./saved_scores

// What was new in a win and wasn't stored. The replay's warning calls it by its name here.
pub type Refused = win | score | run

pub fn save(harvest: Harvest, won: Run, score: Score) -> Refused? {
  is_score_done = saved_scores.record(harvest, score)
  is_run_done = kept.keep_if_quickest(harvest, won)
  refused(is_score_done, is_run_done)
}

table refused(is_score_done: Bool, is_run_done: Bool) -> Refused? {
  false | false => :win
  false | true  => :score
  true  | false => :run
  true  | true  => none
}
