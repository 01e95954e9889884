// The player's saved scores, and the badges that show them.
import icons { Icon }
import storage
import ./rules/harvests { Harvest }
import ./rules/scores { Score, Scores }

const scores_key = "scores"

// The slot's own notice would cover the controls, so a win's replay tells her instead.
live saved = storage.slot(scores_key, Scores {}, from_text: Scores.from_saved, shows_notice: false)

// Whether the latest win had a new time or honor, and the browser refused it.
pub var has_failed = false

pub fn best_in(harvest: Harvest) -> Score? { @saved.value.best.get(harvest.name) }

pub fn record(harvest: Harvest, score: Score) {
  @saved.change(it => it.record(harvest.name, score))

  // The slot also fails for an earlier win that it's still holding, so look at what's stored.
  stored = Scores.from_saved(Storage.get(:local, scores_key) else "")
  @has_failed = not (stored is some(scores) and scores.includes(harvest.name, score))
}

// With `is_brief`, only the icons show.
pub view Honors(score: Score, is_brief: Bool = false) {
  <span class="honors">
    if score.has_all_pollen {
      <span class="honor pollen">
        <Icon name={icons.flower}/><span class.sr-only={is_brief}>"All the pollen"</span>
      </span>
    }
    if score.has_no_flutter {
      <span class="honor straight">
        <Icon name={icons.ruler}/><span class.sr-only={is_brief}>"No fluttering"</span>
      </span>
    }
  </span>
}
