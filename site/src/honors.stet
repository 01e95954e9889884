// The player's saved scores, and the badges that show them.
import icons { Icon }
import storage
import ./rules/harvests { Harvest }
import ./rules/scores { Score, Scores }

live saved = storage.slot("scores", Scores {})

pub fn best_in(harvest: Harvest) -> Score? { @saved.value.best.get(harvest.name) }

pub fn record(harvest: Harvest, score: Score) {
  @saved.change(it => it.record(harvest.name, score))
}

// With `is_brief`, only the icons show.
pub view Honors(score: Score, is_brief: Bool = false) {
  <span class="honors">
    if score.has_all_pollen {
      <span class="honor pollen">
        <Icon name={icons.flower}/><span class.sr-only={is_brief}>"All the pollen"</span>
      </span>
    }
    if score.has_no_flutter {
      <span class="honor straight">
        <Icon name={icons.ruler}/><span class.sr-only={is_brief}>"No fluttering"</span>
      </span>
    }
  </span>
}
