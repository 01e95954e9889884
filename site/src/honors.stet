// The badges that show a score's honors.
import icons { Icon }
import ./rules/scores { Score }

// With `is_brief`, only the icons show.
pub view Honors(score: Score, is_brief: Bool = false) {
  <span class="honors">
    if score.has_all_pollen {
      <span class="honor pollen">
        <Icon name={icons.flower}/><span class.sr-only={is_brief}>"All the pollen"</span>
      </span>
    }
    if score.has_no_flutter {
      <span class="honor straight">
        <Icon name={icons.ruler}/><span class.sr-only={is_brief}>"No fluttering"</span>
      </span>
    }
  </span>
}
