// Whom the player has chosen to race, and the control that chooses.
import ./kept
import ./rules/examples { example }
import ./rules/harvests { Harvest }
import ./rules/race { Rival }

table Against | label: Str {
  best        | "Your best"
  example     | "The example"
  nobody      | "Nobody"
}

var against = Against.best

pub fn chosen_in(harvest: Harvest) -> Rival? {
  match @against {
    :best => Rival { whose: :best, run: try kept.run_in(harvest) }
    :example => Rival { whose: :example, run: example(harvest) }
    :nobody => none
  }
}

pub view RaceAgainst() {
  <div class="against" role="group" aria-labelledby="against">
    <span id="against">"Race against"</span>
    <div class="segmented">
      for choice in Against.all {
        <button aria-pressed={@against == choice} on.click={@against = choice}>
          {choice.label}
        </button>
      }
    </div>
  </div>
}
