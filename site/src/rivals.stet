// Whom the player has chosen to race, and the control that chooses.
import ./drums
import ./kept
import ./rules/examples { example }
import ./rules/race { Rival }

table Against | label: Str {
  best        | "Your best"
  example     | "The example"
  nobody      | "Nobody"
}

var against = Against.best

// The rival in the chosen drum. It's live so that starting over doesn't work her run out again.
pub live chosen: Rival? = match @against {
  :best => kept.best.map(run => Rival { whose: :best, run })
  :example => Rival { whose: :example, run: example(drums.chosen) }
  :nobody => none
}

pub view RaceAgainst() {
  <div class="against" role="group" aria-labelledby="against">
    <span id="against">"Race against"</span>
    <div class="segmented">
      for choice in Against.all {
        <button aria-pressed={@against == choice} on.click={@against = choice}>
          {choice.label}
        </button>
      }
    </div>
  </div>
}
