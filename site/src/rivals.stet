// Whom the player is racing, and the control that chooses whom she races next.
import ./drums
import ./kept
import ./rules/examples { example }
import ./rules/race { Rival }

table Against | label: Str {
  best        | "Your best"
  example     | "The example"
  nobody      | "Nobody"
}

var against = Against.best

// The rival in the chosen drum. It's live so that starting over doesn't work her run out again.
live chosen: Rival? = match @against {
  :best => kept.best.map(run => Rival { whose: :best, run })
  :example => Rival { whose: :example, run: example(drums.chosen) }
  :nobody => none
}

// It's settled as a race begins, so a win that's kept doesn't become its own rival.
pub var current: Rival? = none

pub fn race(rival: Rival) { @current = rival }

pub fn race_as_chosen() { @current = @chosen }

pub view RaceAgainst() {
  <div class="against" role="group" aria-labelledby="against">
    <span id="against">"Race against"</span>
    <div class="segmented">
      for choice in Against.all {
        <button aria-pressed={@against == choice} on.click={@against = choice}>
          {choice.label}
        </button>
      }
    </div>
  </div>
}
