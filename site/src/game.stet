// The run that's under way, and what becomes of it if it's won. starts.stet begins a run, and
// clock.stet keeps it going.
import ./drums
import ./rules/bee { Controls }
import ./rules/run { Run }
import ./rules/scores { score_of }
import ./sound
import ./wins { Refused }

pub var current = Run(drums.chosen.level())

// Whether the start of that run was played by the example or a friend. Then it isn't hers to save.
pub var is_practice = false

// What the browser wouldn't store of that run. It's none unless the run is a win of her own.
pub var refused: Refused? = none

// `is_borrowed` says whether `so_far` began as the example's run or a friend's.
pub fn begin(so_far: Run, is_borrowed: Bool) {
  // At tick 0, nobody has played any of it yet.
  @is_practice = is_borrowed and so_far.ticks() > 0
  @current = so_far
  @refused = none
}

// Plays one tick of a run that isn't over.
pub fn advance(controls: Controls) {
  @current.advance(controls)
  sound.play_latest(@current)
  if not @is_practice and score_of(@current) is some(score) {
    @refused = wins.save(drums.chosen, @current, score)
  }
}
