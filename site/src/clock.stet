// Keeps the game's time. It turns the screen's frames into ticks of the run, stops for a pause, and
// opens the replay once the run is over.
import ./buttons
import ./game
import ./lens
import ./rules/flight { tick_seconds }
import ./rules/scene { Scene }
import ./screens

// The game stays on the screen for this many ticks after it's over, and then the replay begins.
const curtain_ticks = 100.0

// How much of the next tick has already gone by, from 0 to 1. Once the run is over, it goes on
// counting.
var spare = 0.0

// The picture is up to a tick behind the run, so that it always has two frames to blend.
pub live time = F64(game.current.ticks()) - 1.0 + @spare

pub fn reset() { @spare = 0.0 }

// The rules move in whole ticks, however fast the screen is.
pub fn play_for(seconds: F64) {
  if screens.showing != :playing { return }
  @spare += seconds / tick_seconds
  while @spare >= 1.0 and not game.current.is_over() {
    @spare -= 1.0
    game.advance(buttons.take_controls())
  }

  lens.follow(Scene { run: game.current, time: @time }.bee(:drum), seconds)
  if @spare > curtain_ticks { screens.show(:replay(:game)) }
}

pub fn pause() {
  if screens.showing == :playing and not game.current.is_over() { screens.show(:paused) }
}

task pause_when_left {
  loop {
    await Window.wait_for(["blur", "visibilitychange"])
    pause()
  }
}
