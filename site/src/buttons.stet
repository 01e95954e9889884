// The buttons that the player holds, whether by keys or by fingers.
import ./game
import ./rules/bee { Controls }
import ./rules/pad { Button, Pad }

var held = Pad()

pub live heading = @held.heading()
pub live is_jump_held = @held.is_held(:jump)

pub fn press(source: Str, button: Button) { @held.press(source, button) }

pub fn slide(source: Str, button: Button) { @held.slide(source, button) }

pub fn release(source: Str) { @held.release(source) }

pub fn release_all() { @held = Pad() }

// The controls for the game's next tick. The run isn't a parameter, since the page would then take
// a snapshot of it at every tick, which is slow for a long one.
pub fn take_controls() -> Controls { @held.take_controls(game.current.level, game.current.now()) }
