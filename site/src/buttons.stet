// The buttons that the player holds, whether by keys or by fingers.
import ./rules/bee { Controls }
import ./rules/pad { Button, Pad }
import ./rules/run { Run }

var held = Pad()

pub live heading = @held.heading()
pub live is_jump_held = @held.is_held(:jump)

pub fn press(source: Str, button: Button) { @held.press(source, button) }

pub fn slide(source: Str, button: Button) { @held.slide(source, button) }

pub fn release(source: Str) { @held.release(source) }

pub fn release_all() { @held = Pad() }

// The controls for that run's next tick.
pub fn take_controls(played: Run) -> Controls { @held.take_controls(played.level, played.now()) }
