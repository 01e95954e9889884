// Turns the buttons that a player holds into the bee's controls. One button both jumps and
// flutters: it jumps when she stands, and flutters if it's pressed afresh in the air.
import ./bee { Controls, Heading }
import ./frame { Frame }
import ./level { Level }

pub type Button = left | right | jump

// A press this many ticks before a landing is taken as an early jump, and not as a flutter.
const early_ticks = 7

// The source names the key or the finger, since two of them can hold the same button.
data Hold { source: Text, button: Button }

type Wish = nothing | undecided | jump | flutter

pub type Pad { holds: List<Hold> = [], wish: Wish = :nothing }

pub fn Pad.new() -> Pad { Pad {} }

pub fn Pad.is_held(self, button: Button) -> Bool { @holds.any(hold => hold.button == button) }

pub fn Pad.press(edit self, source: Str, button: Button) {
  if @holds.any(hold => hold.source == source) { return }
  @holds.push(Hold { source, button })
  if button == :jump { @wish = :undecided }
}

// Moves a finger that's already down to another button.
pub fn Pad.slide(edit self, source: Str, button: Button) {
  for edit hold in @holds {
    if hold.source == source { hold.button = button }
  }
}

pub fn Pad.release(edit self, source: Str) { @holds.retain(hold => hold.source != source) }

// If left and right are both held, the later one wins.
pub fn Pad.heading(self) -> Heading {
  latest = @holds.last_where(hold => hold.button != :jump) else return :still
  if latest.button == :left { :left } else { :right }
}

// The controls for the tick after `now`. A press makes one jump, however long it's held.
pub fn Pad.take_controls(edit self, level: Level, now: Frame) -> Controls {
  claim if result.flutters { @is_held(:jump) }

  if @wish == :undecided {
    @wish = if can_jump_soon(level, now) { :jump } else { :flutter }
  }

  if @wish == :flutter and (now.bee.is_standing() or not @is_held(:jump)) { @wish = :nothing }

  jumps = @wish == :jump and now.bee.is_standing()
  if jumps { @wish = :nothing }
  Controls { heading: @heading(), jumps, flutters: @wish == :flutter }
}

fn can_jump_soon(level: Level, now: Frame) -> Bool {
  now.bee.is_standing()
    or now.forecast(level, :still, early_ticks).any(frame => frame.bee.is_standing())
}
