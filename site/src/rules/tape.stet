// A run written down, to be kept or sent. A tape holds nothing but her controls, so it can't say
// that she earned anything. That's found by playing it.
//
// Each pair of letters is a stretch of ticks with the same controls. The first, from A to L, gives
// the controls, and the second, from a to z, says that they lasted from 1 to 26 ticks.
import ./bee { Controls, Heading }
import ./level { Level }
import ./run { Run, last_tick, play_back }

fn letter_for(controls: Controls) -> u8 {
  buttons = (if controls.jumps { 1 } else { 0 }) + (if controls.flutters { 2 } else { 0 })
  u8('A' + 4 * Int(controls.heading) + buttons)
}

fn controls_for(letter: u8) -> Controls {
  require 'A' <= letter <= 'L'

  number = Int(letter - 'A')
  Controls { heading: Heading.all[number / 4], jumps: number % 2 == 1, flutters: number % 4 >= 2 }
}

pub fn write(controls: [Controls]) -> Text {
  var tape = "", from = 0
  while from < controls.size {
    var to = from + 1
    while to < min(from + 26, controls.size) and controls[to] == controls[from] { to += 1 }
    tape.push(letter_for(controls[from]))
    tape.push(u8('a' + (to - from - 1)))
    from = to
  }

  tape
}

// This is none for anything but a tape, and it gives up on one that's longer than any run.
fn read_controls(tape: Str) -> List<Controls>? {
  if tape.size % 2 != 0 { return none }
  var controls = List<Controls>()
  for pair in 0..tape.size / 2 {
    (letter, length) = (tape[2 * pair], tape[2 * pair + 1])
    if letter is not 'A'..='L' or length is not 'a'..='z' { return none }
    controls.grow_by(Int(length - 'a') + 1, controls_for(letter))
    if controls.size > last_tick { return none }
  }

  controls
}

// The run on a tape, if she reaches the axle just as it ends.
pub fn win_on(level: Level, tape: Str) -> Run? {
  claim if result is some(won) { won.is_won() and identical(won.level, level) }

  controls = try read_controls(tape)
  played = play_back(level, controls)
  if played.is_won() and played.ticks() == controls.size { played } else { none }
}
