// A run written down, to be kept or sent. A tape holds nothing but her controls, so it can't say
// that she earned anything. That's found by playing it.
//
// Each pair of letters is a stretch of ticks with the same controls. The first, from A to L, gives
// the controls, and the second, from a to z, says that they lasted from 1 to 26 ticks.
import ./bee { Controls, Heading }
import ./level { Level }
import ./run { Run, last_tick, play_back, plays_back_exactly }

pub spec fn is_tape(text: [u8]) -> Bool {
  text.size % 2 == 0 and every i, letter in text {
    if i % 2 == 0 { 'A' <= letter <= 'L' } else { 'a' <= letter <= 'z' }
  }
}

// The controls on a tape, tick by tick.
pub spec fn spelled(tape: [u8]) -> [Controls] {
  if tape.size < 2 { return [] }
  (letter, length) = (tape[tape.size - 2], tape[tape.size - 1])
  if letter is not 'A'..='L' { return spelled(tape[..tape.size - 2]) }
  spelled(tape[..tape.size - 2])
    + range_list(0, Int(length) - 'a' + 1).map(_ => controls_for(letter))
}

fn letter_for(controls: Controls) -> u8 {
  claim 'A' <= result <= 'L' and controls_for(result) == controls

  buttons = (if controls.jumps { 1 } else { 0 }) + (if controls.flutters { 2 } else { 0 })
  u8('A' + 4 * Int(controls.heading) + buttons)
}

fn controls_for(letter: u8) -> Controls {
  require 'A' <= letter <= 'L'

  number = Int(letter - 'A')
  Controls { heading: Heading.all[number / 4], jumps: number % 2 == 1, flutters: number % 4 >= 2 }
}

pub fn write(controls: [Controls]) -> Text {
  claim is_tape(result) and spelled(result) == controls

  var tape = "", from = 0
  while from < controls.size {
    invariant 0 <= from <= controls.size and is_tape(tape) and spelled(tape) == controls[..from]

    var to = from + 1
    while to < min(from + 26, controls.size) and controls[to] == controls[from] { to += 1 }
    tape.push(letter_for(controls[from]))
    tape.push(u8('a' + (to - from - 1)))
    from = to
  }

  tape
}

// This is none for anything but a tape, and it gives up on one that's longer than any run.
fn read_controls(tape: Str) -> List<Controls>? {
  claim (result is not none) == (is_tape(tape) and spelled(tape).size <= last_tick)
  claim if result is some(controls) { controls == spelled(tape) }

  if tape.size % 2 != 0 { return none }
  var controls = List<Controls>()
  for pair in 0..tape.size / 2 {
    invariant is_tape(tape.bytes[..2 * pair]) and controls == spelled(tape.bytes[..2 * pair])

    (letter, length) = (tape[2 * pair], tape[2 * pair + 1])
    if letter is not 'A'..='L' or length is not 'a'..='z' { return none }
    controls.grow_by(Int(length - 'a') + 1, controls_for(letter))
    proof start_is_shorter(tape, 2 * pair + 2)
    if controls.size > last_tick { return none }
  }

  controls
}

proof fn start_is_shorter(tape: [u8], end: Int) {
  require 0 <= end <= tape.size, (tape.size - end) % 2 == 0

  claim spelled(tape[..end]).size <= spelled(tape).size

  if end < tape.size { start_is_shorter(tape[..tape.size - 2], end) }
}

// The run on a tape, if she reaches the axle just as it ends.
pub fn win_on(level: Level, tape: Str) -> Run? {
  claim if result is some(won) { won.is_won() and identical(won.level, level) }
  claim if result is some(won) { is_tape(tape) and won.controls == spelled(tape) }

  controls = try read_controls(tape)
  played = play_back(level, controls)
  if played.is_won() and played.ticks() == controls.size { played } else { none }
}

// Every win can be written down, and what's read back is that very run.
pub proof fn every_win_comes_back(played: Run) {
  require played.is_won()

  claim if win_on(played.level, write(played.controls)) returns back {
    identical(back, some(played))
  }

  plays_back_exactly(played)
}
