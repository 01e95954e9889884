import random
import ../helpers { hop }
import ./examples { example }
import ./harvests { Harvest }
import ./pad { Button, Pad }

fn held(controls: Controls, ticks: Int) -> List<Controls> { List.filled(ticks, controls) }

// People have these tapes in their browsers and their messages, so they must go on meaning this.
test "each letter keeps its meaning" {
  var controls = List<Controls>()
  for heading in [Heading.left, :still, :right] {
    for (jumps, flutters) in [(false, false), (true, false), (false, true), (true, true)] {
      controls.push(Controls { heading, jumps, flutters })
    }
  }

  expect write(controls) == "AaBaCaDaEaFaGaHaIaJaKaLa"
  expect write(held(Controls {}, 53)) == "EzEzEa"
}

test "the tape of Hop 54 goes on winning at the same tick" {
  tape = "EzEzEbFaEzErFaEzEzEoFaEzEzEcFaEzEqFaEzEnFaEoFaEpFaEzEfFaEl"
  expect write(hop(54).controls) == tape
  expect win_on(Harvest.clover.level(), tape)?.ticks() == 387
}

type Ticks = Int where 1 <= it <= 80

test "any controls are read back as they were written" (presses: List<(Controls, Ticks)>) {
  controls = presses.flat_map(((pressed, ticks)) => held(pressed, ticks))
  expect read_controls(write(controls))
    == if controls.size <= last_tick { some(controls) } else { none }
}

test "the longest and busiest run can be read, and one tick more can't" {
  controls = List.filled_by(18_001, tick => Controls { flutters: tick % 2 == 0 })
  expect read_controls(write(controls[..18_000])) == controls[..18_000].list()
  expect read_controls(write(controls)) is none
}

test "each drum's example comes back from its tape" {
  shown = example(each(Harvest.all))
  back = win_on(shown.level, write(shown.controls)) else panic("it should be a win")
  expect back.frames == shown.frames and back.drops == shown.drops
}

test "a tape holds no win if it's cut short, runs on or is played in another drum" {
  (level, tape) = (Harvest.clover.level(), write(hop(54).controls))
  for end in 0..tape.size { expect win_on(level, tape[..end]) is none }
  for extra in ["Ea", "E", " ", "é"] { expect win_on(level, tape + extra) is none }
  expect win_on(Harvest.manuka.level(), tape) is none
  expect win_on(level, write(held(Controls {}, 18_000))) is none
}

test "only pairs of the right letters are a tape" {
  expect read_controls(each("@a", "Ma", "A`", "A\{", "aA", "é", "EaE")) is none
}

// The presses are spread evenly, or crowded into the first ten seconds to leave a long wait.
test "a minute's run with 300 key presses leaves 400 of a link's 2,000 characters for the rest" (
  seed: u8,
  is_crowded: Bool,
) {
  too_wide_to_win = Level { wall: 3000.0, crank: Harvest.clover.level().crank }
  var dice = random.new(seed), played = Run(too_wide_to_win), pad = Pad()
  gap = if is_crowded { 2 } else { 12 }
  for tick in 0..3600 {
    if tick < 300 * gap and tick % gap == 0 { pad.press("key", Button.all[dice.below(3)]) }
    if tick % gap == gap / 2 { pad.release("key") }
    played.advance(pad.take_controls(played.level, played.now()))
  }

  expect played.ticks() == 3600 and write(played.controls).size <= 1600
}
