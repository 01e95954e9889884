import random
import ../helpers { hop }
import ./bee { Heading, grooming_ticks }
import ./comb { Comb, ring }
import ./crank { Crank }
import ./harvests { Harvest }
import ./leaps
import ./plane { Place }

const brisk = Crank { first_spin: 1000, top_spin: 1200, stroke_seconds: 4 }

fn busy_drum() -> Level {
  combs =
    ring(690.0, 5, 36.0, 0.0) + ring(560.0, 4, 30.0, 40.0) + ring(700.0, 2, 5.0, 30.0, rows: 4)
  Level { wall: 800.0, crank: brisk, combs, cells: honey.fill(combs, 500, 900) }
}

fn Run.hold(edit self, controls: Controls, ticks: Int) {
  for _ in 0..ticks { @advance(controls) }
}

type Ticks = Int where 1 <= it <= 60

fn expect_sound(run: Run) {
  for frame in run.frames {
    expect run.level.is_open(frame.bee.place)
    expect not frame.bee.is_standing() or run.level.has_floor(frame.bee.place)

    // Her place on the drum and her spot in the room are the same point.
    on_drum = frame.bee.place.vector().turned(frame.drum.angle)
    expect (on_drum - frame.bee.flight.at.vector()).length() < 0.01
  }
}

test "whatever the player does, the bee is never inside a comb or the wall" (
  presses: List<(Controls, Ticks)>,
) {
  var run = Run(busy_drum())
  for (controls, ticks) in presses { run.hold(controls, ticks) }
  expect_sound(run)
}

test "a run's controls play it back exactly, honey included" (presses: List<(Controls, Ticks)>) {
  var run = Run(busy_drum())
  for (controls, ticks) in presses { run.hold(controls, ticks) }
  again = play_back(run.level, run.controls)
  expect again.frames == run.frames and again.drops == run.drops
}

test "a long bout of mashing keys never puts her inside a comb, or leaves her stuck in the air" {
  var run = Run(each(Harvest.all).level())
  var dice = random.new(each(1, 2, 3, 4))
  while not run.is_over() {
    heading = Heading.all[dice.below(3)]
    controls = Controls { heading, jumps: dice.below(3) == 0, flutters: dice.below(4) == 0 }
    run.hold(controls, 1 + dice.below(30))
  }

  expect_sound(run)
  expect leaps.leaps(run).all(leap => leap.to - leap.from < 20 * ticks_per_second)
}

test "the forecast is just what happens, even while the crank reverses" {
  var run = Run(busy_drum())
  heading = each(Heading.left, Heading.still, Heading.right)
  run.hold(Controls { heading }, each(5, 100, 200, 230))
  forecast = run.now().forecast(run.level, heading, 600)
  from = run.frames.size
  run.advance(Controls { heading, jumps: true })
  while not run.now().bee.is_standing() and not run.is_over() { run.advance(Controls {}) }
  expect run.frames[from..].map(it => it.bee.place) == forecast.map(it => it.bee.place)
}

test "a run ends at the axle, and records nothing more" {
  var run = Run(Level { wall: 400.0, crank: brisk })
  run.hold(Controls { jumps: true }, 100)

  // She has 312 units to go at 10 a tick, from a drum that has barely begun to turn.
  expect run.is_won() and run.ticks() == 33 and not run.has_fluttered()
  expect run.controls.size == 33
}

test "a run ends after five minutes" {
  var run = Run(Level { wall: 800.0, crank: brisk })
  run.hold(Controls {}, 18_100)
  expect run.is_over() and not run.is_won() and run.ticks() == 18_000
}

test "she gathers each grain of pollen once, as she passes it" {
  pollen = [0.5, 2.5, 0.2].map(angle => Place { radius: 780.0, angle })
  var run = Run(Level { wall: 800.0, crank: brisk, pollen })
  run.hold(Controls { heading: :right }, 120)
  run.hold(Controls { heading: :left }, 120)
  expect run.now().pollen == [2, 0]
}

test "a drop that brushes her gums her wings, and one that misses doesn't" {
  // The cell empties near full spin. Its drop lags about 0.1 radians on the way out to her.
  (angle, hits) = each((0.1, true), (-0.1, false))
  cells: List<Cell> = [Cell { radius: 640, angle, grip: 640 }]
  var run = Run(Level { wall: 800.0, crank: brisk, cells })
  run.hold(Controls {}, 120)
  expect run.frames.any(frame => frame.bee.gum == grooming_ticks) == hits
}

test "each Hop reaches the axle when it should, with its pollen and its emptied cells" {
  (still, ticks, pollen, emptied) = each(
    (54, 387, 0, 122),
    (55, 388, 0, 122),
    (60, 394, 0, 122),
    (35, 445, 0, 123),
    (36, 445, 0, 123),
    (0, 518, 1, 127),
  )

  run = hop(still)
  expect run.is_won() and run.ticks() == ticks and run.now().pollen.size == pollen
  expect run.drops.count(drop => drop is not none) == emptied
}

test "going back and playing on gives the run that those controls make straight through" (
  tries: List<(Controls, Ticks, Ticks)>,
) {
  var run = Run(busy_drum()), given = List<Controls>()
  for (controls, ticks, back) in tries {
    run.hold(controls, 2 * ticks)
    given.grow_by(2 * ticks, controls)
    tick = max(run.ticks() - back, 0)
    run = run.until(tick)
    given.truncate(tick)
  }

  straight = play_back(run.level, given)
  expect run.controls == given and run.frames == straight.frames and run.drops == straight.drops
}

test "at every tick of a win, going back gives just the run that there was then" {
  won = hop(0)
  var then = Run(won.level)
  for tick in 0..=won.ticks() {
    back = won.until(tick)
    expect back.frames == then.frames and back.drops == then.drops
    expect back.controls == then.controls and won.can_go_on_from(tick) == (tick < 518)
    if tick < won.ticks() { then.advance(won.controls[tick]) }
  }
}

test "she can go on from the last tick of an unfinished run, but not once the crank has stopped" {
  var run = Run(Level { wall: 800.0, crank: brisk })
  expect run.can_go_on_from(0)
  run.hold(Controls {}, 18_000)
  expect run.can_go_on_from(17_999) and not run.can_go_on_from(18_000)
}
