import ./bee { Controls }
import ./crank { Crank }
import ./harvests { Harvest }
import ./level { Level }
import ./samples { steady }

// She jumps at tick 60. She jumps again at 200, and flutters from 211 to 220.
fn two_jumps(ticks: Int) -> Run {
  var played = Run(Level { wall: 1018.0, crank: steady })
  for tick in 1..=ticks {
    played.advance(Controls { jumps: tick == 60 or tick == 200, flutters: 211 <= tick <= 220 })
  }

  played
}

// The first jump takes 2 * 1000 * 600 / (1000² + 600²) seconds, which is 52.9 ticks.
test "a leap lasts from the jump to the landing, or to the end of the recording" {
  expect leaps(two_jumps(59)) == []
  expect leaps(two_jumps(60)) == [Span { from: 60, to: 60 }]
  expect leaps(two_jumps(230)) == [Span { from: 60, to: 113 }, Span { from: 200, to: 230 }]
}

test "the latest leap is the one that began last" {
  found = leaps(two_jumps(230))
  expect [59.9, 60.0, 199.0, 230.0].map(time => latest(found, time))
    == [none, some(0), some(0), some(1)]
}

test "a flutter cuts a leap's coasting in two" {
  (played, leap) = (two_jumps(230), Span { from: 200, to: 230 })
  expect stretches(played, leap, :fluttering) == [Span { from: 210, to: 220 }]
  expect stretches(played, leap, :coasting)
    == [Span { from: 200, to: 210 }, Span { from: 220, to: 230 }]
}

test "a path stops at the scene's time" {
  played = two_jumps(230)
  sizes = [59.0, 60.0, 62.5, 200.0].map(time => {
    path(Scene { run: played, time }, Span { from: 60, to: 113 }, :room).size
  })

  expect sizes == [0, 1, 4, 54]
}

// On the drum she leaves straight up and lands straight down, which is 180 degrees, less the 11
// by which the wall has curved under her. Her last two ticks aren't counted, and they turn her 5.
test "a jump is a hairpin on the drum" {
  expect bend(two_jumps(230), Span { from: 60, to: 113 }, :drum).is_near(164.0, 1.5)
}

test "a jump in a clockwise stroke bends as much, though it's the mirror image" {
  reversing = Crank { first_spin: 1000, top_spin: 1000, stroke_seconds: 4 }
  var played = Run(Level { wall: 1018.0, crank: reversing })
  for tick in 1..=360 { played.advance(Controls { jumps: tick == 300 }) }
  leap = Span { from: 300, to: 353 }
  expect leaps(played) == [leap]
  expect bend(played, leap, :drum).is_near(164.0, 1.5) and bend(played, leap, :room) < 0.01
}

test "a leap's bend adds up its coasting on both sides of a flutter" {
  played = two_jumps(230)
  [whole, before, after] = [(200, 230), (200, 210), (220, 230)].map(((from, to)) => {
    bend(played, Span { from, to }, :drum)
  }) else panic("there are three spans")

  expect before > 5.0 and after > 5.0 and whole.is_near(before + after, 1e-6)
}

type Ticks = Int where 1 <= it <= 90

test "whatever the player does, no leap bends at all in the room" (
  harvest: Harvest,
  presses: List<(Controls, Ticks)>,
) {
  var played = Run(harvest.level())
  for (controls, ticks) in presses {
    for _ in 0..ticks { played.advance(controls) }
  }

  expect leaps(played).all(leap => bend(played, leap, :room) < 0.01)
}
