import ./comb { Comb }
import ./samples { steady }

// In these drums the bee stands 1,000 units from the axle.
fn drum_with(combs: [Comb]) -> Level { Level { wall: 1018.0, crank: steady, combs } }

// Every tick of a jump, to the landing. The drum turns steadily at `spin`.
fn jump(
  level: Level,
  spin: Int,
  from: F64 = 1000.0,
  run: Heading = :still,
  air: Controls = Controls {},
) -> List<Bee> {
  var drum = Drum { spin }
  start = Bee {
    ..Bee(level),
    place: Place { radius: from, angle: 0.0 },
    pace: run.sign * run_speed,
  }

  var path: List<Bee> = [start.next(level, drum, Controls { heading: run, jumps: true })]
  while path.size < 600 and not last(path).is_standing() {
    drum = Drum { ..drum.next(steady), spin }
    path.push(last(path).next(level, drum, air))
  }

  path
}

fn last(path: [Bee]) -> Bee { path[path.size - 1] }

fn height(path: [Bee]) -> F64 {
  var nearest = path[0].place.radius
  for bee in path { nearest = min(nearest, bee.place.radius) }
  path[0].place.radius - nearest
}

// A line that leaves radius r at speed u along the wall and j inward comes within
// r * u / sqrt(u * u + j * j) of the axle. The heights here were worked out from that.
test "running against the spin makes a higher jump, and running with it a lower one" {
  empty = drum_with([])
  expect height(jump(empty, 1000)).is_near(142.5, 0.2)
  expect height(jump(empty, 1000, run: :left)).is_near(215.1, 0.2)
  expect height(jump(empty, 1000, run: :right)).is_near(99.8, 0.2)
  expect height(jump(empty, -1000, run: :right)).is_near(215.1, 0.2)
}

test "she's lighter near the axle, and jumps higher there" {
  expect height(jump(drum_with([]), 1000, from: 500.0)).is_near(179.9, 0.2)
}

// The line cuts off an arc of 2 * atan(0.6) = 1.081 radians, and the drum turns 0.882 meanwhile.
test "a jump straight up lands ahead of the spin, whichever way that is" {
  expect last(jump(drum_with([]), 1000)).place.angle.is_near(0.199, 0.004)
  expect last(jump(drum_with([]), -1000)).place.angle.is_near(-0.199, 0.004)
}

test "in a drum that has stopped, a jump goes right to the axle" {
  expect jump(drum_with([]), 0).any(bee => bee.is_at_axle())
}

test "the arrow keys do nothing in the air unless she flutters" {
  empty = drum_with([])
  plain = last(jump(empty, 1000)).place
  expect last(jump(empty, 1000, air: Controls { heading: :left })).place == plain

  steered = jump(empty, 1000, air: Controls { heading: :left, flutters: true })
  expect last(steered).place.angle < plain.angle - 0.1
}

test "fluttering lifts her, until her wings give out" {
  path = jump(drum_with([]), 1000, air: Controls { flutters: true })
  expect path.count(bee => bee.is_fluttering) == 32
  expect height(path) > 200.0
}

test "she can't flutter with honey on her wings, until she has groomed it off" {
  level = drum_with([])
  var bee = Bee(level).gummed()
  for _ in 0..grooming_ticks { bee = bee.next(level, Drum {}, Controls {}) }
  expect bee.strength == 0
  for _ in 0..43 { bee = bee.next(level, Drum {}, Controls {}) }
  expect bee.strength == full_strength
}

test "she lands on a comb that she comes down on" {
  path = jump(drum_with([Comb { top: 900.0, middle: 0.2, half_width: 0.12 }]), 1000)
  expect last(path).place.radius == 882.0
}

test "she bumps her head on a comb that's above her" {
  path = jump(drum_with([Comb { top: 900.0, middle: 0.0, half_width: 0.3 }]), 1000)
  expect path.count(bee => bee.motion == :bumping) == 1
  expect last(path).place.radius == 1000.0 and height(path) < 31.0
}

test "she catches a ledge that she only just misses, and bounces off one that's higher" {
  level = drum_with([Comb { top: 900.0, middle: 0.2, half_width: 0.1 }])
  near = level.contact(Place { radius: 912.0, angle: 0.08 }, Place { radius: 914.0, angle: 0.09 })
  expect near == :floor(Place { radius: 882.0, angle: 0.09 })
  low = level.contact(Place { radius: 913.0, angle: 0.08 }, Place { radius: 915.0, angle: 0.09 })
  expect low == :side(Place { radius: 915.0, angle: 0.08 })
}

test "she falls when she runs off the end of a comb" {
  level = drum_with([Comb { top: 900.0, middle: 0.0, half_width: 0.1 }])
  var bee = Bee { ..Bee(level), place: Place { radius: 882.0, angle: 0.0 } }
  while bee.is_standing() {
    bee = bee.next(level, Drum { spin: 1000 }, Controls { heading: :right })
  }

  expect bee.motion == :falling and bee.place.angle.is_near(0.118, 0.003)
}

test "a comb that stands on the wall stops her running" {
  level = drum_with([Comb { top: 960.0, middle: 0.3, half_width: 0.1 }])
  var bee = Bee(level)
  for _ in 0..120 {
    bee = bee.next(level, Drum { spin: 1000 }, Controls { heading: :right })
  }

  expect bee.is_standing() and bee.place.angle.is_near(0.185, 0.002)
}
