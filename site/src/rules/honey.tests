import ./comb { ring }

const near = Cell { radius: 300, angle: 0.0, grip: 600 }
const far = Cell { radius: 600, angle: 0.0, grip: 600 }

// The tick at which each of the two cells emptied, if the drum had these spins at ticks 0, 1 and
// on.
fn emptied_at(spins: [Int]) -> List<Int?> {
  var drops: List<Drop?> = [none, none]
  for tick, spin in spins { shake([near, far], edit drops, Drum { tick, spin }) }
  drops.map(drop => drop.map(it => Int(it.tick)))
}

test "a cell waits for the spin that its distance needs" {
  expect emptied_at([0, 999]) == [none, none]
  expect emptied_at([0, 999, 1000, 1414]) == [none, some(2)]
  expect emptied_at([0, 999, -1000, 1414, -1415]) == [some(4), some(2)]
}

test "a cell empties only once" {
  expect emptied_at([2000, 0, -2000, 3000]) == [some(0), some(0)]
}

test "a drop flies along the tangent, the way that the drum spins, until it meets the wall" {
  (spin, x) = each((1000, 800.0), (-1000, -800.0))
  var drops: List<Drop?> = [none]
  shake([far], edit drops, Drum { tick: 10, spin })
  drop = drops[0] else panic("the cell should have emptied")

  // At 600 units a second, the 800 units to the wall take 80 ticks.
  expect drop.splash_time(1000.0) == 90.0
  expect drop.spot_at(90).vector() == Vector { x, y: 600.0 }
}

// This checks the trigonometry, which the claims share with the code. It asks only where the cell
// is a moment before and a moment after.
test "a drop starts in its cell, and moves as the cell was moving" (
  radius: u8,
  angle: i8,
  turned: i8,
  spin: i8,
) {
  cell = Cell { radius: 100 + 5 * Int(radius), angle: F64(angle) / 10.0, grip: 0 }
  drum = Drum { angle: F64(turned) / 3.0, spin: 10 * Int(spin) }
  [before, now, after] = [-0.001, 0.0, 0.001].map(seconds => {
    around = cell.angle + drum.angle + seconds * F64(spin) / 100.0
    Vector { x: around.sin(), y: around.cos() } * F64(cell.radius)
  }) else panic("there are three moments")

  flight = cell.throw(drum).flight
  expect (flight.at.vector() - now).length() < 0.001
  expect (flight.velocity() - (after - before) / 0.002).length() < 0.05
}

test "cells get grips from the whole range that's asked for" {
  grips = fill(ring(600.0, 4, 60.0, 0.0), 500, 503).map(cell => cell.grip)
  expect Set.of(grips).size == 4 and grips.min() == 500 and grips.max() == 503
}
