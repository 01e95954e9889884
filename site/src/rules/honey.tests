import ./comb { ring }

const near = Cell { radius: 300, angle: 0.0, grip: 600 }
const far = Cell { radius: 600, angle: 0.0, grip: 600 }

// The tick at which each of the two cells emptied, if the drum had these spins at ticks 0, 1 and
// on.
fn emptied_at(spins: [Int]) -> List<Int?> {
  var drops: List<Drop?> = [none, none]
  for tick, spin in spins { shake([near, far], edit drops, Drum { tick, spin }) }
  drops.map(drop => drop.map(it => Int(it.tick)))
}

test "a cell waits for the spin that its distance needs" {
  expect emptied_at([0, 999]) == [none, none]
  expect emptied_at([0, 999, 1000, 1414]) == [none, some(2)]
  expect emptied_at([0, 999, -1000, 1414, -1415]) == [some(4), some(2)]
}

test "a cell empties only once" {
  expect emptied_at([2000, 0, -2000, 3000]) == [some(0), some(0)]
}

test "a drop flies along the tangent until it meets the wall" {
  var drops: List<Drop?> = [none]
  shake([far], edit drops, Drum { tick: 10, spin: 1000 })
  drop = drops[0] else panic("the cell should have emptied")

  // At 600 units a second, the 800 units to the wall take 80 ticks.
  expect drop.splash_time(1000.0) == 90.0
  expect drop.spot_at(90).vector() == Vector { x: 800.0, y: 600.0 }
}

test "cells get grips from the whole range that's asked for" {
  grips = fill(ring(600.0, 4, 60.0, 0.0), 500, 503).map(cell => cell.grip)
  expect Set.of(grips).size == 4 and grips.min() == 500 and grips.max() == 503
}
