import math { tau }

const comb = Comb { top: 500.0, middle: 0.0, half_width: 0.2 }

test "a comb blocks a bee who overlaps it, but not one who stands on it" {
  expect not comb.blocks(Place { radius: 482.0, angle: 0.0 })
  expect comb.blocks(Place { radius: 483.0, angle: 0.0 })
  expect comb.blocks(Place { radius: 569.0, angle: -0.22 })
  expect not comb.blocks(Place { radius: 570.0, angle: 0.0 })
  expect not comb.blocks(Place { radius: 520.0, angle: 0.24 })
}

test "a comb is in the same place after a whole lap" {
  expect comb.blocks(Place { radius: 520.0, angle: each(tau, -3.0 * tau) + 0.1 })
}

test "the cells fill the comb, and don't overlap" {
  cells = comb.cell_places()
  expect cells.size == 8 + 7
  for i, cell in cells {
    expect comb.top < cell.radius - cell_radius and cell.radius + cell_radius < comb.bottom()
    expect cell.angle.abs() < comb.half_width
    expect cells[..i].all(other => (other.vector() - cell.vector()).length() >= cell_width)
  }
}

test "a ring spaces its combs evenly" {
  combs = ring(400.0, 3, 50.0, 10.0)
  expect combs.map(it => it.middle.to_degrees().round()) == [10.0, 130.0, 250.0]
  expect combs.all(it => it.half_width.to_degrees().round() == 25.0)
}
