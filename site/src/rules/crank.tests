import ./plane { turn_between }

const crank = Crank { first_spin: 800, top_spin: 1200, stroke_seconds: 10 }

test "each stroke starts from rest, and goes the other way a little harder" {
  expect [0, 600, 1200].all(tick => crank.spin_at(tick) == 0)
  expect crank.spin_at(300) == 850
  expect crank.spin_at(900) == -950
  expect crank.spin_at(1500) == 1050
  expect crank.spin_at(3300) == -1200
}

test "the drum never jerks" (tick: u16) {
  expect (crank.spin_at(Int(tick) + 1) - crank.spin_at(tick)).abs() <= 25
}

// The ramp up turns it as far as 24.5 ticks at full spin would, and the ramp down as far as 25.5.
test "a clockwise stroke unwinds the counterclockwise one before it" {
  steady = Crank { first_spin: 1200, top_spin: 1200, stroke_seconds: 10 }
  (ticks, at_full_spin) = each((300, 274.5), (600, 550.0), (900, 275.5), (1200, 0.0))
  var drum = Drum {}
  for _ in 0..ticks { drum = drum.next(steady) }
  expect drum.angle.is_near(1.2 * at_full_spin / 60.0, 1e-9)
}

test "weight fades toward the axle, whichever way the drum turns" {
  drum = Drum { spin: each(2000, -2000) }
  expect [800.0, 200.0, 0.0].map(radius => drum.weight_at(radius)) == [3200.0, 800.0, 0.0]
}

test "something that's let go leaves along the tangent" {
  flight = Drum { spin: 1200 }.launch(Place { radius: 500.0, angle: 0.0 }, Vector {})
  expect flight.after(60).at.vector() == Vector { x: 600.0, y: 500.0 }
}

test "the drum reads back what it launched" (angle: i8, turned: i8, spin: i8, x: i8, y: i8) {
  drum = Drum { angle: F64(turned), spin: Int(spin) * 10 }
  velocity = Vector { x: F64(x), y: F64(y) }
  flight = drum.launch(Place { radius: 700.0, angle: F64(angle) }, velocity)
  expect (drum.felt_velocity(flight) - velocity).length() < 0.1
  expect turn_between(drum.place_of(flight.at).angle, F64(angle)).abs() < 1e-5
}
