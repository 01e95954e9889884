test "an angle of zero is down, and a quarter turn on is to the right" {
  down = Place { radius: 10.0, angle: 0.0 }.vector()
  expect down == Vector { y: 10.0 }
  expect (down.turned(pi / 2.0) - Vector { x: 10.0 }).length() < 1e-9
}

test "a place and a vector name the same point" (x: i16, y: i16) {
  point = Vector { x: F64(x), y: F64(y) }
  expect (point.place().vector() - point).length() < 1e-6
}

test "a turn goes the shorter way around" {
  expect turn_between(0.1, tau - 0.1).is_near(-0.2, 1e-9)
  expect turn_between(-0.1, 5.0 * tau + 0.2).is_near(0.3, 1e-9)
}
