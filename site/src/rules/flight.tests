test "a flight covers its velocity in a second" {
  flight = Flight(Vector { x: 10.0, y: 20.0 }, Vector { x: 600.0, y: -120.0 })
  expect flight.after(60).at.vector() == Vector { x: 610.0, y: -100.0 }
}

test "a push changes where a flight is going, and not where it is" {
  flight = Flight(Vector { x: 10.0 }, Vector { x: 60.0 }).pushed(Vector { y: 120.0 })
  expect flight.at.vector() == Vector { x: 10.0 }
  expect flight.after(30).at.vector() == Vector { x: 40.0, y: 60.0 }
}
