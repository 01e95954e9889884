test "the camera settles with outward pointing down, and the bee below its middle" {
  bee = Vector { x: 700.0 }
  var camera = Camera.whole_drum(800.0)
  for _ in 0..300 { camera = camera.following(bee, 1.0 / 60.0) }
  expect (camera.middle() - Vector { x: 550.0 }).length() < 0.01
  expect camera.reach.is_near(400.0, 0.01)
}

test "the camera turns the short way as the bee passes the top of the drum" {
  camera = Camera.behind(Vector { y: 700.0 }.turned(3.1))
  expect 3.1 < camera.following(Vector { y: 700.0 }.turned(-3.1), 0.1).down < 3.19
}
