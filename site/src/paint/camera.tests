import ../rules/bee { Bee, Controls, Heading }
import ../rules/crank { Drum }
import ../rules/frame { Frame }
import ../rules/harvests { Harvest }
import ../rules/plane { Place }

test "the camera settles with outward pointing down, and the bee below its middle" {
  bee = Vector { x: 700.0 }
  var camera = Camera.whole_drum(800.0)
  for _ in 0..300 { camera = camera.following(bee, 1.0 / 60.0) }
  expect (camera.middle() - Vector { x: 550.0 }).length() < 0.01
  expect camera.reach.is_near(400.0, 0.01)
}

test "the camera turns the short way as the bee passes the top of the drum" {
  camera = Camera.behind(Vector { y: 700.0 }.turned(3.1))
  expect 3.1 < camera.following(Vector { y: 700.0 }.turned(-3.1), 0.1).down < 3.19
}

// Whether the bee's middle is inside a picture of that size.
fn is_in_picture(camera: Camera, bee: Vector, size: Vector) -> Bool {
  pixel = (bee - camera.middle()).turned(-camera.down) * camera.zoom(size)
  pixel.x.abs() < size.x / 2.0 and pixel.y.abs() < size.y / 2.0
}

// She jumps from a comb just before this drum reverses, and flutters to the right as she floats.
test "a long leap doesn't take her off the side of an upright phone" {
  level = Harvest.lavender.level()
  place = Place { radius: 832.0, angle: -13.87 }
  var frame = Frame {
    drum: Drum { tick: 835, spin: level.crank.spin_at(835) },
    bee: Bee { ..Bee(level), place },
  }

  var camera = Camera.behind(place.vector())
  for tick in 0..200 {
    frame = frame.next(level, Controls { heading: :right, jumps: tick == 0, flutters: tick >= 40 })
    camera = camera.following(frame.bee.place.vector(), 1.0 / 60.0)
    expect is_in_picture(camera, frame.bee.place.vector(), Vector { x: 360.0, y: 640.0 })
  }
}

// She runs along an inner comb, jumps, and flutters on her way down to the wall.
test "a long fall doesn't take her off the bottom of a wide window" {
  level = Harvest.buckwheat.level()
  place = Place { radius: 487.0, angle: -4.632 }
  var frame = Frame {
    drum: Drum { tick: 335, spin: level.crank.spin_at(335) },
    bee: Bee { ..Bee(level), place, pace: -226.7 },
  }

  var camera = Camera.behind(place.vector())
  for tick in 0..200 {
    heading = if tick <= 30 { Heading.left } else { Heading.right }
    frame = frame.next(level, Controls { heading, jumps: tick == 30, flutters: tick > 30 })
    camera = camera.following(frame.bee.place.vector(), 1.0 / 60.0)
    expect is_in_picture(camera, frame.bee.place.vector(), Vector { x: 1280.0, y: 720.0 })
  }
}
