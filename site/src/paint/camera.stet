// What part of the world a picture shows.
import ../rules/plane { Vector, mix, turn_between }

// The bee's middle stays this far inside the picture, which leaves room for all of her.
const margin = 40.0

// `down` is the angle that points down the screen. The middle of the picture is `distance` from the
// axle in that direction, and `reach` is how many units fit between there and its nearest edge.
pub data Camera { down: F64 = 0.0, distance: F64 = 0.0, reach: F64 }

pub fn Camera.whole_drum(wall: F64) -> Camera { Camera { reach: wall + 70.0 } }

// Outward is down, and the bee is a little below the middle so that there's room to look ahead.
pub fn Camera.behind(bee: Vector) -> Camera {
  Camera { down: bee.angle(), distance: max(bee.length() - 150.0, 0.0), reach: 400.0 }
}

// The camera a moment later, as it glides after the bee. Her angle swings wildly as she passes the
// axle, so the camera turns more slowly there.
pub fn Camera.following(self, bee: Vector, seconds: F64) -> Camera {
  claim not is_cut_off(result, bee)

  goal = Camera.behind(bee)
  turning = 1.0 - (-seconds * min(bee.length() / 120.0, 5.0)).exp()
  gliding = 1.0 - (-seconds * 4.0).exp()
  moved = Camera {
    down: @down + turn_between(@down, goal.down) * turning,
    distance: mix(@distance, goal.distance, gliding),
    reach: mix(@reach, goal.reach, gliding),
  }

  // If she outruns it, it pulls back as far as it must.
  seen = (bee - moved.middle()).turned(-moved.down)
  Camera { ..moved, reach: max(moved.reach, max(seen.x.abs() + margin, seen.y.abs() + margin)) }
}

// Whether a picture of some shape would leave out part of her. The one that shows least is square.
spec fn is_cut_off(camera: Camera, bee: Vector) -> Bool {
  seen = (bee - camera.middle()).turned(-camera.down)
  seen.x.abs() + margin > camera.reach or seen.y.abs() + margin > camera.reach
}

pub fn Camera.middle(self) -> Vector { Vector { y: @distance }.turned(@down) }

// How many pixels a unit takes in a picture of that size.
pub fn Camera.zoom(self, size: Vector) -> F64 { min(size.x, size.y) / 2.0 / @reach }
