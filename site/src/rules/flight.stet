// Free flight, as it's seen from the room. Nothing here knows that the drum turns, so no force can
// bend a path. The curves that a player sees come only from looking at it from the drum.
import ./plane { Vector }

pub const ticks_per_second = 60
pub const tick_seconds = 1.0 / F64(ticks_per_second)

const grains_per_unit = 1000.0

// A point in the room, in whole grains, so that a straight line is exactly straight.
pub data Spot { x: Int = 0, y: Int = 0 }

pub fn Spot.nearest(point: Vector) -> Spot { Spot { x: to_grains(point.x), y: to_grains(point.y) } }

fn to_grains(length: F64) -> Int {
  (length * grains_per_unit).round().to_int() else panic("a length isn't finite")
}

pub fn Spot.vector(self) -> Vector { Vector { x: F64(@x), y: F64(@y) } / grains_per_unit }

// Where something is, and how far it goes in each tick.
pub data Flight { at: Spot, stride: Spot }

// The velocity is in units a second.
pub fn Flight.new(position: Vector, velocity: Vector) -> Flight {
  Flight { at: Spot.nearest(position), stride: Spot.nearest(velocity * tick_seconds) }
}

pub fn Flight.velocity(self) -> Vector { @stride.vector() / tick_seconds }

pub fn Flight.after(self, ticks: Int) -> Flight {
  claim is_continued(self, result, ticks)

  at = Spot { x: @at.x + @stride.x * ticks, y: @at.y + @stride.y * ticks }
  Flight { at, stride: @stride }
}

// The same flight with something added to its velocity.
pub fn Flight.pushed(self, push: Vector) -> Flight {
  Flight { at: @at, stride: Spot.nearest((@velocity() + push) * tick_seconds) }
}

// Whether `later` is where `first` has got to after so many ticks, at the same speed and heading.
pub spec fn is_continued(first: Flight, later: Flight, ticks: Int) -> Bool {
  later.stride == first.stride
    and later.at.x == first.at.x + first.stride.x * ticks
    and later.at.y == first.at.y + first.stride.y * ticks
}

// Whether one ruler can be laid through all three spots.
pub spec fn are_in_line(a: Spot, b: Spot, c: Spot) -> Bool {
  (b.x - a.x) * (c.y - a.y) == (b.y - a.y) * (c.x - a.x)
}

pub proof fn flights_are_straight(flight: Flight, a: Int, b: Int, c: Int) {
  claim are_in_line(flight.after(a).at, flight.after(b).at, flight.after(c).at)
}
