// How the beekeeper turns the drum, and how the drum's view and the room's view are related.
import ./flight { Flight, Spot, tick_seconds, ticks_per_second }
import ./plane { Place, Vector }

// A stroke takes this many ticks to get up to speed, and as many to stop.
const ramp_ticks = 50

// The beekeeper cranks a little harder all the time, until this tick.
pub const full_effort_tick = 40 * ticks_per_second

// The beekeeper cranks one way for a stroke, and then the other way. Spins are in thousandths of a
// radian a second, and the first stroke is counterclockwise.
pub data Crank { first_spin: Int, top_spin: Int, stroke_seconds: Int }
  where 0 < first_spin <= top_spin and stroke_seconds >= 2

fn Crank.stroke_ticks(self) -> Int { @stroke_seconds * ticks_per_second }

// This is 1 during a counterclockwise stroke, and -1 during a clockwise one.
pub fn Crank.direction_at(self, tick: Size) -> Int {
  if tick / @stroke_ticks() % 2 == 0 { 1 } else { -1 }
}

pub fn Crank.ticks_to_reversal(self, tick: Size) -> Int { @stroke_ticks() - tick % @stroke_ticks() }

pub fn Crank.spin_at(self, tick: Size) -> Int {
  claim -@top_spin <= result <= @top_spin

  // Strokes go counterclockwise and clockwise by turns. Each starts from rest, and between its
  // ramps it's at least as fast as the first spin.
  spec length = @stroke_seconds * ticks_per_second
  claim if tick / length % 2 == 0 { result >= 0 } else { result <= 0 }
  claim if tick % length == 0 { result == 0 }
  claim if ramp_ticks <= tick % length <= length - ramp_ticks { result.abs() >= @first_spin }

  extra = (@top_spin - @first_spin) * min(tick, full_effort_tick) / full_effort_tick
  ramp = min(min(tick % @stroke_ticks(), @ticks_to_reversal(tick)), ramp_ticks)
  @direction_at(tick) * ((@first_spin + extra) * ramp / ramp_ticks)
}

// The drum at one tick: how far it has turned, and how fast it's turning.
pub data Drum { tick: Size = 0, angle: F64 = 0.0, spin: Int = 0 }

pub fn Drum.radians_a_second(self) -> F64 { F64(@spin) / 1000.0 }

pub fn Drum.next(self, crank: Crank) -> Drum {
  claim is_cranked(crank, self, result)

  tick = @tick + 1
  Drum { tick, angle: @angle + @radians_a_second() * tick_seconds, spin: crank.spin_at(tick) }
}

// Whether `after` is the drum one tick later. It has turned by the spin that it had, and now has
// the spin that the crank gives it.
pub spec fn is_cranked(crank: Crank, before: Drum, after: Drum) -> Bool {
  after.tick == before.tick + 1
    and after.spin == crank.spin_at(after.tick)
    and identical(after.angle, before.angle + F64(before.spin) / 1000.0 * tick_seconds)
}

// How hard the spin presses outward at some distance from the axle, in units a second squared.
// Running at some pace to the right adds to a counterclockwise spin.
pub fn Drum.weight_at(self, radius: F64, pace: F64 = 0.0) -> F64 {
  if radius == 0.0 { 0.0 } else { (@radians_a_second() * radius + pace).powi(2) / radius }
}

// Where a spot in the room is on the drum.
pub fn Drum.place_of(self, spot: Spot) -> Place {
  place = spot.vector().place()
  Place { ..place, angle: place.angle - @angle }
}

// The flight of something that leaves a place on the drum, and so takes the drum's speed with it.
// Its own velocity is given as it would feel it, with x to its right and y outward.
pub fn Drum.launch(self, place: Place, velocity: Vector) -> Flight {
  angle = place.angle + @angle
  carried = Vector { x: @radians_a_second() * place.radius }
  Flight(Place { ..place, angle }.vector(), (velocity + carried).turned(angle))
}

// A flight's velocity as it's felt on the drum. This undoes `launch`.
pub fn Drum.felt_velocity(self, flight: Flight) -> Vector {
  place = flight.at.vector().place()
  flight.velocity().turned(-place.angle) - Vector { x: @radians_a_second() * place.radius }
}
