// How the bee moves. She runs in the drum's frame, and she flies in the room's.
import ./comb { bee_radius }
import ./crank { Drum }
import ./flight { Flight, is_continued, tick_seconds }
import ./level { Contact, Level, axle_radius }
import ./plane { Place, Vector }

// Speeds are in units a second, and the rest are in units a second squared.
pub const run_speed = 240.0
const jump_speed = 600.0
const run_acceleration = 1100.0
const braking = 2600.0
const flutter_lift = 540.0
const flutter_steering = 1100.0

// The share of her speed that she keeps when she bounces off a comb.
const bounce = 0.25

// A tick of fluttering costs `flutter_cost`, so rested wings last for 32 ticks.
pub const full_strength = 256
const flutter_cost = 8

// Honey on her wings takes this many ticks to groom off.
pub const grooming_ticks = 100

pub table Heading | sign: F64 {
  left            | -1.0
  still           | 0.0
  right           | 1.0
}

pub data Controls { heading: Heading = :still, jumps: Bool = false, flutters: Bool = false }

// How the latest tick ended for her. Fluttering isn't one of these, since it can end in open air,
// in a bump or in a landing.
pub type Motion = walking | landing | jumping | falling | flying | bumping

pub type Strength = Int where 0 <= it <= full_strength

pub data Bee {
  // She's in one spot, which is given twice: on the drum, and in the room.
  place: Place,
  flight: Flight,
  motion: Motion = :walking,
  is_fluttering: Bool = false,
  // How fast she's running to her right, over whatever she stands on.
  pace: F64 = 0.0,
  faces_left: Bool = false,
  strength: Strength = full_strength,
  // The ticks of grooming that are left.
  gum: Int = 0,
}

pub fn Bee.new(level: Level) -> Bee {
  Bee { place: level.start(), flight: Drum {}.launch(level.start(), Vector {}) }
}

pub fn Bee.is_standing(self) -> Bool { @motion is :walking | :landing }

pub fn Bee.is_coasting(self) -> Bool { @motion == :flying and not @is_fluttering }

pub fn Bee.is_at_axle(self) -> Bool { @place.radius <= axle_radius + bee_radius }

pub fn Bee.gummed(self) -> Bee { Bee { ..self, strength: 0, gum: grooming_ticks } }

// The bee one tick later, when the drum has turned to `drum`.
pub fn Bee.next(self, level: Level, drum: Drum, controls: Controls) -> Bee {
  claim keeps_straight(level, drum, self, result)

  // She flutters only when she's asked to. It always tires her, and nothing else that she does can.
  claim if result.is_fluttering { controls.flutters }
  claim result.is_fluttering == (result.strength < @strength)

  var bee = Bee { ..self, is_fluttering: false }
  if controls.heading != :still { bee.faces_left = controls.heading == :left }
  bee.rest(controls)
  if @is_standing() { bee.run(level, drum, controls) } else { bee.fly(level, drum, controls) }
  bee
}

// Coasting means going straight on, at the same speed. In the air, nothing but a flutter or a
// collision stops her from coasting. The arrow keys don't, and nor does asking tired wings to beat.
pub spec fn keeps_straight(level: Level, drum: Drum, before: Bee, after: Bee) -> Bool {
  must_coast =
    not before.is_standing() and not after.is_fluttering and has_room_ahead(level, drum, before)
  (not must_coast or after.is_coasting())
    and (not after.is_coasting() or is_continued(before.flight, after.flight, 1))
}

pub spec fn has_room_ahead(level: Level, drum: Drum, bee: Bee) -> Bool {
  level.is_open(drum.place_of(bee.flight.after(1).at))
}

// Her wings recover quickly while she stands. They recover slowly in the air too, so that she's
// never left hanging where there's no weight to bring her down.
fn Bee.rest(edit self, controls: Controls) {
  if @gum > 0 {
    @gum -= 1
  } else if @is_standing() {
    @strength = min(@strength + 6, full_strength)
  } else if not controls.flutters {
    @strength = min(@strength + 1, full_strength)
  }
}

fn Bee.run(edit self, level: Level, drum: Drum, controls: Controls) {
  wanted = controls.heading.sign * run_speed
  change = tick_seconds * if wanted * @pace > 0.0 { run_acceleration } else { braking }
  @pace += (wanted - @pace).clamp(-change, change)

  ahead = Place { ..@place, angle: @place.angle + @pace * tick_seconds / @place.radius }
  if level.is_open(ahead) { @place = ahead } else { @pace = 0.0 }

  @motion = if controls.jumps {
    :jumping
  } else if level.has_floor(@place) {
    :walking
  } else {
    :falling
  }

  @flight =
    drum.launch(@place, Vector { x: @pace, y: if controls.jumps { -jump_speed } else { 0.0 } })
}

fn Bee.fly(edit self, level: Level, drum: Drum, controls: Controls) {
  @motion = :flying
  if controls.flutters and @strength >= flutter_cost { @flutter(controls.heading) }

  @flight = @flight.after(1)
  ahead = drum.place_of(@flight.at)
  if level.is_open(ahead) { @place = ahead } else { @hit(level.contact(@place, ahead), drum) }
}

fn Bee.flutter(edit self, heading: Heading) {
  thrust = Vector { x: heading.sign * flutter_steering, y: -flutter_lift }
  @flight = @flight.pushed(thrust.turned(@flight.at.vector().angle()) * tick_seconds)
  @strength -= flutter_cost
  @is_fluttering = true
}

fn Bee.hit(edit self, contact: Contact, drum: Drum) {
  felt = drum.felt_velocity(@flight)
  (place, velocity) = match contact {
    :floor(place) => (place, Vector {})
    :ceiling(place) => (place, Vector { x: felt.x / 2.0, y: felt.y.abs() * bounce })
    :side(place) => (place, Vector { x: -felt.x * bounce, y: felt.y })
  }

  @place = place
  @flight = drum.launch(place, velocity)
  @pace = 0.0
  @motion = if contact is :floor(_) { :landing } else { :bumping }
}
