// What's inside one drum, and what a bee meets as she moves through it.
import ./comb { Comb, bee_radius }
import ./crank { Crank }
import ./honey { Cell }
import ./plane { Place }

pub const axle_radius = 52.0
pub const pollen_count = 3

// Her feet are sticky, so she catches a ledge that she misses by no more than this.
const ledge_reach = 30.0

pub data Level {
  wall: F64,
  crank: Crank,
  combs: List<Comb> = [],
  cells: List<Cell> = [],
  pollen: List<Place> = [],
}

pub fn Level.start(self) -> Place { Place { radius: @wall - bee_radius, angle: 0.0 } }

// Whether there's room for the bee at that place.
pub fn Level.is_open(self, place: Place) -> Bool {
  place.radius <= @wall - bee_radius and not @combs.any(comb => comb.blocks(place))
}

// Whether a bee at that place has something right under her feet.
pub fn Level.has_floor(self, place: Place) -> Bool {
  place.radius == @wall - bee_radius
    or @combs.any(comb => comb.standing_radius() == place.radius and comb.spans(place.angle))
}

// What a flying bee ran into, and where it stopped her.
pub type Contact = floor(Place) | ceiling(Place) | side(Place)

// Takes a move from an open place to one that isn't. It tries the sideways part of the move first.
pub fn Level.contact(self, from: Place, to: Place) -> Contact {
  sideways = Place { ..from, angle: to.angle }
  if not @is_open(sideways) {
    ledge = @floor_at(sideways)
    if from.radius - ledge.radius <= ledge_reach and @is_open(ledge) { return :floor(ledge) }
  }

  end = if @is_open(sideways) { to } else { Place { ..to, angle: from.angle } }
  if @is_open(end) { return :side(end) }
  if to.radius > from.radius { :floor(@floor_at(end)) } else { :ceiling(from) }
}

// Where she'd stand on whatever fills that place.
fn Level.floor_at(self, place: Place) -> Place {
  var radius = @wall - bee_radius
  for comb in @combs {
    if comb.blocks(place) { radius = min(radius, comb.standing_radius()) }
  }

  Place { ..place, radius }
}
