// The honey in the combs. A cell gives up its one drop when the spin presses on it hard enough.
import random
import ./comb { Comb }
import ./crank { Drum }
import ./flight { Flight, Spot, is_continued, tick_seconds }
import ./plane { Place, Vector }

// The radius is a whole number, so that the rule for emptying is exact. The grip is the weight
// that the cell's honey can bear, in units a second squared.
pub data Cell { radius: Int, angle: F64, grip: Int }

pub fn Cell.place(self) -> Place { Place { radius: F64(@radius), angle: @angle } }

// Weight is spin squared times distance. The spin is in thousandths, so its square is in
// millionths.
pub fn Cell.gives_way(self, spin: Int) -> Bool {
  claim result == (spin.abs() * spin.abs() * @radius >= @grip * 1000 * 1000)

  // Honey that grips at all stays put in a drum that has stopped, and at the axle.
  claim if @grip > 0 and (spin == 0 or @radius == 0) { not result }

  spin * spin * @radius >= @grip * 1_000_000
}

// A cell's grip doesn't depend on where it is, so the outer cells tend to empty first.
pub fn fill(combs: [Comb], weakest: Int, strongest: Int) -> List<Cell> {
  var grips = random.new(7)
  combs.flat_map(comb => comb.cell_places()).map(place => Cell {
    radius: place.radius.round().to_int_clamped(),
    angle: place.angle,
    grip: weakest + grips.below(strongest - weakest + 1),
  })
}

// A cell's honey once it's loose: the tick when it left, and its flight at that tick.
pub data Drop { tick: Size, flight: Flight }

pub fn Drop.spot_at(self, tick: Int) -> Spot {
  claim is_continued(@flight, Flight { at: result, stride: @flight.stride }, tick - @tick)

  @flight.after(tick - @tick).at
}

// When the drop hits a wall of that radius, in ticks. It leaves along a tangent, so its path, its
// first radius and its last radius make a right triangle.
pub fn Drop.splash_time(self, wall: F64) -> F64 {
  distance = (wall.powi(2) - @flight.at.vector().length().powi(2)).sqrt()
  F64(@tick) + distance / @flight.stride.vector().length()
}

// Takes each cell's drop, or none if it's still full, and lets loose any that this spin can.
pub fn shake(cells: [Cell], edit drops: List<Drop?>, drum: Drum) {
  require drops.size == cells.size

  claim drops.size == cells.size
  claim every i in 0..cells.size {
    if (old drops)[i] is none and cells[i].gives_way(drum.spin) {
      drops[i] is some(drop) and is_thrown(cells[i], drum, drop)
    } else {
      drops[i] == (old drops)[i]
    }
  }

  for i, cell in cells {
    if drops[i] is none and cell.gives_way(drum.spin) { drops[i] = cell.throw(drum) }
  }
}

fn Cell.throw(self, drum: Drum) -> Drop {
  claim is_thrown(self, drum, result)

  Drop { tick: drum.tick, flight: drum.launch(@place(), Vector {}) }
}

// Whether the drop left that cell at that tick. It starts where the drum has carried the cell, with
// the cell's own velocity. That's along the tangent, and is reversed by a clockwise spin.
pub spec fn is_thrown(cell: Cell, drum: Drum, drop: Drop) -> Bool {
  (radius, angle) = (F64(cell.radius), cell.angle + drum.angle)

  // Adding zero turns -0.0 into 0.0, as `launch` does, and the prover tells those two apart.
  velocity = Vector { x: 0.0 + F64(drum.spin) / 1000.0 * radius }.turned(angle)
  drop.tick == drum.tick
    and drop.flight.at == Spot.nearest(Vector { y: radius }.turned(angle))
    and drop.flight.stride == Spot.nearest(velocity * tick_seconds)
}

// If a cell empties, so does any that's no nearer the axle and grips no harder, at any spin that's
// as fast in either direction.
pub proof fn outer_cells_empty_first(inner: Cell, outer: Cell, spin: Int, faster: Int) {
  require 0 <= inner.radius <= outer.radius, outer.grip <= inner.grip
  require spin.abs() <= faster.abs()

  claim if inner.gives_way(spin) { outer.gives_way(faster) }
}
