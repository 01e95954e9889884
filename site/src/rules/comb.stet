// A comb is a curved slab at one distance from the axle. Its top is the face toward the axle.
import ./plane { Place, turn_between }

pub const bee_radius = 18.0

// The cells are hexagons, and this is the distance from the middle of one to a corner.
pub const cell_radius = 13.0
const cell_width = cell_radius * 1.732
const row_height = cell_radius * 1.5
const frame_width = 3.0

// The top is a distance from the axle. The middle and the half width are angles.
pub data Comb { top: F64, middle: F64, half_width: F64, rows: Int = 2 }

pub fn Comb.bottom(self) -> F64 { @row_radius(@rows - 1) + cell_radius + frame_width }

fn Comb.row_radius(self, row: Int) -> F64 {
  @top + frame_width + cell_radius + F64(row) * row_height
}

// How far from the axle the bee's middle is while she stands on this comb.
pub fn Comb.standing_radius(self) -> F64 { @top - bee_radius }

// Whether any of the bee's feet would be over this comb, if she were at that angle.
pub fn Comb.spans(self, angle: F64) -> Bool {
  turn_between(@middle, angle).abs() <= @half_width + 0.8 * bee_radius / @top
}

// Whether the bee would be partly inside this comb, if her middle were at that place.
pub fn Comb.blocks(self, place: Place) -> Bool {
  @standing_radius() < place.radius < @bottom() + bee_radius and @spans(place.angle)
}

// The middle of each cell. Every other row has one cell fewer, so that the hexagons interlock.
pub fn Comb.cell_places(self) -> List<Place> {
  span = 2.0 * (@half_width - frame_width / @top)
  count = (span * @row_radius(0) / cell_width).floor().to_int_clamped(1, 999)
  var places = List<Place>()
  for row in 0..@rows {
    in_row = count - row % 2
    for column in 0..in_row {
      from_middle = F64(column) - F64(in_row - 1) / 2.0
      angle = @middle + from_middle * span / F64(count)
      places.push(Place { radius: @row_radius(row), angle })
    }
  }

  places
}

// Evenly spaced combs at one distance from the axle. The angles are in degrees, and `first` is the
// middle of one comb.
pub fn ring(top: F64, count: Int, width: F64, first: F64, rows: Int = 2) -> List<Comb> {
  List.filled_by(count, i => Comb {
    top,
    middle: (first + 360.0 * F64(i) / F64(count)).to_radians(),
    half_width: width.to_radians() / 2.0,
    rows,
  })
}
