// The extractor itself: its steel floor, its wall, the frames of its combs and its axle.
import browser
import math { tau }
import ../rules/comb { Comb }
import ../rules/level { axle_radius }
import ../rules/plane { Place, Vector }
import ./pen { Pen, band, circle, fill, fill_circle, hoop, line, stroke }

const spokes = 12

pub fn paint_basin(brush: Pen, wall: F64) {
  glow = brush.create_radial_gradient(0, 0, 0, 0, 0, wall)
  glow.add_color_stop(0, "#4d6a6c")
  glow.add_color_stop(0.3, "#263d44")
  glow.add_color_stop(1, "#111d25")
  brush.begin_path()
  circle(brush, Vector {}, wall)
  brush.fill_style = glow
  brush.fill()

  brush.begin_path()
  for spoke in 0..spokes {
    angle = tau * F64(spoke) / F64(spokes)
    line(brush, [Vector {}, Place { radius: wall, angle }.vector()])
  }

  for groove in 1..8 { circle(brush, Vector {}, wall * F64(groove) / 8.0) }
  stroke(brush, 3.0, "rgb(190 225 235 / 0.05)")
}

pub fn paint_wall(brush: Pen, wall: F64) {
  hoop(brush, wall + 21.0, 42.0, "#5d7078")
  hoop(brush, wall + 3.0, 6.0, "#c3d2d4")
  hoop(brush, wall + 38.0, 8.0, "#37454c")
  brush.begin_path()
  for rivet in 0..72 {
    circle(brush, Place { radius: wall + 20.0, angle: tau * F64(rivet) / 72.0 }.vector(), 4.5)
  }

  fill(brush, "#93a6ab")
}

pub fn paint_frame(brush: Pen, comb: Comb) {
  (from, to) = (comb.middle - comb.half_width, comb.middle + comb.half_width)
  (middle, depth) = ((comb.top + comb.bottom()) / 2.0, comb.bottom() - comb.top)
  brush.line_cap = :butt
  band(brush, middle + 9.0, from, to, depth, "rgb(0 0 0 / 0.22)")
  band(brush, middle, from, to, depth, "#9a6628")
  brush.line_cap = :round
  band(brush, comb.top + 2.0, from, to, 6.0, "#fbe7b4")
}

// The axle is the way out, so it shines.
pub fn paint_axle(brush: Pen, time: F64) {
  reach = axle_radius * (2.7 + 0.2 * (time / 24.0).sin())
  halo = brush.create_radial_gradient(0, 0, axle_radius, 0, 0, reach)
  halo.add_color_stop(0, "rgb(255 246 200 / 0.6)")
  halo.add_color_stop(1, "rgb(255 246 200 / 0)")
  brush.begin_path()
  circle(brush, Vector {}, reach)
  brush.fill_style = halo
  brush.fill()

  fill_circle(brush, Vector {}, axle_radius, "#fff6d6")
  hoop(brush, axle_radius - 9.0, 3.0, "#e2c276")
  brush.begin_path()
  line(brush, List.filled_by(6, i => Place { radius: 26.0, angle: tau * F64(i) / 6.0 }.vector()))
  fill(brush, "#d9ae52")
  fill_circle(brush, Vector {}, 11.0, "#8a6424")
}
