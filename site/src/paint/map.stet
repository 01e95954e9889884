// A small map of the whole drum, turned the same way as the game's picture.
import browser
import ../rules/level { axle_radius }
import ../rules/plane { Vector }
import ../rules/race { Rival }
import ../rules/scene { Scene }
import ./ghost { mist, rim }
import ./pen { Pen, band, fill_circle, hoop, stroke }
import ./sparks { pollen_color }

pub fn paint_map(brush: Pen, scene: Scene, rival: Rival?) {
  level = scene.run.level
  dot = level.wall / 16.0
  fill_circle(brush, Vector {}, level.wall, "rgb(12 22 28 / 0.88)")
  hoop(brush, level.wall + 15.0, 30.0, "#93a6ab")
  brush.line_cap = :butt
  for comb in level.combs {
    (from, to) = (comb.middle - comb.half_width, comb.middle + comb.half_width)
    band(brush, (comb.top + comb.bottom()) / 2.0, from, to, comb.bottom() - comb.top, "#a87a38")
  }

  fill_circle(brush, Vector {}, axle_radius * 1.3, "#fff6d6")
  for i, grain in level.pollen {
    if not scene.frame().pollen.has(i) { fill_circle(brush, grain.vector(), dot, pollen_color) }
  }

  if rival?.ghost_at(scene) is some(ghost) {
    fill_circle(brush, ghost.bee(:drum), dot * 1.6, mist)
    stroke(brush, dot * 0.4, rim)
  }

  fill_circle(brush, scene.bee(:drum), dot * 1.5, "#ffffff")
  fill_circle(brush, scene.bee(:drum), dot * 1.1, "#ffd23c")
}
