// A rival. It has the bee's outline and none of her colors, and what's behind it shows through.
import browser
import math { tau }
import ../rules/race { Rival }
import ../rules/scene { Scene, Viewpoint }
import ./bee { as_bee }
import ./pen { Pen, circle, fill, fill_oval, line, placed, stroke, xy }

pub const mist = "rgb(215 232 255 / 0.5)"
pub const rim = "rgb(215 232 255 / 0.85)"

// `scene` is the player's own. The ghost never stretches or squashes.
pub fn paint_ghost(brush: Pen, scene: Scene, rival: Rival?, viewpoint: Viewpoint, size: F64) {
  ghost = rival?.ghost_at(scene) else return
  as_bee(brush, ghost, viewpoint, size, 1.0, () => {
    // The body and the head are one shape, so that it's no thicker where they overlap.
    brush.begin_path()
    brush.ellipse(-4.0, -1.0, 19.5, 14.5, 0, 0, tau)
    circle(brush, xy(13.0, -4.0), 11.5)
    fill(brush, mist)

    brush.begin_path()
    for x in [-15.0, -7.0] {
      line(brush, [xy(x + 1.0, -11.0), xy(x - 1.0, -1.0), xy(x + 1.0, 9.0)])
    }

    for tip in [xy(16.0, -24.0), xy(24.0, -20.0)] { line(brush, [xy(15.0, -14.0), tip]) }
    circle(brush, xy(17.0, -6.0), 2.5)
    stroke(brush, 1.8, rim)

    is_fluttering = ghost.frame().bee.is_fluttering
    raised = if is_fluttering { 1.2 + 0.6 * (ghost.time * 2.3).sin() } else { 0.6 }
    placed(brush, xy(2.0, -13.0), -raised, () => {
      fill_oval(brush, xy(-13.0, 0.0), xy(13.0, 6.0), "rgb(215 232 255 / 0.25)")
      stroke(brush, 1.2, rim)
    })
  })
}
