// The bee. She's drawn facing right, with her middle at the origin and her feet at y = 18.
import browser
import ../rules/bee { Bee, full_strength }
import ../rules/comb { bee_radius }
import ../rules/plane { Vector }
import ../rules/scene { Scene, Viewpoint }
import ./pen { Pen, fill_circle, fill_oval, line, placed, stroke, xy }

const fur = "#ffd23c"
const dark = "#2b1a10"
const outline = "#fff7dc"
const sticky = "rgb(255 160 20 / 0.85)"

// `size` enlarges her in a picture of the whole drum.
pub fn paint_bee(brush: Pen, scene: Scene, viewpoint: Viewpoint, size: F64) {
  bee = scene.frame().bee
  if bee.strength != full_strength {
    at_bee(brush, scene, viewpoint, () => paint_strength(brush, bee))
  }

  as_bee(brush, scene, viewpoint, size, stretch_of(scene), () => {
    paint_legs(brush, bee, scene.time)
    paint_body(brush)
    paint_head(brush, scene.time)
    paint_wings(brush, bee, scene.time)
    if bee.gum > 0 { paint_gum(brush, bee) }
  })
}

// Runs `paint` with the pen where the scene's bee is, facing as she does. She grows from her feet,
// and a `stretch` above 1 makes her taller and thinner.
pub fn as_bee(
  brush: Pen,
  scene: Scene,
  viewpoint: Viewpoint,
  size: F64,
  stretch: F64,
  paint: fn(),
) {
  facing = if scene.frame().bee.faces_left { -1.0 } else { 1.0 }
  at_bee(brush, scene, viewpoint, () => {
    brush.translate(0, bee_radius)
    brush.scale(size / stretch * facing, size * stretch)
    brush.translate(0, -bee_radius)
    paint()
  })
}

// Her feet point outward.
fn at_bee(brush: Pen, scene: Scene, viewpoint: Viewpoint, paint: fn()) {
  at = scene.bee(viewpoint)
  placed(brush, at, at.angle(), paint)
}

// She stretches for a moment as she jumps, and squashes as she lands.
fn stretch_of(scene: Scene) -> F64 {
  for ago in 0..8 {
    amount = 0.25 * (1.0 - F64(ago) / 8.0)
    match scene.at(scene.time - F64(ago)).frame().bee.motion {
      :jumping => return 1.0 + amount
      :landing | :bumping => return 1.0 - amount
      else => continue
    }
  }

  1.0
}

fn paint_legs(brush: Pen, bee: Bee, time: F64) {
  brush.begin_path()
  for leg, hip in [-9.0, -1.0, 7.0] {
    stride = (time * 0.7 + F64(leg) * 2.1).sin() * bee.pace / 45.0
    foot = if bee.is_standing() { xy(hip + stride, bee_radius - 1.0) } else { xy(hip - 6.0, 16.0) }
    line(brush, [xy(hip, 6.0), xy(hip + 2.0, 12.0), foot])
  }

  stroke(brush, 4.5, outline)
  stroke(brush, 2.2, dark)
}

fn paint_body(brush: Pen) {
  brush.begin_path()
  line(brush, [xy(-20.0, -2.0), xy(-27.0, 1.5), xy(-20.0, 3.0)])
  stroke(brush, 2.5, outline)
  fill_oval(brush, xy(-4.0, -1.0), xy(19.5, 14.5), outline)
  fill_circle(brush, xy(13.0, -4.0), 11.5, outline)
  fill_oval(brush, xy(-4.0, -1.0), xy(18.0, 13.0), fur)

  // The stripes are clipped to the oval that was just filled.
  brush.save()
  brush.clip()
  brush.begin_path()
  for x in [-17.0, -8.0, 1.0] {
    line(brush, [xy(x + 2.0, -15.0), xy(x - 1.0, -1.0), xy(x + 2.0, 13.0)])
  }

  stroke(brush, 4.6, dark)
  brush.restore()
}

fn paint_head(brush: Pen, time: F64) {
  sway = (time * 0.09).sin() * 1.5
  for tip in [xy(16.0 + sway, -24.0), xy(24.0 + sway, -20.0)] {
    brush.begin_path()
    line(brush, [xy(14.0, -11.0), tip])
    stroke(brush, 1.5, outline)
    fill_circle(brush, tip, 2.2, outline)
  }

  fill_circle(brush, xy(13.0, -4.0), 10.0, dark)
  openness = if time.floor_mod(200.0) > 193.0 { 0.15 } else { 1.0 }
  fill_oval(brush, xy(16.0, -6.0), xy(4.6, 5.2 * openness), "#ffffff")
  fill_oval(brush, xy(17.4, -6.0), xy(2.5, 3.0 * openness), dark)
  fill_circle(brush, xy(12.0, 1.0), 2.2, "#f08a5d")
}

// Her wings lie flat and sticky on her back until she flutters.
fn paint_wings(brush: Pen, bee: Bee, time: F64) {
  raised = if bee.is_fluttering {
    1.0 + 0.6 * (time * 2.3).sin()
  } else if bee.is_standing() or bee.gum > 0 {
    0.3
  } else {
    0.6
  }

  for extra in [0.35, 0.0] {
    placed(brush, xy(2.0, -11.0), -raised - extra, () => {
      fill_oval(brush, xy(-13.0, 0.0), xy(13.0, 6.0), "rgb(215 240 255 / 0.7)")
      stroke(brush, 1.0, "#ffffff")
      fill_oval(brush, xy(-21.0, 2.0), xy(4.0, 3.5), sticky)
    })
  }
}

fn paint_gum(brush: Pen, bee: Bee) {
  brush.global_alpha = min(F64(bee.gum) / 30.0, 1.0)
  fill_oval(brush, xy(-8.0, -13.0), xy(18.0, 9.0), sticky, tilt: 0.2)
  for drip in [xy(-19.0, -6.0), xy(-9.0, -2.0), xy(1.0, -5.0)] {
    fill_oval(brush, drip, xy(3.0, 7.0), sticky)
  }

  brush.global_alpha = 1
}

// A bar over her head shows how much flutter she has left.
fn paint_strength(brush: Pen, bee: Bee) {
  left = xy(-18.0, -44.0)
  brush.begin_path()
  line(brush, [left, xy(18.0, -44.0)])
  stroke(brush, 8.0, if bee.gum > 0 { sticky } else { "rgb(0 0 0 / 0.5)" })
  if bee.strength == 0 { return }
  brush.begin_path()
  line(brush, [left, left + Vector { x: 36.0 * F64(bee.strength) / F64(full_strength) }])
  stroke(brush, 4.5, "#c9efff")
}
