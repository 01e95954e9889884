// What helps a player to aim: dots along the leap that's ahead, and a wake along the one behind.
import browser
import ../rules/frame { Frame }
import ../rules/scene { Scene }
import ./pen { Pen, circle, fill_circle, line, stroke }

const ticks_per_dot = 3
const wake_ticks = 36

// The pen is in the drum's frame. A ring marks the landing, and it's green if that's a step inward.
pub fn paint_forecast(brush: Pen, now: Frame, forecast: [Frame]) {
  end = forecast.last() else return
  for i, frame in forecast {
    // On the ground the dots are counted from her, and in the air from the start of the run. Either
    // way they don't crawl.
    count = if now.bee.is_standing() { i } else { frame.drum.tick }
    if i < 3 or count % ticks_per_dot != 0 { continue }
    fill_circle(brush, frame.bee.place.vector(), 3.0, "rgb(235 250 255 / 0.65)")
  }

  if not end.bee.is_standing() and not end.bee.is_at_axle() { return }
  is_gain = now.bee.is_standing() and end.bee.place.radius < now.bee.place.radius
  brush.begin_path()
  circle(brush, end.bee.place.vector(), if is_gain { 15.0 } else { 10.0 })
  stroke(
    brush,
    if is_gain { 5.0 } else { 2.5 },
    if is_gain { "#7dffb0" } else { "rgb(235 250 255 / 0.65)" },
  )
}

pub fn paint_wake(brush: Pen, scene: Scene) {
  for ago in 0..wake_ticks {
    later = scene.at(scene.time - F64(ago))
    if later.frame().bee.is_standing() { continue }
    freshness = 1.0 - F64(ago) / F64(wake_ticks)
    brush.begin_path()
    line(brush, [later.bee(:drum), scene.at(later.time - 1.0).bee(:drum)])
    brush.global_alpha = 0.35 * freshness
    stroke(
      brush,
      9.0 * freshness,
      if later.frame().bee.is_fluttering { "#c9efff" } else { "#ffe9a8" },
    )
  }

  brush.global_alpha = 1
}
