// The replay's record of where the bee has been. A leap has the same color in both views.
import browser
import ../rules/leaps { Span, latest, path, stretches }
import ../rules/plane { Vector }
import ../rules/scene { Scene, Viewpoint }
import ./pen { Pen, circle, fill, fill_circle, line, stroke }

const colors: List<Literal> = ["#5ee7ff", "#ff7a90", "#8dff8a", "#c9a2ff", "#6fa8ff", "#4dffd2"]

// So that a long run doesn't turn into a tangle, older leaps fade and then go.
const bright_leaps = 12
const visible_leaps = 40

pub fn leap_color(number: Int) -> Literal { colors[number % colors.size] }

// The pen is in the viewpoint's frame.
pub fn paint_trails(brush: Pen, scene: Scene, spans: [Span], viewpoint: Viewpoint) {
  wall = scene.run.level.wall
  current = latest(spans, scene.time) else return
  for number in max(current + 1 - visible_leaps, 0)..=current {
    brush.global_alpha = if current - number < bright_leaps { 1.0 } else { 0.2 }
    width = wall / if number == current { 54.0 } else { 84.0 }
    paint_leap(brush, scene, spans[number], viewpoint, width, leap_color(number))
  }

  brush.global_alpha = 1
  if viewpoint == :room { paint_ruler(brush, scene, spans[current]) }
}

// She coasts along a solid line, and flutters along a row of white beads. A white ring marks a
// bump. Where she scrapes along a comb, a thin white line joins her first bump to her last.
fn paint_leap(brush: Pen, scene: Scene, leap: Span, viewpoint: Viewpoint, width: F64, color: Str) {
  brush.begin_path()
  for span in stretches(scene.run, leap, :coasting) { line(brush, path(scene, span, viewpoint)) }
  stroke(brush, width * 1.8, "rgb(8 14 20 / 0.6)")
  stroke(brush, width, color)
  fill_circle(brush, scene.at(F64(leap.from)).bee(viewpoint), width * 1.15, color)

  brush.begin_path()
  for span in stretches(scene.run, leap, :fluttering) {
    for i, point in path(scene, span, viewpoint) {
      if i % 3 == 0 { circle(brush, point, width * 0.55) }
    }
  }

  fill(brush, "#ffffff")

  brush.begin_path()
  for span in stretches(scene.run, leap, :bumping) {
    line(brush, path(scene, span, viewpoint))
    for tick in [span.from + 1, span.to] {
      if tick <= scene.tick() {
        circle(brush, scene.at(F64(tick)).bee(viewpoint), width * 1.5)
      }
    }
  }

  stroke(brush, width * 0.5, "#ffffff")
}

// A thin line across the drum, along the way that she's coasting. It's drawn from her velocity at
// the start of the stretch, so it's a prediction, and she can be seen to keep to it.
fn paint_ruler(brush: Pen, scene: Scene, leap: Span) {
  coasting = stretches(scene.run, leap, :coasting)
  span = coasting.first_where(it => F64(it.from) <= scene.time <= F64(it.to)) else return
  flight = scene.run.frames[span.from].bee.flight
  heading = Vector { y: 2.0 * scene.run.level.wall }.turned(flight.velocity().angle())
  brush.begin_path()
  line(brush, [flight.at.vector() - heading, flight.at.vector() + heading])
  stroke(brush, scene.run.level.wall / 300.0, "rgb(255 255 255 / 0.55)")
}
