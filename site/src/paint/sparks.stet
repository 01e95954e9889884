// Pollen, and the puffs of sparks that mark events. Both are painted in the drum's frame.
import browser
import math { tau }
import ../rules/events { Event }
import ../rules/plane { Place, Vector }
import ../rules/scene { Scene }
import ./pen { Pen, circle, fill, fill_circle }

pub const pollen_color: Literal = "#ff8ad8"

const puff_ticks = 26

pub fn paint_pollen(brush: Pen, scene: Scene) {
  for i, grain in scene.run.level.pollen {
    if scene.frame().pollen.has(i) { continue }
    middle = grain.vector()
    fill_circle(brush, middle, 27.0 + 3.0 * (scene.time / 14.0).sin(), "rgb(255 138 216 / 0.16)")
    fill_wreath(brush, middle, Place { radius: 13.0, angle: scene.time / 50.0 }, 4.2, pollen_color)
    fill_circle(brush, middle, 11.0, pollen_color)
    fill_circle(brush, middle, 5.5, "#ffe6f7")
  }
}

// Nine dots in a circle, of which `first` gives one.
fn fill_wreath(brush: Pen, middle: Vector, first: Place, dot_radius: F64, color: Str) {
  brush.begin_path()
  for dot in 0..9 {
    circle(brush, middle + first.vector().turned(tau * F64(dot) / 9.0), dot_radius)
  }

  fill(brush, color)
}

data Puff { reach: F64, color: Literal }

table puff_for(event: Event) -> Puff? {
  :landed   => Puff { reach: 34.0, color: "#fbe7b4" }
  :bumped   => Puff { reach: 42.0, color: "#ffffff" }
  :gummed   => Puff { reach: 56.0, color: "#ffa014" }
  :gathered => Puff { reach: 96.0, color: pollen_color }
  :escaped  => Puff { reach: 260.0, color: "#fff6d6" }
  else      => none
}

pub fn paint_puffs(brush: Pen, scene: Scene) {
  frames = scene.run.frames
  for tick in max(scene.tick() - puff_ticks + 1, 1)..=scene.tick() {
    left = max(1.0 - (scene.time - F64(tick)) / F64(puff_ticks), 0.0)
    for event in events.between(frames[tick - 1], frames[tick]) {
      puff = puff_for(event) else continue
      first = Place { radius: puff.reach * (1.0 - 0.6 * left * left), angle: F64(tick) }
      fill_wreath(
        brush,
        frames[tick].bee.place.vector(),
        first,
        left * puff.reach / 14.0,
        puff.color,
      )
    }
  }
}
