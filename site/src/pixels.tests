// Reads a canvas's color at a point that's given in the drum's units. This works out the pixel for
// itself, and not by the Camera, the Scene or the painters that the tests are checking.
import test_tabs { BrowserTab, css }
import ./rules/level { Level }
import ./rules/plane { Vector }

pub type Color = (Int, Int, Int)

// A picture of the whole drum shows this far beyond its wall.
const beyond_wall = 70.0

// The game's picture is centered this far inward of the bee, and shows this far to each edge.
const ahead_of_bee = 150.0
const close_reach = 400.0

// A square canvas, at the size that it had when this was made. The point `middle` is at its middle,
// the angle `down` points down the screen, and `reach` units fit between its middle and each edge.
pub type Canvas {
  tab: BrowserTab,
  selector: Text,
  width: F64,
  reach: F64,
  middle: Vector = Vector {},
  down: F64 = 0.0,
}

// The preview, the map or one of the replay's pictures.
pub fn whole_drum(tab: BrowserTab, selector: Str, level: Level) -> Canvas {
  Canvas { tab, selector, width: width_of(tab, selector), reach: level.wall + beyond_wall }
}

// The game's picture in a square window, once its camera has settled on a bee at that point.
pub fn close_up(tab: BrowserTab, bee: Vector) -> Canvas {
  Canvas {
    tab,
    selector: ".stage",
    width: width_of(tab, ".stage"),
    reach: close_reach,
    middle: Vector { y: bee.length() - ahead_of_bee }.turned(bee.angle()),
    down: bee.angle(),
  }
}

fn width_of(tab: BrowserTab, selector: Str) -> F64 { tab.bounding_box(css(selector)).width }

pub fn Canvas.color_at(self, point: Vector) -> Color {
  half = @width / 2.0
  pixel = Vector { x: half, y: half } + (point - @middle).turned(-@down) * (half / @reach)
  rgb_at(@tab, @selector, pixel.x, pixel.y)
}

// The color of a canvas's pixel. The map isn't opaque, so this is the color on black.
pub fn rgb_at(tab: BrowserTab, selector: Str, x: F64, y: F64) -> Color {
  color = tab.color_at(css(selector), x, y)
  (color.r * color.a / 255, color.g * color.a / 255, color.b * color.a / 255)
}
