// Honey in its three states: in a cell, in the air and on the wall.
import browser
import math { tau }
import ../rules/comb { cell_radius }
import ../rules/harvests { Harvest }
import ../rules/honey { Cell }
import ../rules/plane { Vector }
import ../rules/scene { Scene, Viewpoint }
import ./pen { Pen, circle, fill, line, stroke }

table honey_color(harvest: Harvest) -> Literal {
  :clover    => "#ffc62e"
  :lavender  => "#ffd766"
  :orange    => "#ffab24"
  :heather   => "#ffa852"
  :buckwheat => "#ff8a3d"
  :manuka    => "#ffbf4d"
}

const empty_color = "#38210c"
const shine = "rgb(255 250 220 / 0.7)"

const corners: List<Vector> =
  List.filled_by(6, i => Vector { y: cell_radius - 1.6 }.turned(tau * F64(i) / 6.0))

// Paints the cells for which `is_in_view` is true. The pen is in the drum's frame.
pub fn paint_cells(brush: Pen, scene: Scene, harvest: Harvest, is_in_view: fn(Vector) -> Bool) {
  var full = List<Vector>(), empty = List<Vector>()
  for i, cell in scene.run.level.cells {
    middle = cell.place().vector()
    if not is_in_view(middle) { continue }
    if scene.honey(i) is :held { full.push(middle) } else { empty.push(middle) }
  }

  fill_hexagons(brush, empty, empty_color)
  fill_hexagons(brush, full, honey_color(harvest))
  brush.begin_path()
  for middle in full {
    circle(brush, middle + oriented(Vector { x: -3.0, y: -4.0 }, middle), 2.2)
  }

  fill(brush, shine)
}

fn fill_hexagons(brush: Pen, middles: [Vector], color: Str) {
  brush.begin_path()
  for middle in middles {
    line(brush, corners.map(corner => middle + oriented(corner, middle)))
  }

  fill(brush, color)
}

// Turns an offset so that its y points outward at `at`. It's `turned` without the trigonometry,
// since there are thousands of corners in a frame.
fn oriented(offset: Vector, at: Vector) -> Vector {
  outward = at / at.length()
  outward * offset.y + Vector { x: outward.y, y: -outward.x } * offset.x
}

// Each splash slumps into a low mound. The pen is in the drum's frame, and the wall is painted
// afterward, over the mounds' outer halves.
pub fn paint_splashes(brush: Pen, scene: Scene, harvest: Harvest, is_in_view: fn(Vector) -> Bool) {
  brush.begin_path()
  for i in 0..scene.run.drops.size {
    :splashed(drop) = scene.honey(i) else continue
    middle = scene.drop(drop, :drum)
    if not is_in_view(middle) { continue }
    slump = 1.0 - (-(scene.time - drop.splash_time(scene.run.level.wall)) / 14.0).exp()
    (width, height) = (8.0 + slump * F64(14 + i % 17), 19.0 - slump * F64(10 + i % 5))
    start = middle + oriented(Vector { x: width }, middle)
    brush.move_to(start.x, start.y)
    brush.ellipse(middle.x, middle.y, width, height, -middle.angle(), 0, tau)
  }

  fill(brush, honey_color(harvest))
}

// A drop's tail shows where it was over some ticks. The pen is in the viewpoint's frame, so the
// tails are curved on the drum and straight in the room.
pub fn paint_drops(
  brush: Pen,
  scene: Scene,
  viewpoint: Viewpoint,
  harvest: Harvest,
  tail_ticks: Int,
) {
  color = honey_color(harvest)
  var tails = List<List<Vector>>()
  for i in 0..scene.run.drops.size {
    :flying(drop) = scene.honey(i) else continue
    tails.push(
      List.filled_by(tail_ticks + 1, ago => scene.at(scene.time - F64(ago)).drop(drop, viewpoint))
    )
  }

  brush.begin_path()
  for tail in tails { line(brush, tail) }
  brush.global_alpha = 0.35
  stroke(brush, 4.0, color)
  brush.global_alpha = 1

  brush.begin_path()
  for tail in tails { circle(brush, tail[0], 7.0) }
  fill(brush, color)
}
