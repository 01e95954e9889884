// What stays still while the drum turns: the floor of the honey house, and the light from its
// window.
import browser
import ./pen { Pen, fill, hoop, line, xy }

const board_width = 190.0
const floor_reach = 2660.0

pub fn paint_floor(brush: Pen, wall: F64) {
  brush.fill_style = "#20140c"
  brush.fill_rect(-floor_reach, -floor_reach, 2.0 * floor_reach, 2.0 * floor_reach)
  brush.fill_style = "#26180e"
  for board in -7..7 {
    brush.fill_rect(-floor_reach, F64(2 * board) * board_width, 2.0 * floor_reach, board_width)
  }

  hoop(brush, wall + 40.0, 60.0, "rgb(0 0 0 / 0.3)")
}

// From the drum, this sweeps past once a turn, and shows which way the spin is going.
pub fn paint_sunlight(brush: Pen, wall: F64) {
  for (from, to) in [(-0.62, -0.36), (-0.32, -0.06)] {
    brush.begin_path()
    line(
      brush,
      [xy(from, -1.0), xy(to, -1.0), xy(to + 0.5, 1.0), xy(from + 0.5, 1.0)].map(
        it => it * (wall * 1.6)
      ),
    )
    fill(brush, "rgb(255 214 140 / 0.04)")
  }
}
