// Paints a whole scene on a canvas, from the floor up.
import browser
import ../rules/harvests { Harvest }
import ../rules/plane { Vector }
import ../rules/scene { Scene, Viewpoint }
import ./camera { Camera }
import ./drum
import ./honey
import ./pen { Pen, placed }
import ./room
import ./sparks

// A canvas has at most this many pixels to a CSS pixel, since more are slow and hard to see.
const finest = 2.0

// Gives a canvas as many pixels as it has on the screen, and returns a pen that's at its middle
// and that measures in the camera's units.
pub fn aim(canvas: HTMLCanvasElement, camera: Camera) -> Pen? {
  density = min(window.device_pixel_ratio, finest)
  width = (F64(canvas.client_width) * density).to_int_clamped(1, 8192)
  height = (F64(canvas.client_height) * density).to_int_clamped(1, 8192)
  if canvas.width != width { canvas.width = width }
  if canvas.height != height { canvas.height = height }

  brush = try canvas.get_context("2d")
  size = Vector { x: F64(width), y: F64(height) }
  zoom = camera.zoom(size)
  brush.reset_transform()
  brush.clear_rect(0, 0, width, height)
  brush.set_transform(zoom, 0, 0, zoom, size.x / 2.0, size.y / 2.0 - camera.distance * zoom)
  brush.rotate(camera.down)
  brush.line_cap = :round
  brush.line_join = :round
  brush
}

pub fn paint_world(
  brush: Pen,
  camera: Camera,
  scene: Scene,
  viewpoint: Viewpoint,
  harvest: Harvest,
) {
  level = scene.run.level
  color = honey.honey_color(harvest)

  // The viewpoint decides which of the two stays still, and nothing else.
  (room_turn, drum_turn) = match viewpoint {
    :drum => (-scene.drum_angle(), 0.0)
    :room => (0.0, scene.drum_angle())
  }

  size = Vector { x: F64(brush.canvas.width), y: F64(brush.canvas.height) }
  sight = size.length() / 2.0 / camera.zoom(size) + 40.0
  middle = camera.middle().turned(-drum_turn)

  placed(brush, Vector {}, room_turn, () => room.paint_floor(brush, level.wall))
  placed(brush, Vector {}, drum_turn, () => {
    drum.paint_basin(brush, level.wall)
    for comb in level.combs { drum.paint_frame(brush, comb) }
    honey.paint_cells(brush, scene, color, point => (point - middle).length() < sight)
    honey.paint_splashes(brush, scene, color, point => (point - middle).length() < sight)
    drum.paint_wall(brush, level.wall)
    drum.paint_axle(brush, scene.time / 60.0)
    sparks.paint_pollen(brush, scene)
    sparks.paint_puffs(brush, scene)
  })

  honey.paint_drops(brush, scene, viewpoint, color)
  placed(brush, Vector {}, room_turn, () => room.paint_sunlight(brush, level.wall))
}
