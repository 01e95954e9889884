// Puts each of the page's pictures together, from the floor up: the game, its map, the first
// screen's preview and the replay's two views.
import browser
import ../rules/bee as bee_rules { Heading }
import ../rules/harvests { Harvest }
import ../rules/leaps { Span }
import ../rules/plane { Vector }
import ../rules/race { Rival }
import ../rules/scene { Scene, Viewpoint }
import ./bee { paint_bee }
import ./camera { Camera }
import ./drum
import ./ghost { paint_ghost }
import ./guide
import ./honey
import ./map { paint_map }
import ./pen { Pen, fill_circle, placed }
import ./room
import ./sparks
import ./trails { paint_trails }

// A canvas has at most this many pixels to a CSS pixel, since more are slow and hard to see.
const finest = 2.0

// The game's dots look this far ahead, which is longer than any ordinary jump.
const forecast_ticks = 150

// The game, close up. Its dots show a jump toward `heading`, from the run's latest frame.
pub fn paint_game(
  canvas: HTMLCanvasElement,
  camera: Camera,
  scene: Scene,
  rival: Rival?,
  heading: Heading,
  harvest: Harvest,
) {
  brush = aim(canvas, camera) else return
  size = Vector { x: F64(canvas.width), y: F64(canvas.height) }
  sight = size.length() / 2.0 / camera.zoom(size) + 40.0
  middle = camera.middle()
  paint_extractor(brush, scene, :drum, harvest, point => (point - middle).length() < sight)
  paint_lights(brush, scene, :drum)
  sparks.paint_puffs(brush, scene)
  honey.paint_drops(brush, scene, :drum, harvest, 9)
  paint_racers(brush, scene, rival, :drum, 1.1, () => {
    if not scene.run.is_over() {
      now = scene.run.now()
      guide.paint_forecast(brush, now, now.forecast(scene.run.level, heading, forecast_ticks))
    }

    guide.paint_wake(brush, scene)
  })
}

// The game's map, which is turned as the game's camera is.
pub fn paint_corner_map(canvas: HTMLCanvasElement, camera: Camera, scene: Scene, rival: Rival?) {
  overview = Camera { ..Camera.whole_drum(scene.run.level.wall), down: camera.down }
  brush = aim(canvas, overview) else return
  paint_map(brush, scene, rival)
}

// The whole drum, as the beekeeper sees it.
pub fn paint_preview(canvas: HTMLCanvasElement, scene: Scene, harvest: Harvest) {
  wall = scene.run.level.wall
  brush = aim(canvas, Camera.whole_drum(wall)) else return
  paint_extractor(brush, scene, :room, harvest, _ => true)
  paint_lights(brush, scene, :room)
  honey.paint_drops(brush, scene, :room, harvest, 9)
  paint_bee(brush, scene, :room, wall / 560.0)
}

// The whole drum, with the bee's leaps drawn over it. The combs are dimmed so that those stand out.
pub fn paint_overview(
  canvas: HTMLCanvasElement,
  scene: Scene,
  rival: Rival?,
  leaps: [Span],
  viewpoint: Viewpoint,
  harvest: Harvest,
) {
  wall = scene.run.level.wall
  brush = aim(canvas, Camera.whole_drum(wall)) else return
  paint_extractor(brush, scene, viewpoint, harvest, _ => true)
  fill_circle(brush, Vector {}, wall, "rgb(20 12 8 / 0.3)")
  paint_lights(brush, scene, viewpoint)
  honey.paint_drops(brush, scene, viewpoint, harvest, 24)
  paint_trails(brush, scene, leaps, viewpoint)
  paint_racers(brush, scene, rival, viewpoint, wall / 480.0, () => {})
}

// Gives a canvas as many pixels as it has on the screen, and returns a pen whose origin is at the
// axle and that measures in the drum's units.
fn aim(canvas: HTMLCanvasElement, camera: Camera) -> Pen? {
  density = min(window.device_pixel_ratio, finest)
  width = (F64(canvas.client_width) * density).to_int_clamped(1, 8192)
  height = (F64(canvas.client_height) * density).to_int_clamped(1, 8192)
  if canvas.width != width { canvas.width = width }
  if canvas.height != height { canvas.height = height }

  brush = try canvas.get_context("2d")
  size = Vector { x: F64(width), y: F64(height) }
  zoom = camera.zoom(size)
  brush.reset_transform()
  brush.clear_rect(0, 0, width, height)
  brush.set_transform(zoom, 0, 0, zoom, size.x / 2.0, size.y / 2.0 - camera.distance * zoom)
  brush.rotate(camera.down)
  brush.line_cap = :round
  brush.line_join = :round
  brush
}

// The ghost and then the bee, at one size. What `between` paints is over the ghost and under her.
fn paint_racers(
  brush: Pen,
  scene: Scene,
  rival: Rival?,
  viewpoint: Viewpoint,
  size: F64,
  between: fn(),
) {
  paint_ghost(brush, scene, rival, viewpoint, size)
  between()

  // The game's time goes on after a win, while she climbs out of the drum, toward the screen.
  climb = if scene.run.is_won() { max(scene.time - F64(scene.run.ticks()), 0.0) } else { 0.0 }
  paint_bee(brush, scene, viewpoint, size + (climb / 40.0).powi(2))
}

// `is_in_view` is asked about points on the drum, so that those out of sight can be skipped.
fn paint_extractor(
  brush: Pen,
  scene: Scene,
  viewpoint: Viewpoint,
  harvest: Harvest,
  is_in_view: fn(Vector) -> Bool,
) {
  level = scene.run.level
  in_room(brush, scene, viewpoint, () => room.paint_floor(brush, level.wall))
  on_drum(brush, scene, viewpoint, () => {
    drum.paint_basin(brush, level.wall)
    for comb in level.combs { drum.paint_frame(brush, comb) }
    honey.paint_cells(brush, scene, harvest, is_in_view)
    honey.paint_splashes(brush, scene, harvest, is_in_view)
    drum.paint_wall(brush, level.wall)
  })
}

fn paint_lights(brush: Pen, scene: Scene, viewpoint: Viewpoint) {
  in_room(brush, scene, viewpoint, () => room.paint_sunlight(brush, scene.run.level.wall))
  on_drum(brush, scene, viewpoint, () => {
    drum.paint_axle(brush, scene.time)
    sparks.paint_pollen(brush, scene)
  })
}

// The viewpoint decides whether it's the drum or the room that turns, and nothing else.
fn on_drum(brush: Pen, scene: Scene, viewpoint: Viewpoint, paint: fn()) {
  placed(brush, Vector {}, if viewpoint == :room { scene.drum_angle() } else { 0.0 }, paint)
}

fn in_room(brush: Pen, scene: Scene, viewpoint: Viewpoint, paint: fn()) {
  placed(brush, Vector {}, if viewpoint == :drum { -scene.drum_angle() } else { 0.0 }, paint)
}
