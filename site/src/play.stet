// The screen on which the game is played.
import browser
import ./frames { each_frame }
import ./game
import ./paint/bee { paint_bee }
import ./paint/guide
import ./paint/picture
import ./rules/scene { Scene }

// The dots look this far ahead, which is longer than any ordinary jump.
const forecast_ticks = 150

fn paint(canvas: HTMLCanvasElement) {
  brush = picture.aim(canvas, game.lens) else return
  scene = Scene { run: game.current, time: game.time }
  picture.paint_world(brush, game.lens, scene, :drum, game.harvest)
  now = game.current.now()
  guide.paint_forecast(
    brush,
    now,
    now.forecast(scene.run.level, game.buttons.heading(), forecast_ticks),
  )
  guide.paint_wake(brush, scene)
  paint_bee(brush, scene, :drum, 1.1)
}

pub view Play() {
  <canvas
    class="stage"
    role="img"
    aria-label="The bee in the drum"
    on.mount={await each_frame(seconds => {
      game.play_for(seconds)
      paint(element)
    })}
  ></canvas>
}
