// The screen on which the game is played.
import browser
import ./frames { each_frame }
import ./game
import ./paint/bee { paint_bee }
import ./paint/picture
import ./rules/scene { Scene }

fn paint(canvas: HTMLCanvasElement) {
  brush = picture.aim(canvas, game.lens) else return
  scene = Scene { run: game.current, time: game.time }
  picture.paint_world(brush, game.lens, scene, :drum, game.harvest)
  paint_bee(brush, scene, :drum, 1.1)
}

pub view Play() {
  <canvas
    class="stage"
    role="img"
    aria-label="The bee in the drum"
    on.mount={await each_frame(seconds => {
      game.play_for(seconds)
      paint(element)
    })}
  ></canvas>
}
