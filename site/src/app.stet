import browser
import ./paint/camera { Camera }
import ./paint/picture
import ./rules/bee { Controls }
import ./rules/harvests { Harvest }
import ./rules/run { Run }
import ./rules/scene { Scene }

fn animate(canvas: HTMLCanvasElement) {
  var spinning = Run(Harvest.clover.level())
  view_of_drum = Camera.whole_drum(spinning.level.wall)
  loop {
    _ = await Window.next_frame()
    spinning.advance(Controls {})
    brush = picture.aim(canvas, view_of_drum) else return
    scene = Scene { run: spinning, time: F64(spinning.ticks()) }
    picture.paint_world(brush, view_of_drum, scene, :room, :clover)
  }
}

view Page() {
  <main>
    <canvas
      class="stage"
      role="img"
      aria-label="The drum"
      on.mount={await animate(element)}
    ></canvas>
  </main>
}
