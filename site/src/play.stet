// The screen on which the game is played.
import browser
import icons { Icon }
import widgets/dialog
import ./buttons
import ./clock
import ./drums
import ./frames { each_frame }
import ./game
import ./gauges { Gauges, Practice, Racing, Spin }
import ./keys { KeyList }
import ./lens
import ./paint/picture
import ./practice { PracticeNotice }
import ./rivals
import ./rules/scene { Scene }
import ./screens
import ./sound
import ./starts
import ./thumbs { Thumbs }

fn draw_stage(canvas: HTMLCanvasElement) {
  scene = Scene { run: game.current, time: clock.time }
  picture.paint_game(canvas, lens.camera, scene, rivals.current, buttons.heading, drums.chosen)
}

fn draw_map(canvas: HTMLCanvasElement) {
  scene = Scene { run: game.current, time: clock.time }
  picture.paint_corner_map(canvas, lens.camera, scene, rivals.current)
}

pub view Play() {
  // The advice shows for as long as she's near the wall, where it covers nothing.
  live is_near_wall = lens.camera.distance > game.current.level.wall - 260.0

  <section class="play" aria-label={drums.chosen.title}>
    <canvas
      class="stage"
      role="img"
      aria-label="The bee in the drum"
      on.mount={await each_frame(seconds => {
        clock.play_for(seconds)
        draw_stage(element)
      })}
    ></canvas>
    <Gauges/>
    <Spin/>
    <Racing/>
    <Practice/>
    <nav class="tools" aria-label="Game">
      <Tool
        aria-label="Replay"
        data-tip="Replay from above"
        data-tip-keys="V"
        on.press={screens.show(:replay(:game))}
      >
        <Icon name={icons.eye}/>
      </Tool>
      <Tool aria-label="Pause" on.press={clock.pause()}><Icon name={icons.pause}/></Tool>
    </nav>
    <canvas
      class="map"
      role="img"
      aria-label="A map of the drum"
      on.mount={await each_frame(_ => draw_map(element))}
    ></canvas>
    <aside class="advice" class.hidden={not @is_near_wall}>
      <p><strong>"{drums.chosen.title}. "</strong>{drums.chosen.hint}</p>
      <KeyList/>
    </aside>
    <Thumbs/>
    if game.current.is_over() {
      <p class="curtain" role="status">
        <strong>
          if game.current.is_won() { "She's out!" } else { "The crank stops." }
        </strong>
        "Now see it from above…"
      </p>
    }
    if screens.showing == :paused { <Paused/> }
  </section>
}

// A browser makes no click of a tap while another finger is down, so this hears the finger lift.
view Tool(on.press, children: view(), ...button) {
  fn hear_taps(button: HTMLElement) {
    button.on_touchend(event => {
      if event.changed_touches.any(finger => is_on(button, finger)) {
        // A lone finger's click would come next, and land on whatever had appeared under it.
        event.prevent_default()
        on.press()
      }
    })
  }

  <button class="icon" on.click={on.press()} on.mount={hear_taps(element)} ...>children()</button>
}

fn is_on(button: HTMLElement, finger: Touch) -> Bool {
  box = button.get_bounding_client_rect()
  box.left <= finger.client_x <= box.right and box.top <= finger.client_y <= box.bottom
}

// A key press never leaves a dialog, so this one has to listen for the shortcuts that it lists.
view Paused() {
  <dialog.Dialog
    class="paused"
    on.keydown={keys.key_down(event)}
    aria-label="Paused"
    on.close={screens.show(:playing)}
  >
    <hgroup>
      <h2>"Paused"</h2>
      <PracticeNotice/>
    </hgroup>
    <p class="muted">
      "Get her to the glowing axle. For honors, gather all the pollen, or never flutter."
    </p>
    <KeyList/>
    <label>
      <input type="checkbox" role="switch" checked={sound.is_on} on.change={sound.toggle()}/>"Sound"
    </label>
    <div class="choices">
      <button class="primary" autofocus on.click={screens.show(:playing)}>"Carry on"</button>
      <button on.click={screens.show(:replay(:game))}>"Replay from above"</button>
      <button on.click={starts.start_over()}>"Start over"</button>
      <button on.click={screens.show(:menu)}>"All drums"</button>
    </div>
  </dialog.Dialog>
}
