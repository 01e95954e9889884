// The controls for a touch screen: a rocker for the left thumb, and a button for the right.
import icons { Icon }
import ./buttons
import ./game
import ./rules/pad { Button }

fn finger(event: PointerEvent) -> Text { "finger {event.id}" }

fn side(event: PointerEvent) -> Button {
  if event.x < event.width / 2.0 { :left } else { :right }
}

// An element with a handler for moves keeps hearing a finger that has slid off it, so its release
// is never missed.
pub view Thumbs() {
  <div
    class="thumbs"
    on.pointerup={buttons.release(finger(event))}
    on.pointercancel={buttons.release(finger(event))}
    on.contextmenu.prevent={}
  >
    <div
      class="rocker"
      role="group"
      aria-label="Run"
      on.pointerdown={buttons.press(finger(event), side(event))}
      on.pointermove={buttons.slide(finger(event), side(event))}
    >
      <span class.held={buttons.heading == :left}><Icon name={icons.arrow_left}/></span>
      <span class.held={buttons.heading == :right}><Icon name={icons.arrow_right}/></span>
    </div>
    <div
      class="jump"
      class.held={buttons.is_jump_held}
      on.pointerdown={buttons.press(finger(event), :jump)}
      on.pointermove={}
    >
      if game.current.now().bee.is_standing() { "Jump" } else { "Flutter" }
    </div>
  </div>
}
