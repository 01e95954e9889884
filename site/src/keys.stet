// The keyboard. The bee's keys go by their position, so that W, A and D suit any layout.
import ./game
import ./rules/pad { Button }
import ./sound

table button_for(code: Str) -> Button? {
  "ArrowLeft" or "KeyA"          => :left
  "ArrowRight" or "KeyD"         => :right
  "Space" or "ArrowUp" or "KeyW" => :jump
  else                           => none
}

pub fn key_down(event: KeyEvent) {
  if event.ctrl or event.meta or event.alt { return }
  if game.screen == :playing and button_for(event.code) is some(button) {
    event.prevent_default()

    // A key that was held through a pause may run again, but only a fresh press jumps.
    if not event.repeat or button != :jump { game.press(event.code, button) }
  } else if not event.repeat {
    run_shortcut(event)
  }
}

fn run_shortcut(event: KeyEvent) {
  match (game.screen, event.key.lower_ascii()[..]) {
    (:playing, "escape") => game.pause()
    (:playing, "v") => game.show(:replay)
    (:replay, "v" | "escape") if not game.current.is_over() => game.show(:playing)
    (:playing | :replay, "r") => game.start(game.harvest)
    (_, "m") => sound.toggle()
    else => return
  }

  event.prevent_default()
}

pub fn key_up(event: KeyEvent) {
  // Some browsers click the focused button when Space comes up, even if its press was prevented.
  if game.screen == :playing and event.code == "Space" { event.prevent_default() }
  game.release(event.code)
}

pub view KeyList() {
  <ul class="keys">
    <li><kbd>"←"</kbd><kbd>"→"</kbd>" run"</li>
    <li><kbd>"Space"</kbd>" jump"</li>
    <li><kbd>"Space"</kbd>" again, held, to flutter"</li>
    <li><kbd>"V"</kbd>" replay"</li>
    <li><kbd>"R"</kbd>" start over"</li>
    <li>
      <kbd>"M"</kbd>if sound.is_on { " mute" } else { " unmute" }
    </li>
  </ul>
}
