// The keyboard. Keys go by their position, so that W, A and D suit any layout.
import ./game
import ./rules/pad { Button }

table button_for(code: Str) -> Button? {
  "ArrowLeft" or "KeyA"          => :left
  "ArrowRight" or "KeyD"         => :right
  "Space" or "ArrowUp" or "KeyW" => :jump
  else                           => none
}

pub fn key_down(event: KeyEvent) {
  if event.ctrl or event.meta or event.alt { return }
  button = button_for(event.code) else return
  event.prevent_default()
  game.press(event.code, button)
}

pub fn key_up(event: KeyEvent) { game.release(event.code) }
