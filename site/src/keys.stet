// The keyboard. The bee's keys go by their position, so that W, A and D suit any layout.
import unicode
import widgets/shortcuts { Command }
import ./buttons
import ./clock
import ./game
import ./replay
import ./rules/pad { Button }
import ./screens
import ./sound
import ./starts

type Shortcut = pause | replay | carry_on | play_from_here | start_over | mute

var listener = shortcuts.Listener()

table button_for(code: Str) -> Button? {
  "ArrowLeft" or "KeyA"          => :left
  "ArrowRight" or "KeyD"         => :right
  "Space" or "ArrowUp" or "KeyW" => :jump
  else                           => none
}

pub fn key_down(event: KeyEvent) {
  if event.ctrl or event.meta or event.alt { return }

  // A repeat would close a dialog, or press a button, that appeared after the key went down.
  if event.repeat and event.key is "Escape" | " " { event.prevent_default() }

  if screens.showing == :playing and button_for(event.code) is some(button) {
    event.prevent_default()

    // A key that was held through a pause may run again, but only a fresh press jumps.
    if not event.repeat or button != :jump { buttons.press(event.code, button) }
  } else if not event.repeat {
    run_shortcut(event)
  }
}

fn run_shortcut(event: KeyEvent) {
  shortcut = @listener.press(as_shortcut(event), commands_now()) else return
  event.prevent_default()
  match shortcut {
    :pause => clock.pause()
    :replay => screens.show(:replay(:game))
    :carry_on => screens.show(:playing)
    :play_from_here => replay.play_from_here()
    :start_over => starts.start_over()
    :mute => sound.toggle()
  }
}

// A key that gives a letter of another alphabet goes by its place on a US keyboard.
fn as_shortcut(event: KeyEvent) -> KeyEvent {
  place = event.code.strip_prefix("Key") else return event
  if not event.key.chars.any(is_of_another_alphabet) { return event }
  KeyEvent { ..event, key: place.lower_ascii() }
}

// Marks count too, since they're the vowels of an alphabet such as Hindi's.
fn is_of_another_alphabet(given: Char) -> Bool {
  (unicode.is_letter(given) or unicode.mark_category(given) is not none)
    and unicode.script(given) is not (:latin | :common | :inherited)
}

fn commands_now() -> List<Command<Shortcut>> {
  var commands: List<Command<Shortcut>> = [Command { id: :mute, label: "Mute", keys: "m" }]
  if screens.showing is :playing | :paused | :replay(:game) {
    commands.push(Command { id: :start_over, label: "Start over", keys: "r" })
  }

  if screens.showing == :playing {
    commands.push(Command { id: :pause, label: "Pause", keys: "escape" })
  }

  if screens.showing is :playing | :paused {
    commands.push(Command { id: :replay, label: "Replay", keys: "v" })
  } else if screens.showing is :replay(:game) and not game.current.is_over() {
    commands.push(Command { id: :carry_on, label: "Carry on", keys: "v" })
    commands.push(Command { id: :carry_on, label: "Carry on", keys: "escape" })
  }

  if screens.showing is :replay(_) {
    commands.push(Command { id: :play_from_here, label: "Play from here", keys: "p" })
  }

  commands
}

pub fn key_up(event: KeyEvent) {
  // Some browsers click the focused button when Space comes up, even if its press was prevented.
  if screens.showing == :playing and event.code == "Space" { event.prevent_default() }
  buttons.release(event.code)
}

pub view KeyList() {
  <ul class="keys">
    <li><kbd>"←"</kbd><kbd>"→"</kbd>" run"</li>
    <li><kbd>"Space"</kbd>" jump"</li>
    <li><kbd>"Space"</kbd>" again, held, to flutter"</li>
    <li><kbd>"V"</kbd>" replay"</li>
    <li><kbd>"R"</kbd>" start over"</li>
    <li>
      <kbd>"M"</kbd>if sound.is_on { " mute" } else { " unmute" }
    </li>
  </ul>
}
