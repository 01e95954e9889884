import test_tabs { wait }
import ./helpers { open_game, rgb_at, seconds_played, text_of }

with test_tabs

test "the bee stands below the middle of the picture, until Space makes her jump" {
  tab = open_game()
  wait(5s)

  // This is the fur between two of her stripes.
  expect rgb_at(tab, ".stage", 197.0, 273.0) == (255, 210, 60)
  tab.press(each("space", "up", "w"))
  wait(200ms)
  expect rgb_at(tab, ".stage", 197.0, 273.0) != (255, 210, 60)
}

// After two seconds, the spin is 1.025 and she's 842 from the axle, so the floor moves at 863. Her
// weight goes by the square of her speed in the room, and it's 100% at a speed of 859.
test "she's lighter when she runs against the spin, and heavier when she runs with it" {
  (key, weight) =
    each(("left", "53%"), ("a", "53%"), ("right", "165%"), ("d", "165%"), ("x", "101%"))
  tab = open_game()
  tab.key_down(key)
  wait(2s)
  expect text_of(tab, "#weight") == weight
}

test "the page counts down to the reversal, warns of it, and then shows the new direction" {
  tab = open_game()
  wait(3500ms)
  expect text_of(tab, ".spin strong, .spin small") == "Spinning right|Reverses in 9 s"
  expect text_of(tab, ".reversing small") == ""
  wait(7s)
  expect text_of(tab, ".reversing small") == "Reverses in 2 s"
  wait(2s)
  expect text_of(tab, ".spin strong, .spin small") == "Spinning left|Reverses in 12 s"
}

test "the clock stops during a pause, and a key that was held is let go" {
  tab = open_game()
  tab.key_down("left")
  wait(1s)
  match each("key", "button", "another tab") {
    "key" => tab.press("escape")
    "button" => tab.click("Pause")
    else => {
      tab.hide()
      tab.show()
    }
  }

  paused_at = seconds_played(tab)
  wait(1s)
  expect seconds_played(tab) == paused_at
  tab.click("Carry on")
  wait(1s)
  expect seconds_played(tab).is_near(paused_at + 1.0, 0.11)
  expect text_of(tab, "#weight") == "101%"
}

test "Escape also ends a pause" {
  tab = open_game()
  tab.press("escape")
  expect tab.is_visible("Carry on")
  tab.press("escape")
  expect not tab.is_visible("Carry on")
}

test "R starts over, but a browser's own shortcut is left alone" {
  tab = open_game()
  wait(2s)
  tab.press("alt+r")
  expect seconds_played(tab) > 1.5
  tab.press("r")
  expect seconds_played(tab) == 0.0
}
