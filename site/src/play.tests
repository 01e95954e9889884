import test_tabs { BrowserTab, css, wait }
import ./helpers {
  has_kept, hop, jump_along, open_game, open_menu, seconds_played, text_of, wait_ticks,
}
import ./pixels { Canvas, close_up, rgb_at, whole_drum }
import ./rules/harvests { Harvest }
import ./rules/plane { Vector }
import ./rules/route

with test_tabs

test "the bee stands below the middle of the picture, until Space makes her jump" {
  set_time_limit(3m)
  tab = open_game()
  wait(5s)

  // This is the fur between two of her stripes.
  expect rgb_at(tab, ".stage", 197.0, 273.0) == (255, 210, 60)
  tab.press(each("space", "up", "w"))
  wait(200ms)
  expect rgb_at(tab, ".stage", 197.0, 273.0) != (255, 210, 60)
}

// After two seconds, the spin is 1.025 and she's 842 from the axle, so the floor moves at 863. Her
// weight goes by the square of her speed in the room, and it's 100% at a speed of 859.
test "she's lighter when she runs against the spin, and heavier when she runs with it" {
  (key, weight) =
    each(("left", "53%"), ("a", "53%"), ("right", "165%"), ("d", "165%"), ("x", "101%"))
  tab = open_game()
  tab.key_down(key)
  wait(2s)
  expect text_of(tab, "#weight") == weight
}

test "the page counts down to the reversal, warns of it, and then shows the new direction" {
  set_time_limit(3m)
  tab = open_game()
  wait(3500ms)
  expect text_of(tab, ".spin strong, .spin small") == "Spinning right|Reverses in 9 s"
  expect text_of(tab, ".reversing small") == ""
  wait(7s)
  expect text_of(tab, ".reversing small") == "Reverses in 2 s"
  wait(2s)
  expect text_of(tab, ".spin strong, .spin small") == "Spinning left|Reverses in 12 s"
}

test "the clock stops during a pause, and a key that was held is let go" {
  set_time_limit(3m)
  tab = open_game()
  tab.key_down("left")
  wait(1s)
  match each("key", "button", "another tab") {
    "key" => tab.press("escape")
    "button" => tab.click("Pause")
    else => {
      tab.hide()
      tab.show()
    }
  }

  paused_at = seconds_played(tab)
  wait(1s)
  expect seconds_played(tab) == paused_at
  tab.click("Carry on")
  wait(1s)
  expect seconds_played(tab).is_near(paused_at + 1.0, 0.11)
  expect text_of(tab, "#weight") == "101%"
}

test "Escape also ends a pause" {
  tab = open_game()
  tab.press("escape")
  expect tab.is_visible("Carry on")
  tab.press("escape")
  expect not tab.is_visible("Carry on")
}

test "a pause lasts, even if Escape is held until it repeats" {
  tab = open_game()
  tab.key_down("escape")
  tab.key_repeat("escape")
  tab.key_up("escape")
  expect tab.count(css("dialog")) == 1
}

// Starts over, and then holds a key on a button. `opener` is the shortcut, if any, that leads from
// the game to that button.
fn screen_after_holding(tab: BrowserTab, opener: Str, button: Str, key: Str, repeats: Int) -> Text {
  if tab.count(css(".menu")) == 1 { tab.click("Play Clover") } else { tab.press("r") }
  if not opener.is_empty() { tab.press(opener) }
  tab.focus(button)
  tab.key_down(key)
  for _ in 0..repeats { tab.key_repeat(key) }
  tab.key_up(key)
  tab.screen()
}

test "in the game, a pause or a replay, a key that's held does just what one press does" {
  set_time_limit(3m)
  (opener, button) =
    each(("", "Pause"), ("escape", "Carry on"), ("escape", "All drums"), ("v", "All drums"))
  tab = open_game()
  for key in ["escape", "enter", "space", "v"] {
    pressed = screen_after_holding(tab, opener, button, key, 0)
    expect screen_after_holding(tab, opener, button, key, 1) == pressed
  }
}

test "a jump key that's still held when Pause is clicked doesn't press Carry on" {
  tab = open_game()
  tab.key_down("space")
  tab.click("Pause")
  tab.key_repeat("space")
  tab.key_up("space")
  expect tab.count(css("dialog")) == 1
}

test "the shortcuts that a pause lists work during it" {
  tab = open_game()
  wait(1s)
  tab.press("escape")
  tab.press("m")
  expect not tab.is_checked("Sound")
  tab.press("r")
  expect not tab.is_visible("Paused") and seconds_played(tab) == 0.0
  tab.press("escape")
  expect tab.is_visible("Paused")
  tab.press("v")
  expect text_of(tab, "h1") == "Her run so far"
}

test "R starts over, but a browser's own shortcut is left alone" {
  tab = open_game()
  wait(2s)
  tab.press("alt+r")
  expect seconds_played(tab) > 1.5
  tab.press("r")
  expect seconds_played(tab) == 0.0
}

// Plays Hop 54 to the axle, and stops before its replay comes.
fn just_won() -> BrowserTab {
  tab = open_game()
  wait_ticks(tab, 54)
  jump_along(tab, hop(54), 54, 387)
  expect tab.is_visible("She's out!")
  tab
}

test "at the axle there's no pausing, and R starts a race against that win, which is saved" {
  set_time_limit(3m)
  tab = just_won()
  tab.press("escape")
  expect tab.count(css("dialog")) == 0
  tab.click("Pause")
  expect tab.count(css("dialog")) == 0 and tab.is_visible("She's out!")

  tab.press("r")
  expect text_of(tab, "#time, .racing") == "0:00.0|Racing your best 0:06.4"
  wait(3s)
  expect text_of(tab, "h1, #time") == "0:03.0"
  tab.reload()
  expect text_of(tab, "#score-clover :is(.best, .honor)") == "0:06.4|No fluttering"
  expect has_kept(tab, :clover, hop(54))
}

test "at the axle, V opens the win's replay at once, and neither V nor Escape leaves it" {
  set_time_limit(3m)
  tab = just_won()
  tab.press("v")
  expect text_of(tab, "h1") == "She reached the axle in 0:06.4"
  before = tab.screen()
  for key in ["v", "escape"] {
    tab.press(key)
    expect tab.screen() == before
  }
}

// After five seconds at the start, the camera has settled on her.
fn settled_game() -> BrowserTab {
  tab = open_game()
  wait(4900ms)
  tab.resize(800, 800)
  wait(100ms)
  tab
}

fn stage_at_start(tab: BrowserTab, harvest: Harvest) -> Canvas {
  close_up(tab, harvest.level().start().vector())
}

// The spin is 1.033 by then.
test "a cell is drawn empty just if the weight on it has passed its grip, and is counted so" {
  set_time_limit(3m)
  tab = settled_game()
  cells = Harvest.clover.level().cells
  overhead = cells.filter(cell => cell.angle.abs() < 0.15 and 600 < cell.radius < 700)
  stage = stage_at_start(tab, :clover)
  drawn_empty = overhead.map(cell => stage.color_at(cell.place().vector()).0 < 128)
  expect drawn_empty == overhead.map(cell => 1.033 * 1.033 * F64(cell.radius) >= F64(cell.grip))
  expect drawn_empty.has(true) and drawn_empty.has(false)

  tab.press("v")
  emptied = cells.count(cell => 1.033 * 1.033 * F64(cell.radius) >= F64(cell.grip))
  expect text_of(tab, "#summary").ends_with("· {emptied} of {cells.size} cells emptied")
}

// This drum spins clockwise from tick 480. The picture is a tick behind the run.
test "in a clockwise stroke, the game and its map still show the bee and the honey where they are" {
  set_time_limit(3m)
  tab = open_menu()
  tab.click("Buckwheat")
  tab.click("Play Buckwheat")
  wait(9100ms)
  tab.resize(800, 800)
  wait(100ms)
  expect text_of(tab, ".spin strong") == "Spinning left"
  expect rgb_at(tab, ".stage", 394.0, 547.0) == (255, 210, 60)
  map = whole_drum(tab, ".map", Harvest.buckwheat.level())
  expect map.color_at(Vector { y: 1142.0 }) == (255, 210, 60)

  // Until its one jump, this route stands still as she has.
  played = route.follow(Harvest.buckwheat.level(), [route.Jump { heading: :still, ticks: 551 }])
  drops = played.drops.filter_map(drop => drop.map(it => it.spot_at(551).vector()))
  in_view = drops.map(drop => drop.turned(-played.frames[551].drum.angle)).filter(drop => {
    drop.x.abs() < 390.0
      and drop.y > 600.0
      and drop.length() < 1160.0
      and played.level.is_open(drop.place())
  })

  expect not in_view.is_empty()
  stage = stage_at_start(tab, :buckwheat)
  for drop in in_view { expect stage.color_at(drop) == (0xff, 0x8a, 0x3d) }
}

// She'd leave with 870 along the wall and 600 inward, and after 43 ticks be down on the comb that's
// 742 out. By then she has gone 0.986 around, and the drum 0.741.
test "a green ring marks where a jump would land, and she lands there" {
  set_time_limit(3m)
  tab = settled_game()
  top_of_ring = Vector { y: 742.0 - 15.0 }.turned(0.245)
  expect stage_at_start(tab, :clover).color_at(top_of_ring) == (0x7d, 0xff, 0xb0)
  tab.press("space")
  wait(1s)

  // That's 742 / 842 of her first weight, in a spin that has grown from 1.020 to 1.036.
  expect text_of(tab, "#weight") == "91%"
}

test "a grain of pollen is on the map until she gathers it, and is then counted" {
  set_time_limit(3m)
  tab = settled_game()
  map = whole_drum(tab, ".map", Harvest.clover.level())
  expect map.color_at(Vector { x: 268.0, y: 647.0 }) == (0xff, 0x8a, 0xd8)
  expect text_of(tab, "#pollen") == "0 of 3"
  tab.press("space")
  wait(1s)
  tab.key_down("right")
  wait(700ms)
  expect text_of(tab, "#pollen") == "1 of 3"
}

test "random clicks and keys break nothing" {
  set_time_limit(3m)
  tab = open_game()
  tab.run_random_steps(60)
}
