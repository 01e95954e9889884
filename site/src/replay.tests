import test_tabs { BrowserTab, css, wait }
import ./helpers { hop, keep, link_to, open_game, open_menu, seconds_played, text_of, win_clover }
import ./pixels { Canvas, whole_drum }
import ./rules/bee { Controls }
import ./rules/plane { Vector }

with test_tabs

fn moment(tab: BrowserTab) -> Int { tab.value("Moment").to_int() else panic("no moment") }

// She jumps once from where she starts, at tick 121, and the replay is opened a second later.
fn replay_one_jump() -> BrowserTab {
  tab = open_game()
  wait(2s)
  tab.press("space")
  wait(1s)
  tab.press("v")
  tab
}

fn picture_from(tab: BrowserTab, viewpoint: Str) -> Canvas {
  whole_drum(tab, ".from-{viewpoint} canvas", Harvest.clover.level())
}

fn is_on_trail(tab: BrowserTab, viewpoint: Str, x: F64, y: F64) -> Bool {
  picture_from(tab, viewpoint).color_at(Vector { x, y }) == (0x5e, 0xe7, 0xff)
}

// By tick 121 the drum has turned 1.632 and its spin is 1.025. She leaves from 842 out, with 863
// along the wall and 600 inward, and this follows her with nothing but those figures.
test "both pictures show one jump, which is straight from above and curved on the drum" {
  set_time_limit(3m)
  tab = replay_one_jump()
  tab.resize(1280, 800)
  tab.type("Moment", "180")
  wait(200ms)
  for seconds in [0.15, 0.35, 0.5] {
    (along, out) = (863.0 * seconds, 842.0 - 600.0 * seconds)
    for (viewpoint, turn) in [("room", 1.632), ("drum", -1.026 * seconds)] {
      (x, y) = (along * turn.cos() + out * turn.sin(), out * turn.cos() - along * turn.sin())
      expect is_on_trail(tab, viewpoint, x, y)
      expect not is_on_trail(tab, if viewpoint == "room" { "drum" } else { "room" }, x, y)
    }
  }

  // She coasts for 42 ticks and lands on a comb. By the formula above, her heading on the drum goes
  // from 1 degree right of straight up to 132.
  expect text_of(tab, "figcaption p") == "Leap 1 bends by 131°|Leap 1 bends by 0°"
}

// By tick 80 the drum has turned 0.932. The first grain of pollen is 700 out, at an angle of 0.393.
test "both pictures show the same pollen and honey, and differ by the drum's turn" {
  set_time_limit(3m)
  tab = replay_one_jump()
  tab.resize(2000, 1200)  // At this size, the middle of a grain covers a whole pixel.
  tab.type("Moment", "80")
  wait(200ms)

  var played = Run(Harvest.clover.level())
  for _ in 0..80 { played.advance(Controls {}) }
  drops = played.drops.filter_map(drop => drop.map(it => it.spot_at(80).vector()))
  clear_of_combs = drops.filter(drop => 700.0 < drop.length() < 745.0)
  expect clear_of_combs.size >= 3

  for (viewpoint, turn) in [("room", 0.0), ("drum", -0.932)] {
    picture = picture_from(tab, viewpoint)
    grain = Vector { y: 700.0 }.turned(0.393 + 0.932 + turn)
    expect picture.color_at(grain) == (0xff, 0xe6, 0xf7)
    for drop in clear_of_combs {
      expect picture.color_at(drop.turned(turn)) == (0xff, 0xc6, 0x2e)
    }
  }
}

test "the replay starts just before the first leap, plays at the chosen speed and stops at the end" {
  set_time_limit(3m)
  tab = replay_one_jump()
  expect moment(tab) == 121 - 45 and text_of(tab, "#moment") == "0:01.2 / 0:03.0"
  expect text_of(tab, ".from-room p") == "She hasn't jumped yet."
  wait(200ms)
  tab.click("¼×")
  before = moment(tab)
  wait(800ms)
  expect moment(tab) == before + 12

  tab.click("3×")
  wait(1s)
  expect moment(tab) == 180
  tab.click("Play the replay")
  expect moment(tab) == 0
}

test "the game waits during a replay, and carries on from where it was" {
  tab = replay_one_jump()
  expect text_of(tab, "h1") == "Her run so far"
  tab.press("space")
  wait(1s)
  tab.click("Carry on")
  expect seconds_played(tab) == 3.0
  wait(500ms)
  tab.click("Replay")
  expect tab.count(css(".marks span")) == 1
}

test "a run that hasn't begun can be replayed" {
  tab = open_game()
  tab.press("v")
  wait(300ms)
  expect tab.is_disabled("Previous leap") and tab.is_disabled("Next leap")
  expect text_of(tab, "#summary") == "Clover · 0 of 3 pollen · 0 of 416 cells emptied"
}

test "the caption owns up to a flutter" {
  tab = open_game()
  wait(2s)
  tab.press("space")
  wait(500ms)
  tab.key_down("space")
  wait(100ms)
  tab.press("v")
  tab.click("Next leap")
  expect text_of(tab, ".from-room p") == "Leap 1 bends by 0°, apart from fluttering"
}

// She flutters from tick 127 to 144, and bumps a comb at 142.
test "the caption owns up to a flutter and a bump in one leap" {
  tab = open_game()
  wait(2s)
  tab.press("space")
  wait(100ms)
  tab.key_down("space")
  wait(300ms)
  tab.key_up("space")
  wait(600ms)
  tab.press("v")
  tab.type("Moment", "180")
  expect text_of(tab, ".from-room p") == "Leap 1 bends by 0°, apart from fluttering and bumps"
}

test "reaching the axle opens the replay, whose leaps can be stepped through" {
  set_time_limit(3m)
  tab = open_game()
  win_clover(tab)
  expect text_of(tab, "h1") == "She reached the axle in 0:05.4"
  tab.type("Moment", "0")
  tab.click("Next leap")
  expect text_of(tab, ".from-room p") == "Leap 1 bends by 0°, apart from bumps"
  tab.click("Next leap")
  tab.click("Next leap")
  tab.click("Previous leap")
  expect text_of(tab, ".from-room p") == "Leap 2 bends by 0°"

  tab.click("Next: Orange blossom")
  expect text_of(tab, ".advice strong").trim() == "Orange blossom." and seconds_played(tab) == 0.0
}

test "V goes back to an unfinished run, and R starts it over" {
  (key, seconds) = each(("v", 3.0), ("r", 0.0))
  tab = replay_one_jump()
  tab.press(key)
  expect seconds_played(tab) == seconds
}

test "V still goes back to the run after stepping to its last leap" {
  tab = replay_one_jump()
  tab.click("Next leap")
  wait(300ms)
  tab.press("v")
  expect text_of(tab, "h1, #time") == "0:03.0"
}

// Her leaps begin at ticks 61 and 151, so these moments are before, between and after them.
test "whichever control was used last, one key takes the replay back to the run" {
  set_time_limit(3m)
  key = each("v", "escape")
  tab = open_game()
  for _ in 0..2 {
    wait(1s)
    tab.press("space")
    wait(500ms)
  }

  for tick in [0, 140, 160] {
    for control in ["Previous leap", "Play the replay", "Next leap", "Moment", "¼×", "1×", "3×"] {
      tab.press("v")
      tab.type("Moment", "{tick}")
      if tab.is_enabled(control) { tab.press_in(control, "enter") }
      wait(200ms)
      tab.press(key)
      expect text_of(tab, "h1, h2, #time") == "0:03.0"
    }
  }
}

test "in the example, her best and a friend's run, R, V and Escape do nothing, but M works" {
  set_time_limit(3m)
  tab = open_menu()
  keep(tab, :clover, hop(60))
  for (button, sound) in [
    ("Watch a bee do it", "false"), ("Watch your best", "true"), ("", "false"),
  ] {
    if button.is_empty() { tab.visit(link_to(:clover, hop(54))) } else { tab.click(button) }
    tab.type("Moment", "100")
    before = tab.screen()
    for key in ["r", "v", "escape", "m"] {
      tab.press(key)
      expect tab.screen() == before
    }

    expect tab.stored(:local, "sound") == sound
    tab.click("All drums")
  }

  tab.click("Play Clover")
  expect text_of(tab, ".keys li:last-child") == "M unmute"
}

test "after five minutes the beekeeper stops, and nothing is earned" {
  set_time_limit(10m)
  tab = open_game()
  tab.resize(120, 120)
  wait(302s)
  tab.resize(400, 400)
  expect text_of(tab, "h1") == "The beekeeper stopped, and lifted her out"
  expect text_of(tab, "#moment").ends_with("/ 5:00.0")
  expect text_of(tab, "header button") == "All drums|Start over"
  expect tab.stored(:local, "scores") is none

  // She can go back into it, but not on from its end.
  tab.type("Moment", "18000")
  tab.press("p")
  expect tab.is_disabled("Play from here")
  tab.type("Moment", "17999")
  tab.press("p")
  expect text_of(tab, "#time") == "4:59.9"
  wait(200ms)
  expect text_of(tab, "#time, .curtain strong") == "5:00.0|The crank stops."
}
