// Playing on from a moment in the replay of her own game.
import test_tabs { css, wait }
import ./helpers {
  copy_address, finish, has_kept, hop, jump_along, link_to, open_game, open_menu, play_from,
  play_hop, text_of, ticks_recorded, wait_ticks,
}
import ./pixels { close_up }
import ./rules/bee { Controls }
import ./rules/run { Run }

with test_tabs

test "a win after going back is saved, kept and shared as if it had been played straight through" {
  set_time_limit(3m)
  tab = open_game()
  wait(10s)
  tab.press("v")
  expect text_of(tab, "#summary").ends_with("· 130 of 416 cells emptied")
  play_from(tab, 40)
  expect text_of(tab, "#time") == "0:00.6"
  tab.press("v")
  expect text_of(tab, "#summary").ends_with("· 7 of 416 cells emptied")

  play_from(tab, 40)
  wait_ticks(tab, 14)
  finish(tab, hop(54), 54)
  expect ticks_recorded(tab) == "387" and text_of(tab, ".best") == "Your best is 0:06.4"
  expect text_of(tab, "#summary").ends_with("· 122 of 416 cells emptied")
  expect has_kept(tab, :clover, hop(54)) and copy_address(tab) == link_to(:clover, hop(54))
}

test "in the middle of a leap she has the speed and the gummed wings that she had" {
  set_time_limit(3m)
  tab = open_game()
  wait_ticks(tab, 54)
  jump_along(tab, hop(54), 54, 200)
  tab.press("v")
  expect ticks_recorded(tab) == "200"
  tab.type("Moment", "130")
  tab.press("p")
  tab.key_down("space")
  wait_ticks(tab, 70)
  tab.press("v")
  tab.type("Moment", "200")
  expect ticks_recorded(tab) == "200" and text_of(tab, ".from-room p") == "Leap 2 bends by 0°"

  // Of 200 ticks, that's from 100 to 167.
  mark = tab.attribute(css(".marks span:last-child"), "style") else ""
  expect mark.contains("left: 50%") and mark.contains("width: 33.5%")
}

// Hop 54, with a flutter from tick 71 to `last`.
fn fluttering_hop(last: Int) -> Run {
  var played = hop(54).until(70)
  while not played.is_over() {
    played.advance(Controls {
      jumps: played.now().bee.is_standing(),
      flutters: played.ticks() < last,
    })
  }

  played
}

test "only a flutter that's taken back whole gives back the honor, and the rival stays" {
  set_time_limit(5m)
  tab = open_menu()
  tab.click("The example")
  tab.click("Play Clover")
  wait_ticks(tab, 54)
  jump_along(tab, hop(54), 54, 70)
  tab.key_down("space")
  wait_ticks(tab, 5)
  tab.key_up("space")
  finish(tab, fluttering_hop(75), 75)
  expect ticks_recorded(tab) == "608" and text_of(tab, "#summary").contains("1 of 3 pollen")
  expect text_of(tab, "#verdict, .honor") == "1.80 s behind the example"

  play_from(tab, 71)
  finish(tab, fluttering_hop(71), 71)
  expect ticks_recorded(tab) == "387" and text_of(tab, "#summary").contains("0 of 3 pollen")
  expect text_of(tab, "#verdict, .honor") == "1.88 s ahead of the example"

  play_from(tab, 70)
  finish(tab, hop(54), 70)
  expect ticks_recorded(tab) == "387" and text_of(tab, ".honor") == "No fluttering"

  // Going back again, and giving up, loses nothing. The tie has kept the earlier run.
  play_from(tab, 10)
  tab.click("Pause")
  tab.click("All drums")
  tab.reload()
  expect text_of(tab, ".drum .best, .drum .honor") == "0:06.4|No fluttering"
  expect has_kept(tab, :clover, fluttering_hop(71))
}

test "there's no playing on from the axle, and going back brings no ghost and loses no best" {
  set_time_limit(5m)
  tab = open_game()
  play_hop(tab, 54)
  tab.type("Moment", "386")
  expect tab.is_enabled("Play from here")
  tab.type("Moment", "387")
  expect tab.is_disabled("Play from here")
  tab.press("p")
  tab.press_in("Play from here", "enter")
  expect text_of(tab, "h1, #moment") == "She reached the axle in 0:06.4|0:06.4 / 0:06.4"

  play_from(tab, 0)
  expect text_of(tab, "#time, .racing") == "0:00.0"
  play_hop(tab, 0)
  expect text_of(tab, "h1, #verdict, .best") == "She reached the axle in 0:08.6|Your best is 0:06.4"
  expect has_kept(tab, :clover, hop(54))
}

// At a quarter of the speed, a frame is a tick and a half.
test "a replay that's playing gives the moment that it shows, rounded down" {
  uses_key = each(true, false)
  tab = open_game()
  wait(1s)
  tab.press("v")
  tab.type("Moment", "10")
  tab.click("¼×")
  tab.click("Play the replay")
  wait(300ms)
  expect tab.value("Moment") == "14"
  if uses_key { tab.press("p") } else { tab.click("Play from here") }
  tab.press("v")
  expect ticks_recorded(tab) == "14"
}

test "the game goes on at once with no key held, even from the end of an unfinished run" {
  tab = open_game()
  tab.key_down("left")
  wait(2s)
  tab.press("v")
  play_from(tab, 120)
  expect text_of(tab, "#time, #weight") == "0:02.0|53%"
  wait(500ms)
  expect text_of(tab, "#time, #weight") == "0:02.5|101%"
}

test "P does nothing in the game, in a pause or on the first screen" {
  tab = open_game()
  wait(1s)
  tab.press("v")
  tab.type("Moment", "6")
  tab.press("v")
  for next in ["Pause", "All drums", "Play Clover"] {
    before = tab.screen()
    tab.press("p")
    expect tab.screen() == before
    tab.click(next)
  }
}

// The camera is on her from the first picture. A fast screen paints that one before the next tick.
test "a grain that she gives back is drawn again, until she takes it again" {
  set_time_limit(3m)
  played = hop(0)
  bee = played.frames[181].bee.place.vector()
  grain = played.level.pollen[played.frames[182].pollen[0]].vector()

  tab = open_game()
  jump_along(tab, played, 0, 192)
  tab.press("v")
  play_from(tab, 182)
  expect text_of(tab, "#pollen") == "1 of 3"
  tab.press("v")
  tab.resize(800, 800)
  tab.set_frame_rate(144)
  wait(100ms)
  play_from(tab, 181)
  wait(14ms)
  expect text_of(tab, "#pollen") == "0 of 3"
  expect close_up(tab, bee).color_at(grain) == (0xff, 0xe6, 0xf7)
  wait(14ms)
  expect text_of(tab, "#pollen") == "1 of 3"
}
