import test_tabs { BrowserTab, css, wait }
import ./helpers { hop, keep, link_to, open_phone, play_hop, text_of }

with test_tabs

test "a thumb runs her, can slide to the other side, and stops her when it's lifted or canceled" {
  set_time_limit(3m)
  tab = open_phone()
  tab.tap("Play Clover")
  tab.finger_down(css(".rocker"), 20.0, 40.0)
  wait(2s)
  expect text_of(tab, "#weight") == "53%"
  tab.finger_move(css(".rocker"), 150.0, -60.0)
  wait(500ms)
  expect text_of(tab, "#weight") == "165%"
  if each(true, false) { tab.finger_up() } else { tab.cancel_touch() }
  wait(500ms)
  expect text_of(tab, "#weight") == "102%"
}

test "the other thumb jumps and flutters while the first goes on running" {
  set_time_limit(3m)
  tab = open_phone()
  tab.tap("Play Clover")
  wait(2s)
  tab.finger_down(css(".rocker"), 150.0, 40.0)
  tab.finger_down(css(".jump"), 40.0, 40.0, finger: 2)
  wait(200ms)
  tab.finger_up(finger: 2)
  expect text_of(tab, ".jump") == "Flutter" and tab.count(css(".rocker .held")) == 1
  tab.finger_down(css(".jump"), 40.0, 40.0, finger: 2)
  wait(100ms)
  tab.finger_up(finger: 2)
  tab.finger_up()
  tab.tap("Replay")
  tab.tap("Next leap")
  expect text_of(tab, ".from-room p") == "Leap 1 bends by 0°, apart from fluttering"
}

test "a second finger pauses, or opens the replay, while a thumb holds an arrow or Jump" {
  set_time_limit(3m)
  tab = open_phone(width: 390, height: 844)
  tab.tap("Play Clover")
  wait(2s)
  tab.finger_down(css(".rocker"), 40.0, 40.0)
  wait(1s)
  expect text_of(tab, "#weight") == "53%"
  tab.finger_down("Pause", 22.0, 22.0, finger: 2)
  tab.finger_up(finger: 2)
  wait(1s)
  expect text_of(tab, "#time, dialog h2") == "0:03.0|Paused"
  tab.finger_up()
  tab.tap("Carry on")
  wait(500ms)
  expect text_of(tab, "#time, #weight") == "0:03.5|102%"

  tab.finger_down(css(".jump"), 40.0, 40.0)
  tab.finger_down("Replay", 22.0, 22.0, finger: 2)
  tab.finger_up(finger: 2)
  expect text_of(tab, "h1") == "Her run so far"
  tab.finger_up()
  wait(1s)
  expect text_of(tab, "h1") == "Her run so far"
}

// Where other fingers may be. They wander a little, as real ones do.
const resting_places: List<List<Text>> = [
  [],
  [".rocker"],
  [".jump"],
  [".rocker", ".jump"],
  [".stage"],
  [".spin"],
  [".map", ".rocker"],
]

// The others are down for the whole of the tap, or else come and go during it.
fn tap_among(tab: BrowserTab, button: Str, others: [Text], is_first: Bool) {
  if is_first { tab.finger_down(button, 22.0, 22.0, finger: 10) }
  for i, place in others {
    box = tab.bounding_box(css(place))
    (x, y) = (box.width / 2.0, box.height / 2.0)
    tab.finger_down(css(place), x, y, finger: i + 1)
    tab.finger_move(css(place), x - 20.0, y + 15.0, finger: i + 1)
  }

  if not is_first {
    tab.finger_down(button, 22.0, 22.0, finger: 10)
    tab.finger_up(finger: 10)
  }

  for i in 0..others.size { tab.finger_up(finger: i + 1) }
  if is_first { tab.finger_up(finger: 10) }
}

// On a phone that's on its side, the replay has buttons of its own where the game's were.
test "a tap on any button in the game does just what a click does, among any other fingers" {
  set_time_limit(5m)
  (width, height) = each((390, 844), (844, 390))
  tab = open_phone(width: width, height: height)
  tab.tap("Play Clover")
  for number in 1..=tab.count(css(".play button")) {
    button = css(".tools button:nth-child({number})")
    tab.click(button)
    wait(500ms)
    clicked = tab.screen()
    tab.press("r")
    for others in resting_places {
      for is_first in [true, false] {
        tap_among(tab, button, others, is_first)
        wait(500ms)
        expect tab.screen() == clicked
        tab.press("r")
      }
    }

    // A finger that slides off has changed its mind.
    playing = tab.screen()
    for (x, y) in [(-60.0, 22.0), (22.0, 90.0), (50.0, 22.0), (22.0, -6.0)] {
      tab.finger_down(button, 22.0, 22.0)
      tab.finger_move(button, x, y)
      tab.finger_up()
      expect tab.screen() == playing
    }
  }
}

test "every screen fits a phone, upright or on its side" {
  set_time_limit(3m)
  (width, height) = each((320, 568), (360, 640), (740, 360))
  tab = open_phone(width: width, height: height)
  expect not tab.overflows_horizontally(css("html"))
  tab.tap("The example")
  tab.tap("Watch a bee do it")
  expect not tab.overflows_horizontally(css("html"))
  tab.tap("Try it yourself")
  boxes =
    tab.bounding_boxes(css(".gauges, .spin, .racing, .tools, .map, .advice p, .rocker, .jump"))
  for i, box in boxes {
    expect box.x + box.width <= F64(width) and boxes[..i].all(other => not other.overlaps(box))
  }
}

fn expect_in_sight(tab: BrowserTab, selector: Str) {
  for box in tab.bounding_boxes(css(selector)) {
    expect 0.0 <= box.x <= 320.0 - box.width and 0.0 <= box.y <= 568.0 - box.height
  }

  expect not tab.overflows_horizontally(css("html"))
}

test "on the narrowest phone, a finger can watch, share and race, and what matters is in sight" {
  set_time_limit(3m)
  tab = open_phone(width: 320, height: 568)
  keep(tab, :clover, hop(60))
  tab.tap("Watch your best")
  expect_in_sight(tab, "h1, #earned, header button")
  tab.tap("Copy link")
  expect tab.is_visible("Link copied")

  tab.visit("/#nonsense")
  expect_in_sight(tab, ".notice")
  tab.tap("Nobody")
  expect_in_sight(tab, ".notice")
  expect tab.bounding_box(css(".against")).width == 320.0 - 2.0 * 16.0
  tab.visit(link_to(:clover, hop(0)))
  expect_in_sight(tab, "h1, #earned, header button")
  tab.tap("Race this run")
  play_hop(tab, 54)
  expect_in_sight(tab, "h1, #verdict, header button")
}

test "on a small phone, a finger can choose a moment, play from it and jump" {
  set_time_limit(3m)
  (width, height) = each((320, 568), (568, 320), (740, 360))
  tab = open_phone(width: width, height: height)
  tab.tap("Watch a bee do it")
  tab.type("Moment", "310")
  expect tab.bounding_box("Moment").width >= 160.0 and not tab.overflows_horizontally(css("html"))
  boxes = tab.bounding_boxes(css(".transport > *"))
  for i, box in boxes { expect boxes[..i].all(other => not other.overlaps(box)) }

  tab.tap("Play from here")
  expect text_of(tab, "#time, .jump") == "0:05.1|Jump" and tab.bounding_box(css(".stage")).y == 0.0
  tab.finger_down(css(".jump"), 40.0, 40.0)
  wait(100ms)
  tab.finger_up()
  expect text_of(tab, ".jump") == "Flutter"
  tab.tap("Replay")
  expect tab.count(css(".marks span")) == 5 and not tab.overflows_horizontally(css("html"))
}
