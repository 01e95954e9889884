// Finds the ghost by comparing a race's pictures with those of the same run against nobody.
import test_tabs { BrowserTab, css, wait }
import ./helpers {
  finish, hop, jump_along, open_menu, play_from, play_hop, seconds_played, text_of, wait_ticks,
}
import ./pixels { Canvas, Color, close_up, whole_drum }
import ./rules/examples { example }
import ./rules/frame { Frame }
import ./rules/harvests { Harvest }
import ./rules/plane { Vector }
import ./rules/scene { Viewpoint }

with test_tabs

fn race(against: Str) -> BrowserTab {
  tab = open_menu()
  tab.click(against)
  tab.click("Play Clover")
  tab
}

// Whether a color is half the ghost's and half what's behind it.
fn is_veiled(color: Color, behind: Color) -> Bool {
  (2 * color.0 - behind.0 - 215).abs() <= 6
    and (2 * color.1 - behind.1 - 232).abs() <= 6
    and (2 * color.2 - behind.2 - 255).abs() <= 6
}

fn seen(frame: Frame, viewpoint: Viewpoint) -> Vector {
  if viewpoint == :room { frame.bee.flight.at.vector() } else { frame.bee.place.vector() }
}

// The middle of her back, when she's drawn at that size with her feet outward.
fn back_of(at: Vector, size: F64) -> Vector {
  at + Vector { y: 18.0 - 19.0 * size }.turned(at.angle())
}

// What one of the replay's pictures shows where the example's bee is, and where she has been.
data Sample { spot: Color, trail: List<Color>, grains: List<Color> }

fn sample(tab: BrowserTab, tick: Int, viewpoint: Viewpoint) -> Sample {
  tab.type("Moment", "{tick}")
  wait(200ms)
  rival = example(:clover)
  picture = whole_drum(tab, ".from-{viewpoint.name} canvas", rival.level)
  at = seen(rival.frames[min(tick, 500)], viewpoint)
  passed = List.filled_by(min(tick, 500) / 20, i => seen(rival.frames[20 * i], viewpoint))
  turn = if viewpoint == :room { hop(0).frames[tick].drum.angle } else { 0.0 }
  Sample {
    spot: picture.color_at(back_of(at, rival.level.wall / 480.0)),
    trail: passed.filter(it => (it - at).length() > 90.0).map(it => picture.color_at(it)),
    grains: rival.level.pollen.map(grain => picture.color_at(grain.vector().turned(turn))),
  }
}

// Plays Hop 0, and gives the replay's words and both of its pictures at each tick.
fn replay_against(against: Str, ticks: [Int]) -> (Text, List<Sample>) {
  tab = race(against)
  play_hop(tab, 0)
  tab.resize(2000, 1200)
  samples = ticks.flat_map(tick => Viewpoint.all.map(viewpoint => sample(tab, tick, viewpoint)))
  words = "{tab.count(css(".marks span"))} leaps, " + text_of(tab, "#summary, #moment, figcaption")
  tab.close()
  (words, samples)
}

test "both pictures of a replay have the ghost until it's at the axle, and nothing else of it" {
  set_time_limit(5m)
  ticks = [300, 499, 500, 510]
  (raced_words, raced) = replay_against("The example", ticks)
  (alone_words, alone) = replay_against("Nobody", ticks)
  expect raced_words == alone_words
  for i, it in raced {
    if ticks[i / 2] < 500 {
      expect is_veiled(it.spot, alone[i].spot) and it.spot != alone[i].spot
    } else {
      expect it.spot == alone[i].spot
    }

    expect it.trail.size > 10 and it.trail == alone[i].trail and it.grains == alone[i].grains
  }
}

fn map_of(tab: BrowserTab) -> Canvas { whole_drum(tab, ".map", Harvest.clover.level()) }

// At 0:03.5 the picture is at tick 209, and the camera has settled on her at the start. This gives
// the colors of the ghost's spot in the game and on the map, and then of the first grain.
fn colors_in_game(tab: BrowserTab) -> List<Color> {
  tab.resize(800, 800)
  wait(100ms)
  expect seconds_played(tab) == 3.5 and text_of(tab, "#pollen") == "0 of 3"
  rival = example(:clover)
  (at, grain) = (seen(rival.frames[209], :drum), rival.level.pollen[0].vector())
  expect rival.frames[209].pollen.has(0)
  (stage, map) = (close_up(tab, rival.level.start().vector()), map_of(tab))
  colors: List<Color> = [
    stage.color_at(back_of(at, 1.1)),
    map.color_at(at),
    stage.color_at(grain),
    map.color_at(grain),
  ]

  tab.close()
  colors
}

test "the game and its map have the ghost at her tick, even after a pause or a replay" {
  set_time_limit(5m)
  lone = race("Nobody")
  wait(3400ms)
  alone = colors_in_game(lone)

  tab = race("The example")
  wait(3s)
  if each("pause", "replay") == "pause" {
    tab.press("escape")
  } else {
    tab.press("v")
    tab.type("Moment", "0")
    expect text_of(tab, "h1, #verdict, header button")
      == "Her run so far|All drums|Start over|Carry on"
  }

  wait(10s)
  tab.click("Carry on")
  expect seconds_played(tab) == 3.0
  wait(400ms)
  raced = colors_in_game(tab)
  expect is_veiled(raced[0], alone[0]) and is_veiled(raced[1], alone[1])
  expect raced[2..] == [(0xff, 0xe6, 0xf7), (0xff, 0x8a, 0xd8)]
}

// The map's color where the example is at that tick. The map turns so that she's at the bottom.
fn map_at_example(tab: BrowserTab, tick: Int, hers: Frame) -> Color {
  at = seen(example(:clover).frames[tick], :drum)
  map_of(tab).color_at(at.turned(-hers.bee.place.angle))
}

// There are no combs this near the wall.
fn bare_map(tab: BrowserTab) -> Color { map_of(tab).color_at(Vector { y: -810.0 }) }

test "a ghost that has gone comes back with her, and the race goes on" {
  set_time_limit(5m)
  tab = race("The example")
  jump_along(tab, hop(0), 0, 510)
  tab.press("v")
  tab.resize(800, 800)
  play_from(tab, 300)

  // The picture is a tick behind the run.
  wait_ticks(tab, 1)
  expect is_veiled(map_at_example(tab, 300, hop(0).frames[300]), bare_map(tab))
  tab.resize(400, 400)
  finish(tab, hop(0), 301)
  expect text_of(tab, "#verdict") == "0.30 s behind the example"
}

test "when she takes over from the example, its ghost goes on without her" {
  set_time_limit(3m)
  tab = open_menu()
  tab.click("Nobody")
  tab.click("Watch a bee do it")
  tab.resize(800, 800)
  play_from(tab, 300)

  // The ghost jumps at tick 326, and by 341 its dot is clear of hers.
  wait(700ms)
  landed = example(:clover).frames[307]
  expect map_at_example(tab, 307, landed) == (255, 210, 60)
  expect is_veiled(map_at_example(tab, 341, landed), bare_map(tab))
}
