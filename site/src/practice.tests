// The words that tell her, as she plays, that a run won't be saved.
import random
import test_tabs { BrowserTab, css, wait }
import ./helpers {
  has_kept, hop, jump_along, keep, link_to, open_game, open_menu, open_phone, play_from, play_hop,
  text_of, ticks_recorded, wait_ticks,
}
import ./rules/race { Whose }

with test_tabs

const words = "Practice: this run isn't saved."

fn game_says_so(tab: BrowserTab) -> Bool { text_of(tab, ".play > .practice") == words }

fn pause_says_so(tab: BrowserTab) -> Bool { text_of(tab, "dialog .practice") == words }

fn nothing_says_so(tab: BrowserTab) -> Bool { not tab.screen().contains("Practice") }

test "the game and the pause say that a run is practice, from its first moment to its last" {
  set_time_limit(3m)
  tab = open_menu()
  tab.click("Watch a bee do it")
  play_from(tab, 10)
  expect game_says_so(tab)
  wait_ticks(tab, 30)
  tab.click("Pause")
  expect pause_says_so(tab)
  tab.click("Carry on")
  expect game_says_so(tab)

  wait_ticks(tab, 14)
  jump_along(tab, hop(54), 54, 387)
  expect tab.is_visible("She's out!") and game_says_so(tab)
  wait(1800ms)
  expect ticks_recorded(tab) == "387" and text_of(tab, "#verdict") == "1.88 s ahead of the example"
  expect text_of(tab, "#practice").starts_with("Practice") and tab.stored_keys(:local).is_empty()
}

test "on a phone the words last when she goes back, and go when the run is her own" {
  set_time_limit(3m)
  tab = open_phone(width: 320, height: 568)
  tab.visit(link_to(:clover, hop(0)))
  play_from(tab, 300)
  expect text_of(tab, "#time, .racing") == "0:05.0|Racing your friend 0:08.6" and game_says_so(tab)
  tab.press("v")
  play_from(tab, 200)
  expect game_says_so(tab)

  tab.press("r")
  expect nothing_says_so(tab)
  tab.tap("Pause")
  expect nothing_says_so(tab)
  tab.tap("All drums")
  tab.tap("Watch a bee do it")
  play_from(tab, 0)
  expect nothing_says_so(tab)
  play_hop(tab, 54)
  expect text_of(tab, ".honor, .best") == "No fluttering|Your best is 0:06.4"
  expect has_kept(tab, :clover, hop(54))
}

fn expect_clear(tab: BrowserTab, selector: Str, others: Str, window: (Int, Int)) {
  (width, height) = window
  box = tab.bounding_box(css(selector))
  expect 0.0 <= box.x <= F64(width) - box.width and 0.0 <= box.y <= F64(height) - box.height
  expect not tab.overflows_horizontally(css(selector))
  expect tab.bounding_boxes(css(others)).all(other => not other.overlaps(box))
}

// Clover has the longest advice.
test "the words are wholly in sight and overlap nothing, in the game, the pause and at the axle" {
  set_time_limit(3m)
  tab = if each(true, false) { open_phone() } else { open_menu() }
  others = ".gauges, .spin, .racing, .tools, .map, .advice > *, .rocker, .jump, .curtain"
  tab.visit(link_to(:clover, hop(0)))
  play_from(tab, 300)
  sizes = [(320, 568), (568, 320), (390, 844), (480, 320), (740, 360), (844, 390), (1280, 800)]
  for size in sizes {
    tab.resize(size.0, size.1)
    expect_clear(tab, ".play > .practice", others, size)
    tab.press("escape")
    expect_clear(tab, "dialog .practice", "dialog :is(h2, label, button, .keys)", size)
    tab.press("escape")
  }

  tab.visit(link_to(:clover, hop(0)))
  play_from(tab, hop(0).ticks() - 1)
  wait(200ms)
  expect tab.is_visible("She's out!")
  for size in sizes {
    tab.resize(size.0, size.1)
    expect_clear(tab, ".play > .practice", others, size)
  }
}

// Each of these leads from the game back into the game.
type Step = take_over | go_back | carry_on | start_over | play | race_friend

fn watch(tab: BrowserTab, whose: Whose) {
  tab.press("v")
  tab.click("All drums")
  match whose {
    :best => tab.click("Watch your best")
    :example => tab.click("Watch a bee do it")
    :friend => tab.visit(link_to(:clover, hop(0)))
  }
}

// It's one long walk, since a new tab for each of many short ones takes minutes.
test "however she came to it, a run is called practice just if another bee played some of it" {
  set_time_limit(5m)
  tab = open_game()
  keep(tab, :clover, hop(60))
  var dice = random.new(1), borrowed_ticks = 0
  for _ in 0..100 {
    // Half of the steps take a run over, so that the others often come during a practice.
    step = if dice.below(2) == 0 { Step.take_over } else { Step.all[dice.below(Step.all.size)] }
    (whose, tick) = (Whose.all[dice.below(Whose.all.size)], dice.below(3))
    match step {
      :take_over => {
        watch(tab, whose)
        play_from(tab, tick)
        borrowed_ticks = if whose == :best { 0 } else { tick }
      }
      :go_back => {
        wait(100ms)
        tab.press("v")
        play_from(tab, tick)
        borrowed_ticks = min(borrowed_ticks, tick)
      }
      :carry_on => {
        tab.press("v")
        tab.click("Carry on")
      }
      :start_over => tab.press("r")
      :play => {
        watch(tab, :example)
        tab.click("Try it yourself")
      }
      :race_friend => {
        watch(tab, :friend)
        tab.click("Race this run")
      }
    }

    if step is :start_over | :play | :race_friend { borrowed_ticks = 0 }
    expect if borrowed_ticks > 0 { game_says_so(tab) } else { nothing_says_so(tab) }
    tab.press("escape")
    expect if borrowed_ticks > 0 { pause_says_so(tab) } else { nothing_says_so(tab) }
    tab.press("escape")
  }
}
