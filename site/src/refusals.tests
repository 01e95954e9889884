// What the page says and does when the browser won't store something.
import test_tabs { BrowserTab, css, wait }
import ./helpers {
  Ear, finish, has_kept, hop, keep, link_to, open_game, open_menu, open_phone, play_from, play_hop,
  practice_remark, saved_clover, text_of,
}
import ./rules/tape
import ./speaker { Speaker }

with test_tabs, Speaker = Ear {}

fn warning(tab: BrowserTab) -> Text { text_of(tab, "[role=alert]") }

fn unsaved(what: Str) -> Text {
  "This browser wouldn't keep this {what}, so it wasn't saved."
}

test "if the browser won't keep a run, the replay says so, and the old one stays" {
  set_time_limit(3m)
  tab = open_game()
  keep(tab, :clover, hop(60))
  tab.set_storage_full(true)
  play_hop(tab, 54)
  expect text_of(tab, "hgroup [role=alert]") == unsaved("win")
  expect has_kept(tab, :clover, hop(60))

  tab.set_storage_full(false)
  tab.click("Start over")
  play_hop(tab, 54)
  expect tab.count(css("hgroup [role=alert]")) == 0 and has_kept(tab, :clover, hop(54))
}

test "on a phone that's full, only the replay says so, and every control still works" {
  set_time_limit(3m)
  (width, height) = each((390, 844), (320, 568))
  tab = open_phone(width: width, height: height)
  tab.set_storage_full(true)
  tab.tap("Play Clover")
  new_game = tab.screen()
  play_hop(tab, 54)
  expect not tab.is_visible("Dismiss") and warning(tab) == unsaved("win")

  // A pointer fails the test if it can't reach what it's aimed at.
  for control in ["Moment", "Play from here"] { tab.hover(control) }
  tab.tap("Start over")
  expect tab.screen() == new_game
  wait(2s)
  tab.finger_down(css(".rocker"), 40.0, 40.0)
  wait(1s)
  expect text_of(tab, "#weight") == "53%"
  tab.finger_up()

  playing = tab.screen()
  tab.tap("Pause")
  tab.tap("Sound")
  tab.tap("Carry on")
  expect tab.screen() == playing
  heard = Speaker.play.calls.size
  tab.tap(css(".jump"))
  wait(1s)
  expect heard > 0 and Speaker.play.calls.size == heard
}

test "a win that's too slow to keep says that it wasn't saved just if its honor is new" {
  set_time_limit(3m)
  had_honor = each(false, true)
  tab = open_game()
  tab.store(:local, "scores", saved_clover(387, has_no_flutter: had_honor))
  keep(tab, :clover, hop(54))
  tab.set_storage_full(true)
  play_hop(tab, 60)
  expect text_of(tab, "h1, .honor") == "She reached the axle in 0:06.5|No fluttering"
  expect warning(tab) == if had_honor { "" } else { unsaved("score") }
  expect tab.stored(:local, "scores") == saved_clover(387, has_no_flutter: had_honor)
  expect has_kept(tab, :clover, hop(54))
}

// Wins with Hop 54 once more, from a replay of it.
fn win_again(tab: BrowserTab) {
  play_from(tab, 386)
  wait(2s)
}

// The wins come one after another, so a warning that's left over from an earlier one would show.
test "whatever was stored, a replay warns of just what was new in its win and was refused" {
  set_time_limit(5m)
  tab = open_game()
  play_hop(tab, 54)
  times: List<(Text?, Bool)> = [
    (none, true),
    (saved_clover(387, has_no_flutter: true), false),
    (saved_clover(388, has_no_flutter: true), true),
    (saved_clover(300, has_no_flutter: true), false),
    (saved_clover(300, has_no_flutter: false), true),
  ]

  runs: List<(Int?, Bool)> = [(none, true), (54, false), (60, true)]
  for is_full in [false, true] {
    for (scores, is_new_score) in times {
      for (still_ticks, is_new_run) in runs {
        run = still_ticks.map(ticks => tape.write(hop(ticks).controls))
        tab.set_storage_full(false)
        tab.store(:local, "scores", scores)
        tab.store(:local, "run/clover", run)
        tab.set_storage_full(is_full)
        win_again(tab)

        is_score_stored = tab.stored(:local, "scores") != scores
        is_run_stored = tab.stored(:local, "run/clover") != run
        expect is_score_stored == (is_new_score and not is_full)
        expect is_run_stored == (is_new_run and not is_full)
        expect warning(tab) == match (is_full and is_new_score, is_full and is_new_run) {
          (true, true) => unsaved("win")
          (true, false) => unsaved("score")
          (false, true) => unsaved("run")
          (false, false) => ""
        }
      }
    }
  }
}

fn expect_clear_game(tab: BrowserTab) {
  expect warning(tab) == ""
  for control in [".rocker span:first-child", ".rocker span:last-child", ".jump"] {
    for (x, y) in [(12.0, 12.0), (68.0, 12.0), (40.0, 40.0), (12.0, 68.0), (68.0, 68.0)] {
      tab.point_at(css(control), x, y)
    }
  }
}

test "after anything that stores or shows a notice, nothing covers the arrows or Jump" {
  set_time_limit(5m)
  (width, height) = each((320, 568), (390, 844), (568, 320))
  tab = open_phone(width: width, height: height)
  keep(tab, :clover, hop(54))
  tab.set_storage_full(true)
  for way_back in ["Start over", "Play from here", "Next: Orange blossom"] {
    tab.visit("/")
    tab.press("m")
    tab.tap("Watch your best")
    win_again(tab)
    tab.tap("Copy link")
    tab.tap(way_back)
    expect_clear_game(tab)
    tab.press("m")
    expect_clear_game(tab)
    tab.tap("Pause")
    tab.tap("Sound")
    tab.tap("Carry on")
    expect_clear_game(tab)
  }
}

test "a refused win is stored with the next, but never at the cost of what another tab has saved" {
  set_time_limit(3m)
  tab = open_game()
  tab.set_storage_full(true)
  play_hop(tab, 54)
  tab.set_storage_full(false)
  if each(true, false) {
    tab.click("Start over")
    play_hop(tab, 60)
    expect warning(tab) == ""
      and tab.stored(:local, "scores") == saved_clover(387, has_no_flutter: true)
  } else {
    theirs = saved_clover(900, has_no_flutter: true).replace("clover", "orange")
    tab.store(:local, "scores", theirs, is_heard: each(true, false))
    win_again(tab)
    expect warning(tab) == unsaved("score") and tab.stored(:local, "scores") == theirs
  }
}

test "a practice leaves what's saved alone, and doesn't repeat an earlier win's warning" {
  set_time_limit(3m)
  tab = open_game()
  play_hop(tab, 60)
  tab.set_storage_full(true)
  play_from(tab, 54)
  finish(tab, hop(54), 54)
  expect warning(tab) == unsaved("win")

  tab.set_storage_full(false)
  scores = tab.stored(:local, "scores")
  tab.visit(link_to(:clover, hop(55)))
  play_from(tab, 387)
  wait(2s)
  expect tab.is_visible(practice_remark) and warning(tab) == ""
  expect has_kept(tab, :clover, hop(60)) and tab.stored(:local, "scores") == scores
}

test "a refused win's warning is on no later screen, though its time shows until a reload" {
  set_time_limit(3m)
  tab = open_menu()
  keep(tab, :clover, hop(60))
  tab.set_storage_full(true)
  tab.click("Play Clover")
  play_hop(tab, 54)
  expect warning(tab) == unsaved("win")

  play_from(tab, 100)
  tab.press("v")
  expect text_of(tab, "h1") == "Her run so far" and warning(tab) == ""
  tab.click("All drums")
  expect text_of(tab, "#score-clover .best") == "0:06.4" and warning(tab) == ""
  tab.click("Watch your best")
  expect text_of(tab, "#earned") == "Reached the axle in 0:06.5" and warning(tab) == ""

  tab.click("All drums")
  tab.click("Watch a bee do it")
  play_from(tab, 499)
  wait(2s)
  expect text_of(tab, "#verdict, .honor, .best") == "Level with the example|Your best is 0:06.4"
  expect tab.is_visible(practice_remark) and warning(tab) == ""
  tab.reload()
  expect text_of(tab, "#score-clover") == "Not yet escaped"
}
