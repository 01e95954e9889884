// What the page says and does when the browser won't store something.
import test_tabs { BrowserTab, css, wait }
import ./helpers { has_kept, hop, keep, open_game, open_phone, play_hop, text_of }
import ./speaker { Speaker, Tone }

type Ear {}

Ear is Speaker {
  fn play(self, _tone: Tone) {}
}

with test_tabs, Speaker = Ear {}

fn warning(tab: BrowserTab) -> Text { text_of(tab, "[role=alert]") }

fn unsaved(what: Str) -> Text {
  "This browser wouldn't keep this {what}, so it wasn't saved."
}

fn saved_clover(ticks: Int, has_no_flutter: Bool) -> Text {
  `{"best":{"clover":{"ticks":`
    + "{ticks}"
    + `,"has_all_pollen":false,"has_no_flutter":`
    + "{has_no_flutter}"
    + `}}}`
}

test "on a phone that's full, only the replay says so, and every control still works" {
  set_time_limit(3m)
  (width, height) = each((390, 844), (320, 568))
  tab = open_phone(width: width, height: height)
  tab.set_storage_full(true)
  tab.tap("Play Clover")
  new_game = tab.screen()
  play_hop(tab, 54)
  expect not tab.is_visible("Dismiss") and warning(tab) == unsaved("win")

  // A pointer fails the test if it can't reach what it's aimed at.
  for control in ["Moment", "Play from here"] { tab.hover(control) }
  tab.tap("Start over")
  expect tab.screen() == new_game
  wait(2s)
  tab.finger_down(css(".rocker"), 40.0, 40.0)
  wait(1s)
  expect text_of(tab, "#weight") == "53%"
  tab.finger_up()

  playing = tab.screen()
  tab.tap("Pause")
  tab.tap("Sound")
  tab.tap("Carry on")
  expect tab.screen() == playing
  heard = Speaker.play.calls.size
  tab.tap(css(".jump"))
  wait(1s)
  expect heard > 0 and Speaker.play.calls.size == heard
}

test "a win that's too slow to keep says that it wasn't saved just if its honor is new" {
  set_time_limit(3m)
  had_honor = each(false, true)
  tab = open_game()
  tab.store(:local, "scores", saved_clover(387, had_honor))
  keep(tab, :clover, hop(54))
  tab.set_storage_full(true)
  play_hop(tab, 60)
  expect text_of(tab, "h1, .honor") == "She reached the axle in 0:06.5|No fluttering"
  expect warning(tab) == if had_honor { "" } else { unsaved("score") }
  expect tab.stored(:local, "scores") == saved_clover(387, had_honor)
  expect has_kept(tab, :clover, hop(54))
}
