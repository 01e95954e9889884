// What the page tests share.
import test_tabs { BrowserTab, css, open_tab, wait }

// A small window is quicker to paint, and ten frames a second is the slowest rate at which the game
// still keeps time.
pub fn open_menu() -> BrowserTab {
  tab = open_tab("/")
  tab.resize(400, 400)
  tab.set_frame_rate(10)
  tab
}

pub fn open_game() -> BrowserTab {
  tab = open_menu()
  tab.click("Play Clover")
  tab
}

pub fn text_of(tab: BrowserTab, selector: Str) -> Text { tab.texts(css(selector)).join("|") }

pub fn rgb_at(tab: BrowserTab, selector: Str, x: F64, y: F64) -> (Int, Int, Int) {
  color = tab.color_at(css(selector), x, y)
  (color.r, color.g, color.b)
}

// The game's clock, in seconds.
pub fn seconds_played(tab: BrowserTab) -> F64 {
  time = text_of(tab, "#time")
  (minutes, some(seconds)) = time.cut(':') else panic("the time has no colon")
  60.0 * (minutes.to_float() else panic("bad minutes"))
    + (seconds.to_float() else panic("bad seconds"))
}

// Holding left and jumping twice a second happens to get through the first drum.
pub fn win_clover(tab: BrowserTab) {
  tab.key_down("left")
  wait(200ms)
  for _ in 0..11 {
    tab.press("space")
    wait(500ms)
  }

  tab.key_up("left")
  expect text_of(tab, ".curtain strong") == "She's out!"
  wait(1500ms)
}
