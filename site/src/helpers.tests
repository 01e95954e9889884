// What the page tests share.
import test_tabs { BrowserTab, css, open_blank_tab, wait }
import ./rules/bee { Controls, Heading }
import ./rules/harvests { Harvest }
import ./rules/level { Level }
import ./rules/link
import ./rules/pad { Pad }
import ./rules/run { Run }
import ./rules/tape
import ./speaker { Speaker, Tone }

// What a replay says of a practice run.
pub const practice_remark = "Practice: it began as another bee's run, so it isn't saved."

// A small window is quicker to paint, and ten frames a second is the slowest rate at which the game
// still keeps time.
fn open_in(tab: BrowserTab, address: Str, width: Int = 400, height: Int = 400) -> BrowserTab {
  tab.resize(width, height)
  tab.set_frame_rate(10)
  tab.visit(address)
  tab
}

pub fn open_menu() -> BrowserTab { open_in(open_blank_tab(), "/") }

pub fn open_game() -> BrowserTab {
  tab = open_menu()
  tab.click("Play Clover")
  tab
}

pub fn open_phone(width: Int = 360, height: Int = 640) -> BrowserTab {
  tab = open_blank_tab()
  tab.add_touch_screen()
  open_in(tab, "/", width: width, height: height)
}

// Opens an address in a browser that has nothing saved.
pub fn open_elsewhere(address: Str) -> BrowserTab {
  open_in(open_blank_tab(browser: "friend"), address)
}

// A speaker that plays nothing, so that a test can read what it was asked for.
pub data Ear {}

pub Ear is Speaker {
  fn play(self, _tone: Tone) {}
}

pub fn text_of(tab: BrowserTab, selector: Str) -> Text { tab.texts(css(selector)).join("|") }

// The game's clock, in seconds.
pub fn seconds_played(tab: BrowserTab) -> F64 {
  time = text_of(tab, "#time")
  (minutes, some(seconds)) = time.cut(':') else panic("the time has no colon")
  60.0 * (minutes.to_float() else panic("bad minutes"))
    + (seconds.to_float() else panic("bad seconds"))
}

// Holding left and jumping twice a second happens to get through the first drum.
pub fn win_clover(tab: BrowserTab) {
  tab.key_down("left")
  wait(200ms)
  for _ in 0..11 {
    tab.press("space")
    wait(500ms)
  }

  tab.key_up("left")
  expect text_of(tab, ".curtain strong") == "She's out!"
  wait(1500ms)
}

// The keys that a player presses afresh, and then holds for some tenths of a second.
pub data Move { heading: Heading = :still, holds_jump: Bool = false, tenths: Int }

// In Lavender, she flutters from tick 241 to 270. From tick 260 she's pressed against a comb.
pub const flutter_into_comb: List<Move> = [
  Move { heading: :right, tenths: 37 },
  Move { heading: :right, holds_jump: true, tenths: 3 },
  Move { heading: :right, holds_jump: true, tenths: 5 },
  Move { tenths: 7 },
]

// Plays the moves in the page.
pub fn perform(harvest: Harvest, moves: [Move]) -> BrowserTab {
  tab = open_menu()
  tab.click(harvest.title)
  tab.click("Play {harvest.title}")
  make_moves(tab, moves)
  tab
}

pub fn make_moves(tab: BrowserTab, moves: [Move]) {
  for move in moves {
    if move.heading != :still { tab.key_down(move.heading.name) }
    if move.holds_jump { tab.key_down("space") }
    wait(100ms * move.tenths)
    if move.heading != :still { tab.key_up(move.heading.name) }
    if move.holds_jump { tab.key_up("space") }
  }
}

// The run that those moves make, without the page.
pub fn rehearse(level: Level, moves: [Move]) -> Run {
  var played = Run(level)
  for move in moves {
    var pad = Pad()
    if move.heading != :still {
      pad.press("arrow", if move.heading == :left { :left } else { :right })
    }

    if move.holds_jump { pad.press("space", :jump) }
    for _ in 0..6 * move.tenths { played.advance(pad.take_controls(level, played.now())) }
  }

  played
}

// "Hop N" is a run of Clover. She stands still for N ticks, and then jumps whenever she can.
pub fn hop(still_ticks: Int) -> Run {
  var played = Run(Harvest.clover.level())
  while not played.is_over() {
    jumps = played.ticks() >= still_ticks and played.now().bee.is_standing()
    played.advance(Controls { jumps })
  }

  played
}

// A frame is six ticks, so any that are left over pass on a faster screen.
pub fn wait_ticks(tab: BrowserTab, ticks: Int) {
  wait(100ms * (ticks / 6))
  if ticks % 6 != 0 {
    tab.set_frame_rate(60)
    wait(17ms * (ticks % 6))
    tab.set_frame_rate(10)
  }
}

// Makes a run's jumps between two ticks, over which she jumps whenever she can. A press that's less
// than a frame before a landing makes her jump as soon as she's down.
pub fn jump_along(tab: BrowserTab, played: Run, from: Int, to: Int) {
  for tick in from..to by 6 {
    next = min(tick + 6, to)
    if played.controls[tick..next].any(it => it.jumps) { tab.press("space") }
    wait_ticks(tab, if next == played.ticks() { 6 } else { next - tick })
  }
}

// Makes the rest of a win's jumps, and waits for its replay.
pub fn finish(tab: BrowserTab, won: Run, from: Int) {
  jump_along(tab, won, from, won.ticks())
  wait(1800ms)
}

// Plays Hop N in a game of Clover that has just begun, as far as its replay.
pub fn play_hop(tab: BrowserTab, still_ticks: Int) {
  wait_ticks(tab, still_ticks)
  finish(tab, hop(still_ticks), still_ticks)
}

pub fn play_from(tab: BrowserTab, tick: Int) {
  tab.type("Moment", "{tick}")
  tab.click("Play from here")
}

// The last tick of the replay that's showing.
pub fn ticks_recorded(tab: BrowserTab) -> Text? { tab.attribute("Moment", "max") }

// The text of saved scores that have Clover's alone.
pub fn saved_clover(
  ticks: Int,
  has_all_pollen: Bool = false,
  has_no_flutter: Bool = false,
) -> Text {
  honors = `"has_all_pollen":` + "{has_all_pollen}" + `,"has_no_flutter":` + "{has_no_flutter}"
  `{"best":{"clover":{"ticks":` + "{ticks}," + honors + `}}}`
}

// Stores a run as the browser would have kept it.
pub fn keep(tab: BrowserTab, harvest: Harvest, played: Run) {
  tab.store(:local, "run/{harvest.name}", tape.write(played.controls))
}

pub fn has_kept(tab: BrowserTab, harvest: Harvest, played: Run) -> Bool {
  tab.stored(:local, "run/{harvest.name}") == tape.write(played.controls)
}

pub fn link_to(harvest: Harvest, won: Run) -> Text { "/#{link.write(harvest, won)}" }

// The address on this site that "Copy link" copies.
pub fn copy_address(tab: BrowserTab) -> Text {
  tab.click("Copy link")
  copied = tab.copied() else panic("nothing was copied")
  (origin, some(fragment)) = copied.cut_text("/#") else panic("the link has no fragment")
  expect origin.starts_with("http") and origin.bytes.count(byte => byte == '/') == 2
  "/#{fragment}"
}
