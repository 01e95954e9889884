// The game that's being played: which drum it's in, its run so far, and what the player holds.
import ./buttons
import ./drums
import ./paint/camera { Camera }
import ./rivals
import ./rules/examples { example }
import ./rules/flight { tick_seconds }
import ./rules/race { Rival }
import ./rules/run { Run }
import ./rules/scene { Scene }
import ./rules/scores { score_of }
import ./screens
import ./sound
import ./wins { Refused }

// The game stays on the screen for this many ticks after it's over, and then the replay begins.
const curtain_ticks = 100.0

pub var current = Run(drums.chosen.level())

// Whether the start of that run was played by the example or a friend. Then it isn't hers to save.
pub var is_practice = false

// What the browser wouldn't store of that run. It's none unless the run is a win of her own.
pub var refused: Refused? = none

// It's settled as a race begins, so a win that's kept doesn't become its own rival.
pub var rival: Rival? = none
pub var lens = Camera.whole_drum(860.0)

// How much of the next tick has already gone by, from 0 to 1. Once the run is over, it goes on
// counting.
var spare = 0.0

// The picture is up to a tick behind the run, so that it always has two frames to blend.
pub live time = F64(@current.ticks()) - 1.0 + @spare

// Starts at the wall of the chosen drum, against whomever "Race against" says.
pub fn start() {
  @rival = rivals.chosen
  begin()
}

pub fn race_friend(won: Run) {
  @rival = Rival { whose: :friend, run: won }
  begin()
}

// A friend stays her rival, but her best may have changed.
pub fn start_over() {
  if @rival?.whose == some(:friend) { begin() } else { start() }
}

fn begin() {
  @current = Run(drums.chosen.level())
  @is_practice = false
  @lens = Camera.whole_drum(@current.level.wall)
  set_off()
}

// Goes on from that tick of the replay that's showing.
pub fn play_from(tick: Int) {
  match screens.showing {
    :replay => go_back(tick)
    :example => take_over(Rival { whose: :example, run: example(drums.chosen) }, tick)
    :best(won) => take_over(Rival { whose: :best, run: won }, tick)
    :friend(won) => take_over(Rival { whose: :friend, run: won }, tick)
    :menu | :bad_link | :playing | :paused => return
  }
}

fn go_back(tick: Int) {
  if not @current.can_go_on_from(tick) { return }
  go_on(@current.until(tick), @is_practice)
}

fn take_over(watched: Rival, tick: Int) {
  if not watched.run.can_go_on_from(tick) { return }
  @rival = watched
  go_on(watched.run.until(tick), watched.whose != :best)
}

fn go_on(so_far: Run, is_borrowed: Bool) {
  @current = so_far

  // At tick 0, nobody has played any of it yet.
  @is_practice = is_borrowed and so_far.ticks() > 0

  // She may be in the middle of a leap, so there's no time for the camera to glide in.
  @lens = Camera.behind(@current.now().bee.place.vector())
  set_off()
}

fn set_off() {
  @refused = none
  @spare = 0.0
  sound.chirp()
  screens.show(:playing)
}

pub fn pause() {
  if screens.showing == :playing and not @current.is_over() { screens.show(:paused) }
}

task pause_when_left {
  loop {
    await Window.wait_for(["blur", "visibilitychange"])
    pause()
  }
}

// The rules move in whole ticks, however fast the screen is.
pub fn play_for(seconds: F64) {
  if screens.showing != :playing { return }
  @spare += seconds / tick_seconds
  while @spare >= 1.0 and not @current.is_over() {
    @spare -= 1.0
    controls = buttons.take_controls(@current)
    @current.advance(controls)
    sound.play_latest(@current)
    if not @is_practice and score_of(@current) is some(score) {
      @refused = wins.save(drums.chosen, @current, score)
    }
  }

  @lens = @lens.following(Scene { run: @current, time: @time }.bee(:drum), seconds)
  if @spare > curtain_ticks { screens.show(:replay) }
}
