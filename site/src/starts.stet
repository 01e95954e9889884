// The ways in which a run starts: at the wall of the chosen drum, or from a moment of a replay.
// Each settles the rival, the run so far and the camera.
import ./clock
import ./drums
import ./game
import ./lens
import ./paint/camera { Camera }
import ./rivals
import ./rules/race { Rival }
import ./rules/run { Run }
import ./screens
import ./sound

pub fn play() {
  rivals.race_as_chosen()
  start_at_wall()
}

pub fn race_friend(won: Run) {
  rivals.race(Rival { whose: :friend, run: won })
  start_at_wall()
}

// A friend stays her rival, but her best may have changed.
pub fn start_over() {
  if rivals.current?.whose == some(:friend) { start_at_wall() } else { play() }
}

// Goes on from that tick of the replay that's showing.
pub fn play_from(tick: Int) {
  match screens.showing {
    :replay(:game) => go_back(tick)
    :replay(:watched(rival)) => take_over(rival, tick)
    :menu | :bad_link | :playing | :paused => return
  }
}

fn go_back(tick: Int) {
  if not game.current.can_go_on_from(tick) { return }
  start_partway(game.current.until(tick), game.is_practice)
}

fn take_over(watched: Rival, tick: Int) {
  if not watched.run.can_go_on_from(tick) { return }
  rivals.race(watched)
  start_partway(watched.run.until(tick), watched.whose != :best)
}

fn start_at_wall() {
  game.begin(Run(drums.chosen.level()), false)
  set_off(Camera.whole_drum(game.current.level.wall))
}

fn start_partway(so_far: Run, is_borrowed: Bool) {
  game.begin(so_far, is_borrowed)

  // She may be in the middle of a leap, so there's no time for the camera to glide in.
  set_off(Camera.behind(game.current.now().bee.place.vector()))
}

fn set_off(camera: Camera) {
  lens.cut_to(camera)
  clock.reset()
  sound.chirp()
  screens.show(:playing)
}
