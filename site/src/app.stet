import widgets/tooltips
import ./clock
import ./game
import ./kept
import ./keys
import ./menu { Menu }
import ./play { Play }
import ./review { GameReview, WatchedReview }
import ./saved_scores
import ./screens
import ./share { BrowserClipboard, Copier }
import ./sound
import ./speaker { Speaker, WebAudio }
import ./wins

with Speaker = WebAudio {}, Copier = BrowserClipboard {}

// Together, these say that only a win that she plays herself changes a time, an honor or a kept
// run. Each step leaves one way to reach the step above it.
// 1. Apart from the sound's switch, two functions write to storage.
claim never uses Storage.set except [saved_scores.record, kept.keep_if_quickest, sound.toggle]

// 2. Both are called only to save a win.
claim never uses saved_scores.record except [wins.save]
claim never uses kept.keep_if_quickest except [wins.save]

// 3. A win is saved only as it's played, so never by a replay or a link, and never in practice.
claim never uses wins.save except [clock.play_for]
claim before wins.save(_, _, _) { not game.is_practice }

view Page() {
  <main class="dark" on.keydown={keys.key_down(event)} on.keyup={keys.key_up(event)}>
    match screens.showing {
      :menu | :bad_link => <Menu/>
      :playing | :paused => <Play/>
      :replay(:game) => <GameReview/>
      :replay(:watched(rival)) => <WatchedReview watched={rival}/>
    }
    <tooltips.Tooltips/>
  </main>
}
