import widgets/tooltips
import ./drums
import ./game
import ./honors
import ./kept
import ./keys
import ./menu { Menu }
import ./play { Play }
import ./review { Best, Example, Friend, Review }
import ./rules/link
import ./screens
import ./share { BrowserClipboard, Copier }
import ./sound
import ./speaker { Speaker, WebAudio }

with Speaker = WebAudio {}, Copier = BrowserClipboard {}

// Only playing changes a time, an honor or a kept run. A replay or a link can't.
claim never uses honors.record except [game.play_for]
claim never uses kept.keep_if_quickest except [game.play_for]
claim never uses Storage.set except [honors.record, kept.keep_if_quickest, sound.toggle]

// Nor can practice, which began as the example's run or a friend's.
claim before game.save_win(_) { not game.is_practice }
claim never uses honors.record except [game.save_win]
claim never uses kept.keep_if_quickest except [game.save_win]

view Page() {
  <main class="dark" on.keydown={keys.key_down(event)} on.keyup={keys.key_up(event)}>
    match screens.showing {
      :menu | :bad_link => <Menu/>
      :playing | :paused => <Play/>
      :replay => <Review/>
      :example => <Example/>
      :best(won) => <Best recording={won}/>
      :friend(won) => <Friend recording={won} key={link.write(drums.chosen, won)}/>
    }
    <tooltips.Tooltips/>
  </main>
}
