import widgets/tooltips
import ./game
import ./keys
import ./menu { Menu }
import ./play { Play }
import ./review { Best, Example, Friend, Review }
import ./rules/link
import ./share { BrowserClipboard, Copier }
import ./speaker { Speaker, WebAudio }

with Speaker = WebAudio {}, Copier = BrowserClipboard {}

view Page() {
  <main class="dark" on.keydown={keys.key_down(event)} on.keyup={keys.key_up(event)}>
    match game.screen {
      :menu | :bad_link => <Menu/>
      :playing | :paused => <Play/>
      :replay => <Review/>
      :example => <Example/>
      :best(won) => <Best recording={won}/>
      :friend(won) => <Friend recording={won} key={link.write(game.harvest, won)}/>
    }
    <tooltips.Tooltips/>
  </main>
}
