import widgets/tooltips
import ./game
import ./keys
import ./menu { Menu }
import ./play { Play }
import ./review { Best, Example, Review }
import ./speaker { Speaker, WebAudio }

with Speaker = WebAudio {}

view Page() {
  <main class="dark" on.keydown={keys.key_down(event)} on.keyup={keys.key_up(event)}>
    match game.screen {
      :menu => <Menu/>
      :playing | :paused => <Play/>
      :replay => <Review/>
      :example => <Example/>
      :best(won) => <Best recording={won}/>
    }
    <tooltips.Tooltips/>
  </main>
}
