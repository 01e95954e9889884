import ./game
import ./keys
import ./play { Play }
import ./review { Review }

view Page() {
  <main class="dark" on.keydown={keys.key_down(event)} on.keyup={keys.key_up(event)}>
    if game.screen == :replay { <Review/> } else { <Play/> }
  </main>
}
