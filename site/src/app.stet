import ./keys
import ./play { Play }

view Page() {
  <main class="dark" on.keydown={keys.key_down(event)} on.keyup={keys.key_up(event)}><Play/></main>
}
