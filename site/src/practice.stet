// The words that tell her, in the game and in the pause, that a run won't be saved.
import ./game

pub view PracticeNotice(...p) {
  if game.is_practice {
    <p class="practice" ...>"Practice: this run isn't saved."</p>
  }
}
