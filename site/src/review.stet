// The screen around a replay, which says how the run went and what to do next.
import browser
import ./drums
import ./game
import ./honors { Honors }
import ./replay { Replay }
import ./rivals
import ./rules/harvests { Harvest }
import ./rules/level { pollen_count }
import ./rules/link
import ./rules/race { Rival }
import ./rules/readings
import ./rules/run { Run }
import ./rules/scores { score_of }
import ./saved_scores
import ./screens
import ./share { CopyLink }
import ./starts

fn headline(played: Run) -> Text {
  if played.is_won() {
    "She reached the axle in {readings.clock(played.ticks())}"
  } else if played.is_over() {
    "The beekeeper stopped, and lifted her out"
  } else {
    "Her run so far"
  }
}

fn summary(played: Run) -> Text {
  emptied = played.drops.count(drop => drop is not none)
  gathered = played.now().pollen.size
  "{gathered} of {pollen_count} pollen · {emptied} of {played.drops.size} cells emptied"
}

fn move_on_to(next: Harvest) {
  drums.choose(next)
  starts.play()
}

pub view GameReview() {
  <Sheet title={headline(game.current)} recording={game.current} rival={rivals.current}>
    view remarks() { <Standing/> }
    if game.current.is_won() { <CopyLink harvest={drums.chosen} won={game.current}/> }
    <button on.click={starts.start_over()}>"Start over"</button>
    if not game.current.is_over() {
      <button class="primary" on.click={screens.show(:playing)}>"Carry on"</button>
    } else if game.current.is_won() and drums.chosen.next() is some(next) {
      <button class="primary" on.click={move_on_to(next)}>"Next: {next.title}"</button>
    }
  </Sheet>
}

pub view WatchedReview(watched: Rival) {
  match watched.whose {
    :example => <Example recording={watched.run}/>
    :best => <Best recording={watched.run}/>
    // One link can be opened straight after another, with no screen between them. The key starts
    // the replay afresh then, or it would keep the earlier run's moment, speed and pictures.
    :friend => <Friend recording={watched.run} key={link.write(drums.chosen, watched.run)}/>
  }
}

view Example(recording: Run) {
  <Sheet title="One way to the axle" recording={recording}>
    <button class="primary" on.click={starts.play()}>"Try it yourself"</button>
  </Sheet>
}

view Best(recording: Run) {
  <Sheet title="Your best run" recording={recording}>
    view remarks() { <Earned won={recording}/> }
    <CopyLink harvest={drums.chosen} won={recording}/>
    <button class="primary" on.click={starts.play()}>"Play {drums.chosen.title}"</button>
  </Sheet>
}

view Friend(recording: Run) {
  <Sheet title="A friend's run" recording={recording}>
    view remarks() { <Earned won={recording}/> }
    <button class="primary" on.click={starts.race_friend(recording)}>"Race this run"</button>
  </Sheet>
}

// The remarks follow the run's summary, and the children are the buttons that follow All drums.
// The section takes the focus, so that a last press of Space doesn't land on a button. It starts at
// its title, however far a phone had scrolled down the first screen.
view Sheet(title: Str, recording: Run, rival: Rival? = none, remarks: view(), children: view()) {
  <section
    class="review"
    tabindex="-1"
    autofocus
    aria-label="Replay"
    on.mount={window.scroll_to(0, 0)}
  >
    <header>
      <hgroup>
        <h1>{title}</h1>
        <p>
          <span id="summary">"{drums.chosen.title} · {summary(recording)}"</span>
          remarks()
        </p>
      </hgroup>
      <div class="row">
        <button on.click={screens.show(:menu)}>"All drums"</button>
        children()
      </div>
    </header>
    <Replay recording={recording} rival={rival} harvest={drums.chosen}/>
  </section>
}

// What became of the game's own run.
view Standing() {
  if score_of(game.current) is some(score) {
    if rivals.current is some(rival) and rival.verdict(game.current) is some(verdict) {
      <strong id="verdict">{verdict}</strong>
    }
    if not game.is_practice { <Honors score={score}/> }
    if saved_scores.best_in(drums.chosen) is some(best) {
      <span class="best">"Your best is {readings.clock(best.ticks)}"</span>
    }
  }
  if game.refused is some(what) {
    <span role="alert">"This browser wouldn't keep this {what.name}, so it wasn't saved."</span>
  }
  if game.is_practice {
    <span id="practice">"Practice: it began as another bee's run, so it isn't saved."</span>
  }
}

// For a run whose time isn't in the title.
view Earned(won: Run) {
  if score_of(won) is some(score) {
    <span id="earned">"Reached the axle in {readings.clock(score.ticks)}"</span>
    <Honors score={score}/>
  }
}
