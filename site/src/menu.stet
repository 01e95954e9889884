// The first screen, where a drum is chosen.
import browser
import ./drums
import ./frames { each_frame }
import ./honors { Honors }
import ./kept
import ./paint/picture
import ./rivals { RaceAgainst }
import ./rules/examples { example }
import ./rules/flight { tick_seconds }
import ./rules/harvests { Harvest }
import ./rules/readings
import ./rules/scene { Scene }
import ./rules/scores { Score }
import ./saved_scores
import ./screens
import ./starts

pub view Menu() {
  if screens.showing == :bad_link {
    <p class="notice" role="alert">"That link doesn't hold a run."</p>
  }
  <section class="menu">
    <div class="words">
      <hgroup>
        <h1>"Bee in the " <em>"Extractor"</em></h1>
        <p>
          "She's too sticky to fly, and the drum is spinning. Hop her from the wall to the axle. "
          "In here outward is down, and every jump curves."
        </p>
      </hgroup>
      <div class="drums" role="group" aria-label="Drums">
        for harvest in Harvest.all { <Choice harvest={harvest}/> }
      </div>
      <RaceAgainst/>
      <div class="row">
        <button class="primary" autofocus on.click={starts.play()}>
          "Play {drums.chosen.title}"
        </button>
        <button on.click={screens.watch(:example, example(drums.chosen))}>
          "Watch a bee do it"
        </button>
        if kept.best is some(won) {
          <button on.click={screens.watch(:best, won)}>"Watch your best"</button>
        }
      </div>
      <small class="legend">
        "Honors to earn:"
        <Honors score={Score { ticks: 0, has_all_pollen: true, has_no_flutter: true }}/>
      </small>
    </div>
    <Preview harvest={drums.chosen} key={drums.chosen}/>
  </section>
}

view Choice(harvest: Harvest) {
  <button
    class="plain drum"
    aria-label={harvest.title}
    aria-describedby="score-{harvest.name}"
    aria-pressed={harvest == drums.chosen}
    on.click={drums.choose(harvest)}
  >
    <span class="cell">{Int(harvest) + 1}</span>
    <span>
      <strong>{harvest.title}</strong>
      <small id="score-{harvest.name}">
        if saved_scores.best_in(harvest) is some(score) {
          <span class="best">{readings.clock(score.ticks)}</span>
          <Honors score={score} is_brief={true}/>
        } else {
          "Not yet escaped"
        }
      </small>
    </span>
  </button>
}

// The drum's example, over and over. It has no trails, which are left for the replay to reveal.
view Preview(harvest: Harvest) {
  live recording = example(harvest)
  var time = 0.0

  fn paint(canvas: HTMLCanvasElement, seconds: F64) {
    is_calm = Window.matches_media("(prefers-reduced-motion: reduce)")
    if not is_calm {
      @time = (@time + seconds / tick_seconds).floor_mod(F64(@recording.ticks() + 40))
    }

    picture.paint_preview(canvas, Scene { run: @recording, time: @time }, harvest)
  }

  <canvas
    role="img"
    aria-label="The {harvest.title} drum, from above"
    on.mount={await each_frame(seconds => paint(element, seconds))}
  ></canvas>
}
