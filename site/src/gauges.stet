// The figures along the top of the game.
import icons { Icon }
import ./game
import ./practice { PracticeNotice }
import ./rivals
import ./rules/level { pollen_count }
import ./rules/readings

pub view Gauges() {
  live now = game.current.now()

  <dl class="gauges panel">
    <div><dt>"Time"</dt><dd id="time">{readings.clock(game.current.ticks())}</dd></div>
    <div>
      <dt>"Weight"</dt><dd id="weight">"{readings.weight_percent(game.current.level, @now)}%"</dd>
    </div>
    <div><dt>"Pollen"</dt><dd id="pollen">"{@now.pollen.size} of {pollen_count}"</dd></div>
  </dl>
}

pub view Racing() {
  if rivals.current is some(rival) {
    <p class="racing panel">
      "Racing {rival.whose.phrase} " <strong>{readings.clock(rival.run.ticks())}</strong>
    </p>
  }
}

pub view Practice() {
  <PracticeNotice class="under-rival panel"/>
}

// The arrow points the way that the floor is carrying her.
pub view Spin() {
  live tick = game.current.now().drum.tick
  live goes_right = game.current.level.crank.direction_at(@tick) > 0
  live seconds = readings.seconds_to_reversal(game.current.level, game.current.now())
  live is_close = readings.is_about_to_reverse(game.current.level, game.current.now())

  <div class="spin panel" class.reversing={@is_close} class.leftward={not @goes_right}>
    <Icon name={icons.chevrons_right}/>
    <div>
      <strong>
        if @goes_right { "Spinning right" } else { "Spinning left" }
      </strong>
      <small>"Reverses in {@seconds} s"</small>
    </div>
  </div>
}
