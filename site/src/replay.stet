// One recording, played twice over: as the bee lived it, and as the beekeeper saw it.
import browser
import icons { Icon }
import ./frames { each_frame }
import ./paint/picture
import ./paint/trails { leap_color }
import ./rules/flight { tick_seconds }
import ./rules/harvests { Harvest }
import ./rules/leaps { Span }
import ./rules/race { Rival }
import ./rules/readings
import ./rules/run { Run }
import ./rules/scene { Scene, Viewpoint }
import ./starts

// The replay opens this many ticks before the first leap.
const lead_in = 45

table Speed | label: Str | factor: F64 {
  slow      | "¼×"       | 0.25
  normal    | "1×"       | 1.0
  fast      | "3×"       | 3.0
}

// The moment that the replay shows, in ticks. It's kept outside the view for the P key, which the
// whole page hears. Only one replay shows at a time, and each sets this as it opens.
var time = 0.0
live tick = @time.floor().to_int_clamped()

pub fn play_from_here() { starts.play_from(@tick) }

pub view Replay(recording: Run, rival: Rival?, harvest: Harvest) {
  live spans = leaps.leaps(recording)
  live end = F64(recording.ticks())
  var is_playing = true
  var speed = Speed.normal
  live current = leaps.latest(@spans, @time)
  live previous = (@current else 0) - 1
  live next = (@current else -1) + 1

  // This runs before the view is first drawn.
  task open_before_first_leap { @time = F64(max((@spans.first()?.from else 0) - lead_in, 0)) }

  task keep_playing {
    run while @is_playing

    await each_frame(seconds => {
      @time = min(@time + seconds / tick_seconds * @speed.factor, @end)
      if @time == @end { @is_playing = false }
    })
  }

  fn toggle() {
    if @time == @end { @time = 0.0 }
    @is_playing = not @is_playing
  }

  fn go_to_leap(number: Int) {
    @time = F64(@spans[number].from)
    @is_playing = true
  }

  fn seek(to: Int) {
    @time = F64(to)
    @is_playing = false
  }

  <div class="views">
    for viewpoint in Viewpoint.all {
      <Picture
        recording={recording}
        rival={rival}
        harvest={harvest}
        spans={@spans}
        time={@time}
        viewpoint={viewpoint}
      />
    }
  </div>
  <div class="transport panel">
    <div class="buttons">
      // These aren't `disabled`, since a button that has the focus would lose it, and the page
      // would then hear the next key twice.
      <button
        class="icon"
        aria-label="Previous leap"
        data-tip="Previous leap"
        aria-disabled={@previous < 0}
        on.click={if @previous >= 0 { go_to_leap(@previous) }}
      >
        <Icon name={icons.skip_back}/>
      </button>
      <button
        class="icon"
        aria-label={if @is_playing { "Pause the replay" } else { "Play the replay" }}
        on.click={toggle()}
      >
        if @is_playing { <Icon name={icons.pause}/> } else { <Icon name={icons.play}/> }
      </button>
      <button
        class="icon"
        aria-label="Next leap"
        data-tip="Next leap"
        aria-disabled={@next >= @spans.size}
        on.click={if @next < @spans.size { go_to_leap(@next) }}
      >
        <Icon name={icons.skip_forward}/>
      </button>
    </div>
    <div class="timeline">
      <LeapMarks spans={@spans} ticks={recording.ticks()}/>
      <input
        type="range"
        aria-label="Moment"
        min="0"
        max={recording.ticks()}
        value={@tick}
        on.input={seek(value)}
      />
    </div>
    <span id="moment">"{readings.clock(@tick)} / {readings.clock(recording.ticks())}"</span>
    <button
      id="play-from-here"
      data-tip="Take over at this moment"
      data-tip-keys="P"
      aria-keyshortcuts="P"
      aria-disabled={not recording.can_go_on_from(@tick)}
      on.click={play_from_here()}
    >
      "Play from here"
    </button>
    <div class="segmented" role="group" aria-label="Speed">
      for choice in Speed.all {
        <button aria-pressed={@speed == choice} on.click={@speed = choice}>{choice.label}</button>
      }
    </div>
  </div>
}

view LeapMarks(spans: [Span], ticks: Int) {
  <div class="marks">
    for number, leap in spans key number {
      <span
        style.left="{100.0 * F64(leap.from) / F64(ticks)}%"
        style.width="{100.0 * F64(leap.to - leap.from) / F64(ticks)}%"
        style.background-color={leap_color(number)}
      ></span>
    }
  </div>
}

table heading_for(viewpoint: Viewpoint) -> Str {
  :drum => "On the drum, her jumps curve"
  :room => "From above, they're straight"
}

view Picture(
  recording: Run,
  rival: Rival?,
  harvest: Harvest,
  spans: [Span],
  time: F64,
  viewpoint: Viewpoint,
) {
  live current = leaps.latest(spans, time)

  // A replay that has stopped is painted again only if its size changes.
  var painted = (-1.0, 0)

  fn paint(canvas: HTMLCanvasElement) {
    wanted = (time, Int(canvas.client_width))
    if @painted == wanted { return }
    @painted = wanted
    picture.paint_overview(canvas, Scene { run: recording, time }, rival, spans, viewpoint, harvest)
  }

  <figure class="from-{viewpoint.name}">
    <canvas
      role="img"
      aria-label={heading_for(viewpoint)}
      on.mount={await each_frame(_ => paint(element))}
    ></canvas>
    <figcaption>
      <h2>{heading_for(viewpoint)}</h2>
      if @current is some(number) {
        <Bend recording={recording} leap={spans[number]} number={number} viewpoint={viewpoint}/>
      } else {
        <p>"She hasn't jumped yet."</p>
      }
    </figcaption>
  </figure>
}

view Bend(recording: Run, leap: Span, number: Int, viewpoint: Viewpoint) {
  live degrees = leaps.bend(recording, leap, viewpoint).to_fixed(0)
  live has_flutter = not leaps.stretches(recording, leap, :fluttering).is_empty()
  live has_bump = not leaps.stretches(recording, leap, :bumping).is_empty()

  <p>
    <strong style.color={leap_color(number)}>"Leap {number + 1}"</strong>
    " bends by "
    <strong>"{@degrees}°"</strong>
    {exceptions(@has_flutter, @has_bump)}
  </p>
}

table exceptions(has_flutter: Bool, has_bump: Bool) -> Str {
  false | false => ""
  true  | false => ", apart from fluttering"
  false | true  => ", apart from bumps"
  true  | true  => ", apart from fluttering and bumps"
}
