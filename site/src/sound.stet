// The sounds of a run, and the switch that turns them off.
import storage
import ./rules/events { Event }
import ./rules/readings
import ./rules/run { Run }
import ./speaker { Speaker, Tone }

// If the browser refuses it, the setting still holds until a reload.
live setting = storage.slot("sound", true, shows_notice: false)
pub live is_on = @setting.value

pub fn toggle() {
  @setting.set(not @is_on)
  chirp()
}

// Some browsers allow sound only if it first plays during a click or a key press, as this does.
pub fn chirp() {
  if @is_on {
    Speaker.play(Tone { from: 392.0, to: 523.0, seconds: 0.12, volume: 0.06 })
  }
}

// Plays whatever happened in a run's latest tick.
pub fn play_latest(played: Run) {
  if not @is_on or played.ticks() == 0 { return }
  (before, now) = (played.frames[played.ticks() - 1], played.now())
  for event in events.between(before, now) {
    for tone in tones_for(event, now.bee.place.radius / played.level.wall) { Speaker.play(tone) }
  }

  if now.bee.is_fluttering and now.drum.tick % 3 == 0 {
    Speaker.play(Tone { from: 190.0, to: 225.0, seconds: 0.11, wave: :buzzy, volume: 0.05 })
  }

  // The crank's ratchet clicks as a warning, just before it reverses.
  if readings.is_about_to_reverse(played.level, now) and now.drum.tick % 20 == 0 {
    Speaker.play(Tone { from: 900.0, to: 500.0, seconds: 0.04, volume: 0.08 })
  }
}

// `depth` is 1 at the wall and 0 at the axle. Her jumps sound higher as she gets lighter.
fn tones_for(event: Event, depth: F64) -> List<Tone> {
  match event {
    :jumped => [Tone { from: 520.0 - 260.0 * depth, to: 1040.0 - 520.0 * depth, seconds: 0.18 }]
    :landed => [Tone { from: 170.0, to: 90.0, seconds: 0.09, wave: :smooth, volume: 0.2 }]
    :bumped => [Tone { from: 240.0, to: 120.0, seconds: 0.08 }]
    :gummed => [Tone { from: 420.0, to: 110.0, seconds: 0.22, wave: :smooth }]
    :gathered => chime([784.0, 1175.0])
    :reversed => [Tone { from: 60.0, to: 130.0, seconds: 0.9, wave: :buzzy, volume: 0.07 }]
    :escaped => chime([523.0, 659.0, 784.0, 1047.0, 1319.0])
  }
}

fn chime(pitches: [F64]) -> List<Tone> {
  List.filled_by(pitches.size, i => Tone {
    from: pitches[i],
    to: pitches[i],
    seconds: 0.6,
    delay: 0.09 * F64(i),
  })
}
