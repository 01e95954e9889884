// Plays tones. It's a port so that a test can listen in.
import browser

pub type Wave = smooth | soft | buzzy

// A tone slides from one pitch to another, in hertz, and fades as it goes.
pub data Tone {
  from: F64,
  to: F64,
  seconds: F64,
  wave: Wave = :soft,
  volume: F64 = 0.12,
  delay: F64 = 0.0,
}

pub port Speaker {
  play(tone: Tone)
}

// A browser allows sound only after a click or a key press, so the context waits for the first
// tone.
var audio: AudioContext? = none

fn open_audio() -> AudioContext? {
  if @audio is none and window.supports("AudioContext") { @audio = AudioContext() }
  @audio
}

pub data WebAudio {}

pub WebAudio is Speaker {
  fn play(self, tone: Tone) {
    context = open_audio() else return
    start = context.current_time + tone.delay
    end = start + tone.seconds

    voice = OscillatorNode(context, type: shape_of(tone.wave))
    voice.frequency.set_value_at_time(tone.from, start)
    voice.frequency.exponential_ramp_to_value_at_time(tone.to, end)
    envelope = GainNode(context, gain: 0.0)
    envelope.gain.set_value_at_time(0.0, start)
    envelope.gain.linear_ramp_to_value_at_time(tone.volume, start + 0.008)
    envelope.gain.exponential_ramp_to_value_at_time(0.001, end)
    voice.connect(envelope)
    envelope.connect(context.destination)
    voice.start(start)
    voice.stop(end)
  }
}

table shape_of(wave: Wave) -> OscillatorType {
  :smooth => :sine
  :soft   => :triangle
  :buzzy  => :sawtooth
}
