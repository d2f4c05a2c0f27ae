// Plays the game's noises, which are all made of short gliding tones.
import browser
import icons { Icon }
import storage
import ./rules/noise { Noise }

// Pitches are in hertz, and times in seconds.
data Tone { from: F64, to: F64, length: F64, volume: F64 = 0.1, delay: F64 = 0.0 }

fn chime(pitches: [F64]) -> List<Tone> {
  List.filled_by(pitches.size, i => Tone {
    from: pitches[i],
    to: pitches[i],
    length: 0.6,
    delay: 0.1 * F64(i + 1),
  })
}

fn tones_of(noise: Noise) -> List<Tone> {
  match noise {
    :footstep => [Tone { from: 150.0, to: 90.0, length: 0.06, volume: 0.06 }]
    :bump => [Tone { from: 95.0, to: 55.0, length: 0.14, volume: 0.2 }]
    :scrape => [Tone { from: 340.0, to: 220.0, length: 0.16 }]
    :skate => [Tone { from: 420.0, to: 1500.0, length: 0.45 }]
    :drip => [Tone { from: 500.0, to: 1400.0, length: 0.1, delay: 0.15 }]
    :delivery => chime([784.0, 1047.0])
    :fanfare => chime([523.0, 659.0, 784.0, 1047.0, 1319.0])
  }
}

live is_on = storage.slot("sound", true)

// A browser allows sound only after a click or a key press, so this is made for the first noise.
var audio: AudioContext? = none

pub fn play(noise: Noise) {
  if not @is_on.value { return }
  if @audio is none and window.supports("AudioContext") { @audio = AudioContext() }
  context = @audio else return
  for tone in tones_of(noise) { schedule(tone, context) }
}

fn schedule(tone: Tone, context: AudioContext) {
  start = context.current_time + tone.delay
  end = start + tone.length
  oscillator = OscillatorNode(context, type: :triangle)
  oscillator.frequency.set_value_at_time(tone.from, start)
  oscillator.frequency.exponential_ramp_to_value_at_time(tone.to, end)
  envelope = GainNode(context)
  envelope.gain.set_value_at_time(tone.volume, start)
  envelope.gain.exponential_ramp_to_value_at_time(0.001, end)
  oscillator.connect(envelope)
  envelope.connect(context.destination)
  oscillator.start(start)
  oscillator.stop(end)
}

pub view SoundSwitch() {
  live label = if @is_on.value { "Turn sound off" } else { "Turn sound on" }

  <button
    class="ghost icon"
    aria-label={@label}
    data-tip={@label}
    on.click={@is_on.set(not @is_on.value)}
  >
    <Icon name={if @is_on.value { icons.volume_2 } else { icons.volume_x }}/>
  </button>
}
