// The game's sounds, which are all made from short falling tones.
import browser
import ./saves

pub type Sound = strike | knock(speed: F64) | bounce(speed: F64) | crack | sink | rumble | fanfare

// A tone slides from one pitch to another as it fades.
data Tone {
  from: F64,
  to: F64,
  seconds: F64,
  volume: F64,
  delay: F64 = 0.0,
  is_rough: Bool = false,
}

var audio: AudioContext? = none

// A browser allows sound only after a click or a key press, so a player's shot calls this.
pub fn wake() {
  if saves.is_muted { return }
  if @audio is none and window.supports("AudioContext") { @audio = AudioContext() }
}

pub fn toggle() {
  saves.toggle_sound()
  wake()
}

pub fn play(sound: Sound) {
  if saves.is_muted { return }
  context = @audio else return
  for tone in tones(sound) { sound_tone(context, tone) }
}

fn tones(sound: Sound) -> List<Tone> {
  match sound {
    :strike => [Tone { from: 420.0, to: 160.0, seconds: 0.09, volume: 0.25 }]
    :knock(speed) => [Tone { from: 1500.0, to: 900.0, seconds: 0.06, volume: loudness(speed) }]
    :bounce(speed) => [Tone { from: 190.0, to: 90.0, seconds: 0.12, volume: loudness(speed) }]
    :crack => List.filled_by(3, i => splinter(F64(i) * 0.025))
    :sink => [Tone { from: 700.0, to: 70.0, seconds: 0.7, volume: 0.22 }]
    :rumble => [70.0, 77.0, 104.0].map(from => Tone {
      from,
      to: 24.0,
      seconds: 1.8,
      volume: 0.09,
      is_rough: true,
    })
    :fanfare => List.filled_by(4, i => chime([392.0, 494.0, 587.0, 784.0][i], F64(i) * 0.11))
  }
}

fn loudness(speed: F64) -> F64 { 0.03 + speed * 0.02 }

fn splinter(delay: F64) -> Tone {
  from = 900.0 + F64(Random.below(2200))
  Tone { from, to: 200.0, seconds: 0.04, volume: 0.06, delay, is_rough: true }
}

fn chime(pitch: F64, delay: F64) -> Tone {
  Tone { from: pitch, to: pitch, seconds: 0.6, volume: 0.16, delay }
}

fn sound_tone(context: AudioContext, tone: Tone) {
  start = context.current_time + tone.delay
  end = start + tone.seconds
  voice = OscillatorNode(context, type: if tone.is_rough { :sawtooth } else { :triangle })
  voice.frequency.set_value_at_time(tone.from, start)
  voice.frequency.exponential_ramp_to_value_at_time(tone.to, end)
  volume = GainNode(context)
  volume.gain.set_value_at_time(tone.volume, start)
  volume.gain.exponential_ramp_to_value_at_time(0.001, end)
  voice.connect(volume)
  volume.connect(context.destination)
  voice.start(start)
  voice.stop(end)
}
