// Plays the score, unless the player has turned the sound off.
import browser
import storage
import ./score { Tone }

data Speaker { context: AudioContext, input: GainNode }

// A browser allows sound only after a click, so this is made at the first breath.
var speaker: Speaker? = none

live saved = storage.slot("sound", true)
pub live is_on = @saved.value

pub fn toggle() { @saved.set(not @is_on) }

pub fn wake() {
  if @speaker is not none or not window.supports("AudioContext") { return }
  context = AudioContext()
  input = GainNode(context)
  input.connect(context.destination)

  // A fading echo makes everything sound far off and under water.
  delay = DelayNode(context, delay_time: 0.3)
  echo = GainNode(context, gain: 0.35)
  input.connect(delay)
  delay.connect(echo)
  echo.connect(delay)
  echo.connect(context.destination)
  @speaker = Speaker { context, input }
}

pub fn play(tone: Tone) {
  if not @is_on { return }
  output = @speaker else return
  now = output.context.current_time
  voice = OscillatorNode(output.context, type: :triangle)
  voice.frequency.set_value_at_time(tone.pitches[0], now)
  for index in 1..tone.pitches.size {
    reached = now + tone.seconds * F64(index) / F64(tone.pitches.size)
    voice.frequency.exponential_ramp_to_value_at_time(tone.pitches[index], reached)
  }

  volume = GainNode(output.context)
  volume.gain.set_value_at_time(0, now)
  volume.gain.linear_ramp_to_value_at_time(tone.loudness, now + tone.attack)
  volume.gain.exponential_ramp_to_value_at_time(0.001, now + tone.seconds)
  voice.connect(volume)
  volume.connect(output.input)
  voice.start(now)
  voice.stop(now + tone.seconds)
}
