// Which sounds begin on each tick.
import ./scene { Scene, inhale_ticks }

// A tone slides through its pitches, which are in hertz, and swells for its first `attack` seconds.
pub data Tone { pitches: List<F64>, seconds: F64, loudness: F64, attack: F64 = 0.01 }

// Tunes are in semitones above middle C.
const scale = [0, 2, 4, 7, 9]

const nanas_tune = [
  16, 19, 21, 19, 16, 12, 14, 16, 14, 9, 7, 9, 12, 16, 19, 24, 21, 19, 16, 14, 16, 12, 7, 12,
]

const whale_calls = [[-8, 4, 2], [0, 7, -3], [-12, -5, -10], [4, 12, 9], [2, -3, -8]]

fn pitch(semitones: Int) -> F64 { 261.63 * (F64(semitones) / 12.0).exp2() }

fn chime(semitones: Int, loudness: F64) -> Tone {
  Tone { pitches: [pitch(semitones)], seconds: 1.6, loudness }
}

pub fn tones_for(scene: Scene) -> List<Tone> {
  match scene.act {
    :inhaling(ticks) if ticks < inhale_ticks and ticks % 12 == 1 => {
      step = ticks / 12
      [chime(step / scale.size * 12 + scale[step % scale.size], 0.05)]
    }
    :diving => under_water(scene)
    else => []
  }
}

fn under_water(scene: Scene) -> List<Tone> {
  var tones = List<Tone>()
  working = scene.game.dive.working
  if scene.game.heart.has_just_beaten() {
    loudness = if scene.game.heart.is_racing() { 0.45 } else { 0.16 }
    tones.push(Tone { pitches: [78.0, 44.0], seconds: 0.3, loudness })
  }

  if working.ears > 0 and scene.ticks % 140 == 0 {
    pitches = whale_calls[scene.ticks / 140 % whale_calls.size].map(pitch)
    tones.push(Tone {
      pitches,
      seconds: 4.0,
      loudness: 0.02 + 0.12 * scene.animation.vigour(:ears),
      attack: 1.4,
    })
  }

  if working.memory > 0 and scene.ticks % 36 == 0 {
    tones.push(chime(nanas_tune[scene.ticks / 36 % nanas_tune.size], 0.08))
  }

  if scene.animation.latest_notice == scene.ticks or scene.animation.latest_freeing == scene.ticks {
    tones.extend([12, 19, 28].map(note => chime(note, 0.06)))
  }

  tones
}
