// Her heart, which rough herding quickens. A pulse is in hundredths of a beat a minute.
import ./breath { ticks_per_second }

const resting_pulse = 56_00
const racing_pulse = 96_00
const highest_pulse = 130_00

// It calms by nine beats a minute in each second.
const calming = 15
const whole_beat = 100 * 60 * ticks_per_second

// How much one tick of herding adds to her pulse. Gentle herding adds nothing.
pub type Roughness = Int where 0 <= it <= 5_00

pub type Heart { pulse: Int, progress: Int }
  claim resting_pulse <= @pulse <= highest_pulse and 0 <= @progress < whole_beat

pub fn Heart.new() -> Heart { Heart { pulse: resting_pulse, progress: 0 } }

pub fn Heart.beats_a_minute(self) -> Int { @pulse / 100 }

// Each beat of a racing heart scatters the flock.
pub fn Heart.is_racing(self) -> Bool { @pulse >= racing_pulse }

// How far it is from the last beat to the next, from 0 to 1.
pub fn Heart.phase(self) -> F64 { F64(@progress) / F64(whole_beat) }

pub fn Heart.has_just_beaten(self) -> Bool { @progress < @pulse }

// Whether a tick has quickened it if the hand was rough, and calmed it otherwise.
pub spec fn has_felt_the_hand(was: Heart, now: Heart, is_rough: Bool) -> Bool {
  if is_rough {
    now.pulse > was.pulse or now.pulse == highest_pulse
  } else {
    now.pulse < was.pulse or now.pulse == resting_pulse
  }
}

pub fn Heart.step(edit self, roughness: Roughness) {
  claim has_felt_the_hand(old self, self, roughness > 0)

  change = if roughness > 0 { Int(roughness) } else { -calming }
  @pulse = (@pulse + change).clamp(resting_pulse, highest_pulse)
  @progress = (@progress + @pulse) % whole_beat
}

test "a calm heart beats 56 times in a minute" {
  var heart = Heart(), beats = 0
  for _ in 0..60 * ticks_per_second {
    heart.step(0)
    if heart.has_just_beaten() { beats += 1 }
  }

  expect beats == 56
}

test "even the fastest heart stops racing after four quiet seconds" {
  var heart = Heart()
  for _ in 0..100 { heart.step(5_00) }
  expect heart.is_racing() and heart.beats_a_minute() == 130
  for _ in 0..4 * ticks_per_second { heart.step(0) }
  expect not heart.is_racing()
}

test "her heart races from 96 beats a minute" {
  var heart = Heart()
  for _ in 0..39 { heart.step(1_00) }
  expect heart.beats_a_minute() == 95 and not heart.is_racing()
  heart.step(1_00)
  expect heart.is_racing()
}
