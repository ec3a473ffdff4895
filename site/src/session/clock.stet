// Turns the screen's frames into the game's ticks, and does what the page has to after each.
import ../present
import ../rules/breath { ticks_per_second }
import ../score
import ../session
import ../sound
import ./pointer
import ./saving

// A hidden tab gets no frames, so a long gap between two counts as this many milliseconds.
const longest_frame = 250.0

var ticks_owed = 0.0

// Runs the ticks that fit in a frame. Rounding keeps a screen of 60 Hz at one tick in every frame.
pub fn advance(milliseconds: F64) {
  if session.overlay is not none and present.now.act != :afloat { return }
  @ticks_owed += min(milliseconds, longest_frame) * F64(ticks_per_second) / 1000.0
  while @ticks_owed >= 0.5 {
    @ticks_owed -= 1.0
    tick()
  }
}

fn tick() {
  found = present.now.game.finds()
  was_diving = present.now.act == :diving
  present.step()
  if not was_diving and present.now.is_herding() { pointer.close_under_early_holder() }
  for tone in score.tones_for(present.now) { sound.play(tone) }
  if present.now.game.finds() > found { saving.write_down_finds() }
  present.set_off_if_asked()
  if was_diving and present.now.act == :afloat { session.show(:report) }
}
