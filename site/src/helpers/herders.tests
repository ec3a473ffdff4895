// Scripted players, who have only the moves that a person has.
import ../game { Game }
import ../rules/chambers { Chamber, Depth }
import ../rules/dive { Dive }
import ./games { glide_handful }
import ./playing { drag, pass }

// The keyboard's glide waits for the birds. A pointer takes two seconds, however deep she is.
pub type Control = keyboard | pointer(ticks_a_frame: Int)

pub const controls = [Control.keyboard, :pointer(1), :pointer(6)]

pub fn herd_by(control: Control, edit game: Game, from: Chamber, to: Chamber) {
  match control {
    :keyboard => glide_handful(edit game, from, to)
    :pointer(ticks_a_frame) => {
      drag(edit game, to, 120, from: from, ticks_a_frame: ticks_a_frame)
      game.let_go()
      pass(edit game, 60)
    }
  }
}

// Plays turns until `is_done`. A herder who gets nowhere fails here, well before any time limit.
pub fn play_until(edit game: Game, is_done: fn(Dive) -> Bool, turn: fn(edit Game)) {
  for _ in 0..500 {
    if is_done(game.dive) { break }
    turn(edit game)
  }

  expect is_done(game.dive)
}

// Tops up the chamber that the dive needs, if it's short of birds.
pub fn press_on(control: Control, edit game: Game) {
  needed = game.dive.needs()
  if game.dive.working.at(needed) < needed.enough { herd_by(control, edit game, :chest, needed) }
  pass(edit game, 30)
}

// The deepest dive, played until she's this far down.
pub fn played_to(depth: Depth) -> Game {
  var game = Game(:doorstep)
  play_until(edit game, dive => dive.depth() >= depth, (edit it) => press_on(:keyboard, edit it))
  game
}
