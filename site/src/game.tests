// The game's tests are in game/. Only this file can reach inside a Game, so it opens two ways in
// for them.

// Moves the dive on with no herding, and leaves the flock where it is.
pub fn skip(edit game: Game, change: fn(edit Dive)) { change(edit game.dive) }

// Sends the hand off as a digit does, but without waiting for its turn.
pub fn start_gliding(edit game: Game, chamber: Chamber) { game.hand.glide_to(chamber) }
