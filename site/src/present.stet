// The scene that's on the page. Only a var's own file can change it, so no handler can bring birds
// back by putting another scene in its place. Keep this file to the scene's own methods.
import ./rules/places { Place }
import ./scene { Gesture, Scene }

pub var now = Scene()

pub fn step() { @now.step() }
pub fn breathe_in(place: Place) { @now.breathe_in(place) }
pub fn set_off_if_asked() { @now.set_off_if_asked() }
pub fn answer(gesture: Gesture) { @now.answer(gesture) }
