// What the page's buttons do, and which dialog is open. The files in session/ have the rest of what
// lies between the browser and the scene.
import ./present
import ./rules/places { Place }
import ./session/pointer
import ./session/saving
import ./sound

// What can be laid over the page. A dive waits while one is.
pub type Overlay = report | logbook | help

pub var overlay: Overlay? = none

pub fn show(wanted: Overlay?) {
  @overlay = wanted
  pointer.send_home()
}

pub fn breathe_in(place: Place) {
  if saving.logbook.is_open(place) { present.breathe_in(place) }
  sound.wake()
  Window.focus("sea")
}

// Under water, a later tick sets her off. From a report she's afloat already.
pub fn dive_again() {
  is_offered = if present.now.act == :afloat { @overlay == :report } else { @overlay is none }
  if not is_offered or not present.now.can_dive_again() { return }
  @overlay = none
  present.answer(:dive_again)
  present.set_off_if_asked()
  Window.focus("sea")
}

pub fn turn_back() { present.answer(:turn_back) }
pub fn change_handful() { present.answer(:change_handful) }
pub fn follow_or_leave() { present.answer(:follow_or_leave) }
