import ./game { herd }
import ./herding/body { hollow_of }

pub fn under_way(place: Place) -> Scene {
  var scene = Scene()
  scene.breathe_in(place)
  while not scene.is_herding() { scene.step() }
  scene
}

pub fn send_handful(edit scene: Scene, chamber: Chamber) { herd(edit scene.game, :chest, chamber) }

pub fn pass(edit scene: Scene, ticks: Int) {
  for _ in 0..ticks { scene.step() }
}

// Holds on her chest for 0.75 s, and then drags straight, easing in and out, without letting go.
pub fn drag_to(edit scene: Scene, chamber: Chamber, ticks: Int) {
  (start, end) = (hollow_of(:chest).middle(), hollow_of(chamber).middle())
  scene.answer(:press(start))
  pass(edit scene, 45)
  for done in 1..=ticks {
    scene.answer(:point(start.toward(end, ease(F64(done), 0.0, F64(ticks)))))
    scene.step()
  }
}

// Gathers a handful and lets it go over a chamber, before the hand has had time to be rough.
pub fn toss_to(edit scene: Scene, chamber: Chamber) {
  scene.answer(:press(hollow_of(:chest).middle()))
  pass(edit scene, 45)
  scene.answer(:point(hollow_of(chamber).middle()))
  scene.answer(:lift)
}
