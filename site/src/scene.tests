import ./game { herd }

pub fn under_way(place: Place) -> Scene {
  var scene = Scene()
  scene.breathe_in(place)
  while not scene.is_herding() { scene.step() }
  scene
}

pub fn send_handful(edit scene: Scene, chamber: Chamber) { herd(edit scene.game, :chest, chamber) }
