// Bringing a scene to some moment of a dive.
import ../game { skip }
import ../herding/body { hollow_of }
import ../rules/byways { Keepsake }
import ../rules/chambers { Chamber, Work }
import ../rules/dive { Dive }
import ../rules/places { Place }
import ../scene { Scene, change_game }
import ./dives { enter, swim_to, work_a_tick, work_exactly }
import ./games { glide_handful }
import ./playing { pass }

pub fn under_way(place: Place) -> Scene {
  var scene = Scene()
  scene.breathe_in(place)
  while not scene.is_herding() { scene.step() }
  scene
}

pub fn send_handful(edit scene: Scene, chamber: Chamber) {
  change_game(edit scene, (edit game) => glide_handful(edit game, :chest, chamber))
}

// Gathers a handful and lets it go over a chamber, before the hand has had time to be rough.
pub fn toss_to(edit scene: Scene, chamber: Chamber) {
  scene.answer(:press(hollow_of(:chest).middle(), none))
  pass(edit scene, 45)
  scene.answer(:point(hollow_of(chamber).middle(), none))
  scene.answer(:let_go)
}

fn skip_in(edit scene: Scene, change: fn(edit Dive)) {
  change_game(edit scene, (edit game) => skip(edit game, change))
}

pub fn skip_to(edit scene: Scene, birds: Int) {
  skip_in(edit scene, (edit dive) => swim_to(edit dive, birds))
}

pub fn have_working(edit scene: Scene, work: Work) {
  skip_in(edit scene, (edit dive) => work_a_tick(edit dive, work))
}

pub fn entering(keepsake: Keepsake) -> Scene {
  var scene = under_way(keepsake.place)
  skip_in(edit scene, (edit dive) => enter(edit dive, keepsake))
  scene
}

pub fn reaching(keepsake: Keepsake) -> Scene {
  var scene = entering(keepsake)
  while scene.game.dive.needs() == :legs { skip_in(edit scene, work_exactly) }
  scene
}

// The scene on the tick when a keepsake comes free.
pub fn freeing(keepsake: Keepsake) -> Scene {
  var scene = reaching(keepsake)
  for chamber in [Chamber.fingers, keepsake.sense] { toss_to(edit scene, chamber) }
  for _ in 0..20 * 60 {
    if scene.game.dive.keepsakes.is_empty() { scene.step() }
  }

  expect scene.game.dive.keepsakes == [keepsake]
  scene
}
