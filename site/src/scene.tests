import ./game { glide_handful, skip }
import ./helpers/dives { enter, swim_to, work_a_tick, work_exactly }
import ./herding/body { hollow_of }
import ./rules/chambers { Work }

pub fn under_way(place: Place) -> Scene {
  var scene = Scene()
  scene.breathe_in(place)
  while not scene.is_herding() { scene.step() }
  scene
}

pub fn send_handful(edit scene: Scene, chamber: Chamber) {
  glide_handful(edit scene.game, :chest, chamber)
}

pub fn pass(edit scene: Scene, ticks: Int) {
  for _ in 0..ticks { scene.step() }
}

// Holds on her chest for 0.75 s, and then drags straight, easing in and out, without letting go.
pub fn drag_to(edit scene: Scene, chamber: Chamber, ticks: Int) {
  (start, end) = (hollow_of(:chest).middle(), hollow_of(chamber).middle())
  scene.answer(:press(start, none))
  pass(edit scene, 45)
  for done in 1..=ticks {
    scene.answer(:point(start.toward(end, ease(F64(done), 0.0, F64(ticks))), none))
    scene.step()
  }
}

// Gathers a handful and lets it go over a chamber, before the hand has had time to be rough.
pub fn toss_to(edit scene: Scene, chamber: Chamber) {
  scene.answer(:press(hollow_of(:chest).middle(), none))
  pass(edit scene, 45)
  scene.answer(:point(hollow_of(chamber).middle(), none))
  scene.answer(:let_go)
}

pub fn skip_to(edit scene: Scene, birds: Int) {
  skip(edit scene.game, (edit dive) => swim_to(edit dive, birds))
}

pub fn have_working(edit scene: Scene, work: Work) {
  skip(edit scene.game, (edit dive) => work_a_tick(edit dive, work))
}

pub fn entering(keepsake: Keepsake) -> Scene {
  var scene = under_way(keepsake.place)
  skip(edit scene.game, (edit dive) => enter(edit dive, keepsake))
  scene
}

pub fn reaching(keepsake: Keepsake) -> Scene {
  var scene = entering(keepsake)
  while scene.game.dive.needs() == :legs { skip(edit scene.game, work_exactly) }
  scene
}

// The scene on the tick when a keepsake comes free.
pub fn freeing(keepsake: Keepsake) -> Scene {
  var scene = reaching(keepsake)
  for chamber in [Chamber.fingers, keepsake.sense] { toss_to(edit scene, chamber) }
  for _ in 0..20 * 60 {
    if scene.game.dive.keepsakes.is_empty() { scene.step() }
  }

  expect scene.game.dive.keepsakes == [keepsake]
  scene
}

// Ticks as the page does, and returns how many breaths she took.
fn count_breaths(edit scene: Scene, ticks: Int) -> Int {
  var breaths = 0
  for _ in 0..ticks {
    scene.step()
    scene.set_off_if_asked()
    if scene.act == :inhaling(0) { breaths += 1 }
  }

  breaths
}

test "asked to dive again from a byway, she surfaces first, and then starts that place afresh" {
  set_time_limit(120s)
  keepsake = each(Keepsake.goggles, Keepsake.conch)
  var scene = freeing(keepsake)
  birds = scene.game.dive.breath.birds
  scene.answer(:change_handful)
  scene.answer(:key(:reach_for(:legs)))
  scene.answer(:dive_again)
  expect count_breaths(edit scene, 359) == 0
  expect scene.game.dive.breath.birds == birds < 300 and scene.game.dive.keepsakes == [keepsake]
  expect count_breaths(edit scene, 1) == 1
  expect count_breaths(edit scene, 301) == 0 and scene.is_herding()
  expect scene.game.dive == under_way(keepsake.place).game.dive
  expect scene.game.handful.birds == 40 and not scene.game.is_hand_busy()
  expect scene.just_freed() is none and scene.seclusion == 0.0
}

test "asking on every tick until herding begins again starts one dive" {
  var scene = under_way(:wreck)
  scene.answer(:dive_again)
  var breaths = 0
  while not scene.is_herding() {
    scene.answer(:dive_again)
    breaths += count_breaths(edit scene, 1)
  }

  scene.answer(:turn_back)
  expect breaths == 1 and count_breaths(edit scene, 3600) == 0 and scene.act == :afloat
}

test "there's no dive to repeat before her first" {
  var scene = Scene()
  scene.answer(:dive_again)
  expect count_breaths(edit scene, 60) == 0 and scene.act == :afloat
}
