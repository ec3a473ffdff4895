import ./animation { just_freed, submersion }
import ./helpers/scenes { freeing, under_way }
import ./rules/byways { Keepsake }

// Only this file can reach inside a Scene, so it opens this way in for helpers/.
pub fn change_game(edit scene: Scene, change: fn(edit Game)) { change(edit scene.game) }

// Ticks as the page does, and returns how many breaths she took.
fn count_breaths(edit scene: Scene, ticks: Int) -> Int {
  var breaths = 0
  for _ in 0..ticks {
    scene.step()
    scene.set_off_if_asked()
    if scene.act == :inhaling(0) { breaths += 1 }
  }

  breaths
}

test "she can't take a second breath until she has surfaced" {
  var scene = Scene()
  scene.breathe_in(:chapel)
  for _ in 0..400 {
    scene.step()
    scene.breathe_in(:wreck)
  }

  expect scene.is_herding() and submersion(scene) == 1.0 and scene.game.dive.place == :chapel
  scene.game.turn_back()
  for _ in 0..ascent_ticks { scene.step() }
  scene.breathe_in(:wreck)
  expect scene.game.dive.place == :wreck
}

test "a rescue opens the hand" {
  var scene = Scene()
  scene.breathe_in(:garden)
  while not scene.is_herding() { scene.step() }
  scene.game.give_order(:reach_for(:chest))
  scene.game.give_order(:cup_or_let_go)
  for _ in 0..90 { scene.step() }
  expect scene.game.flock.held() == 40
  scene.game.turn_back()
  scene.step()
  expect scene.game.flock.held() == 0 and not scene.game.hand.is_cupped
}

test "asked to dive again from a byway, she surfaces first, and then starts that place afresh" {
  set_time_limit(120s)
  keepsake = each(Keepsake.goggles, Keepsake.conch)
  var scene = freeing(keepsake)
  birds = scene.game.dive.breath.birds
  scene.answer(:change_handful)
  scene.answer(:key(:reach_for(:legs)))
  scene.answer(:dive_again)
  expect count_breaths(edit scene, 359) == 0
  expect scene.game.dive.breath.birds == birds < 300 and scene.game.dive.keepsakes == [keepsake]
  expect count_breaths(edit scene, 1) == 1
  expect count_breaths(edit scene, 301) == 0 and scene.is_herding()
  expect scene.game.dive == under_way(keepsake.place).game.dive
  expect scene.game.handful.birds == 40 and not scene.game.is_hand_busy()
  expect just_freed(scene) is none and scene.animation.seclusion == 0.0
}

test "asking on every tick until herding begins again starts one dive" {
  var scene = under_way(:wreck)
  scene.answer(:dive_again)
  var breaths = 0
  while not scene.is_herding() {
    scene.answer(:dive_again)
    breaths += count_breaths(edit scene, 1)
  }

  scene.answer(:turn_back)
  expect breaths == 1 and count_breaths(edit scene, 3600) == 0 and scene.act == :afloat
}

test "there's no dive to repeat before her first" {
  var scene = Scene()
  scene.answer(:dive_again)
  expect count_breaths(edit scene, 60) == 0 and scene.act == :afloat
}
