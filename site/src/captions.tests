import ./rules/chambers { Chamber }
import ./rules/places { Place }
import ./scene { Gesture, drag_to, pass, send_handful, under_way }
import ./vector { Vector }

test "someone who does only what the captions say is told every line of the memory, in order" {
  place = each(Place.garden, Place.chapel)
  var scene = under_way(place), told = List<Text>()
  while scene.is_herding() {
    caption = caption_for(scene)
    if caption.is_memory and not told.has(caption.line) { told.push(caption.line) }
    named = Chamber.all.first_where(chamber => caption.advice.contains("to her {chamber.name}"))
    if named is some(chamber) and scene.game.dive.working.at(chamber) == 0 {
      send_handful(edit scene, chamber)
    }

    scene.step()
  }

  expect told == story.memory_of(place).map(line => Text(line))
  expect scene.game.attention.noticed == wonders_of(place)
}

const left_behind = Caption {
  line: "Some birds were left behind.",
  advice: "Lead them more slowly.",
}

test "a drag of a third of a second leaves most birds behind, and for three seconds it says so" {
  var scene = under_way(:garden)
  drag_to(edit scene, :legs, 20)
  expect scene.game.heart.beats_a_minute() > 56 and not scene.game.heart.is_racing()
  expect scene.game.flock.held() < 20 and caption_for(scene) == left_behind
  scene.answer(:lift)

  // The last of them fell behind in the drag's last few ticks.
  pass(edit scene, 172)
  expect caption_for(scene) == left_behind
  pass(edit scene, 8)
  expect caption_for(scene) != left_behind
}

test "birds that trail a calm drag, or find no room, aren't said to be left behind" {
  var scene = under_way(:garden)
  drag_to(edit scene, :memory, 45)
  scene.answer(each(Gesture.lift, Gesture.interrupt))
  pass(edit scene, 30)
  expect caption_for(scene) != left_behind
}

test "a racing heart and the way up come before birds that were left behind" {
  var scene = under_way(:garden)
  drag_to(edit scene, :fingers, 12)
  expect caption_for(scene).line == "Her heart is racing, and the flock scatters."
  scene.answer(:turn_back)
  expect caption_for(scene).line == "That’s enough for one breath."
  expect scene.has_just_left_birds_behind()
}

test "a memory comes before birds that were left behind, and a wonder comes after" {
  var scene = under_way(:garden)
  for chamber in [Chamber.legs, :eyes] { send_handful(edit scene, chamber) }
  while scene.just_noticed() is none { scene.step() }
  drag_to(edit scene, :legs, 20)
  scene.answer(:lift)
  expect scene.just_noticed() is not none and caption_for(scene) == left_behind

  while not scene.game.dive.has_arrived() { send_handful(edit scene, :legs) }
  send_handful(edit scene, :memory)
  pass(edit scene, 180)
  drag_to(edit scene, :legs, 20)
  expect scene.has_just_left_birds_behind() and caption_for(scene).is_memory
}

test "the first caption says to press and hold only until there's a bird to lead" {
  var scene = under_way(:garden)
  scene.answer(:press(Vector {}))
  expect caption_for(scene).line.starts_with("Press and hold")
  scene.step()
  expect caption_for(scene)
    == say("The birds will go where you lead.", "Lead them slowly to her legs, and let go.")
  scene.answer(:interrupt)
  expect caption_for(scene).line.starts_with("Press and hold")

  drag_to(edit scene, :legs, 48)
  scene.answer(:lift)
  for _ in 0..60 {
    expect not caption_for(scene).line.starts_with("Press and hold")
    scene.step()
  }
}
