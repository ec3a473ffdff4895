import ./rules/chambers { Chamber }
import ./rules/places { Place }
import ./scene {
  Gesture, drag_to, entering, freeing, have_working, pass, reaching, send_handful, skip_to, toss_to,
  under_way,
}
import ./vector { Vector }

test "someone who does only what the captions say is told every line of the memory, in order" {
  place = each(Place.garden, Place.chapel)
  var scene = under_way(place), told = List<Text>()
  while scene.is_herding() {
    caption = caption_for(scene)
    if caption.is_memory and not told.has(caption.line) { told.push(caption.line) }
    named = Chamber.all.first_where(chamber => caption.advice.contains("to her {chamber.name}"))
    if named is some(chamber) and scene.game.dive.working.at(chamber) == 0 {
      send_handful(edit scene, chamber)
    }

    scene.step()
  }

  expect told == story.memory_of(place).map(line => Text(line))
  expect scene.game.attention.noticed == wonders_of(place)
}

const left_behind = Caption {
  line: "Some birds were left behind.",
  advice: "Lead them more slowly.",
}

test "a drag of a third of a second leaves most birds behind, and for three seconds it says so" {
  var scene = under_way(:garden)
  drag_to(edit scene, :legs, 20)
  expect scene.game.heart.beats_a_minute() > 56 and not scene.game.heart.is_racing()
  expect scene.game.flock.held() < 20 and caption_for(scene) == left_behind
  scene.answer(:lift)

  // The last of them fell behind in the drag's last few ticks.
  pass(edit scene, 172)
  expect caption_for(scene) == left_behind
  pass(edit scene, 8)
  expect caption_for(scene) != left_behind
}

test "birds that trail a calm drag, or find no room, aren't said to be left behind" {
  var scene = under_way(:garden)
  drag_to(edit scene, :memory, 45)
  scene.answer(each(Gesture.lift, Gesture.interrupt))
  pass(edit scene, 30)
  expect caption_for(scene) != left_behind
}

test "a racing heart and the way up come before birds that were left behind" {
  var scene = under_way(:garden)
  drag_to(edit scene, :fingers, 12)
  expect caption_for(scene).line == "Her heart is racing, and the flock scatters."
  scene.answer(:turn_back)
  expect caption_for(scene).line == "That’s enough for one breath."
  expect scene.has_just_left_birds_behind()
}

test "a memory comes before birds that were left behind, and a wonder comes after" {
  var scene = under_way(:garden)
  for chamber in [Chamber.legs, :eyes] { send_handful(edit scene, chamber) }
  while scene.just_noticed() is none { scene.step() }
  drag_to(edit scene, :legs, 20)
  scene.answer(:lift)
  expect scene.just_noticed() is not none and caption_for(scene) == left_behind

  while not scene.game.dive.has_arrived() { send_handful(edit scene, :legs) }
  send_handful(edit scene, :memory)
  pass(edit scene, 180)
  drag_to(edit scene, :legs, 20)
  expect scene.has_just_left_birds_behind() and caption_for(scene).is_memory
}

test "the first caption says to press and hold only until there's a bird to lead" {
  var scene = under_way(:garden)
  scene.answer(:press(Vector {}, none))
  expect caption_for(scene).line.starts_with("Press and hold")
  scene.step()
  expect caption_for(scene)
    == say("The birds will go where you lead.", "Lead them slowly to her legs, and let go.")
  scene.answer(:interrupt)
  expect caption_for(scene).line.starts_with("Press and hold")

  drag_to(edit scene, :legs, 48)
  scene.answer(:lift)
  for _ in 0..60 {
    expect not caption_for(scene).line.starts_with("Press and hold")
    scene.step()
  }
}

test "all the way past a byway the caption hints at it, even while a wonder is near" {
  keepsake = each(Keepsake.all)
  var scene = under_way(keepsake.place)
  for birds in keepsake.after - 15..=keepsake.after + 15 {
    skip_to(edit scene, birds)
    caption = caption_for(scene)
    expect (caption.line + caption.advice).contains("byway")
      == ((birds - keepsake.after).abs() <= 14)
  }
}

test "with a bird in her memory, the caption says where Nana beckons and what it takes" {
  var scene = under_way(:doorstep)
  skip_to(edit scene, 60)
  expect caption_for(scene)
    == say("Nana knew a byway near here.", "Lead birds to her memory to find it.")
  have_working(edit scene, Work { memory: 1, legs: 1 })
  expect caption_for(scene)
    == say("Nana beckons to the Back Porch.", "She can follow for 40 of her spare birds.")
  while scene.game.dive.spare_birds() >= 40 { have_working(edit scene, Work { memory: 8 }) }
  expect caption_for(scene).advice
    == "It takes 40 birds, and that’s more than she can spare. Lead birds to her legs to swim on."
}

test "at a keepsake, the caption asks for whichever half of the pairs is missing" {
  (work, advice) = each(
    (Work { eyes: 3 }, "Lead 10 birds to her fingers, and 10 to her ears."),
    (Work { fingers: 3 }, "Lead birds to her ears too."),
    (Work { ears: 3, legs: 1 }, "Lead birds to her fingers too. Those in her legs can rest."),
    (Work { fingers: 3, ears: 1 }, "Up to 10 pairs count, and the rest just fade."),
  )
  var scene = reaching(:whistle)
  have_working(edit scene, work)
  expect caption_for(scene).advice == advice
}

test "a keepsake's name and story show for eight seconds, and then she's told to swim back" {
  keepsake = each(Keepsake.all)
  var scene = freeing(keepsake)
  for _ in 0..8 * 60 {
    expect caption_for(scene)
      == say("{story.keepsake_name(keepsake)}.", story.keepsake_story(keepsake))
    scene.step()
  }

  expect caption_for(scene).advice.starts_with("Lead birds to her legs to swim back.")
}

test "someone who does only what the captions say gets through a byway with its keepsake" {
  keepsake = each(Keepsake.goggles, Keepsake.conch)
  var scene = entering(keepsake)
  for _ in 0..60 {
    if scene.game.dive.detour is none { break }
    advice = caption_for(scene).advice
    for chamber in Chamber.all.filter(it => advice.contains("to her {it.name}")) {
      toss_to(edit scene, chamber)
    }

    pass(edit scene, 240)
  }

  expect scene.game.dive.detour is none and scene.game.dive.keepsakes == [keepsake]
}

test "the caption says that she'll dive again, except over the last line of a memory" {
  var scene = under_way(:garden)
  has_remembered = each(false, true)
  if has_remembered {
    skip_to(edit scene, 70)
    send_handful(edit scene, :memory)
    while scene.is_herding() { scene.step() }
  }

  scene.answer(:dive_again)
  expect caption_for(scene).line
    == if has_remembered { story.memory_of(:garden)[2] } else { "She’ll dive again." }
}
