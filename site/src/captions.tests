import ./helpers/playing { drag, pass }
import ./helpers/scenes {
  entering, freeing, have_working, reaching, send_handful, skip_to, toss_to, under_way,
}
import ./rules/byways { Keepsake }
import ./rules/chambers { Chamber, Work }
import ./rules/places { Place }
import ./rules/wonders { Wonder }
import ./scene { Gesture }
import ./vector { Vector }

test "someone who does only what the captions say is told every line of the memory, in order" {
  place = each(Place.garden, Place.chapel)
  var scene = under_way(place), told = List<Text>()
  while scene.is_herding() {
    caption = caption_for(scene)
    if caption.is_memory and not told.has(caption.line) { told.push(caption.line) }
    named = Chamber.all.first_where(chamber => caption.advice.contains("to her {chamber.name}"))
    if named is some(chamber) and scene.game.dive.working.at(chamber) == 0 {
      send_handful(edit scene, chamber)
    }

    scene.step()
  }

  expect told == story.memory_of(place).map(line => Text(line))
  expect scene.game.attention.noticed == wonders_of(place)
}

const left_behind = Caption {
  line: "Some birds were left behind.",
  advice: "Lead them more slowly.",
}

test "a drag of a third of a second leaves most birds behind, and for three seconds it says so" {
  var scene = under_way(:garden)
  drag(edit scene, :legs, 20, is_eased: true)
  expect scene.game.heart.beats_a_minute() > 56 and not scene.game.heart.is_racing()
  expect scene.game.flock.held() < 20 and caption_for(scene) == left_behind
  scene.answer(:let_go)

  // The last of them fell behind in the drag's last few ticks.
  pass(edit scene, 172)
  expect caption_for(scene) == left_behind
  pass(edit scene, 8)
  expect caption_for(scene) != left_behind
}

test "birds that trail a calm drag, or find no room, aren't said to be left behind" {
  var scene = under_way(:garden)
  drag(edit scene, :memory, 45, is_eased: true)
  scene.answer(each(Gesture.let_go, Gesture.take_back))
  pass(edit scene, 30)
  expect caption_for(scene) != left_behind
}

test "a racing heart and the way up come before birds that were left behind" {
  var scene = under_way(:garden)
  drag(edit scene, :fingers, 12, is_eased: true)
  expect caption_for(scene).line == "Her heart is racing, and the flock scatters."
  scene.answer(:turn_back)
  expect caption_for(scene).line == "That’s enough for one breath."
  expect has_just_left_birds_behind(scene)
}

test "a memory comes before birds that were left behind, and a wonder comes after" {
  var scene = under_way(:garden)
  for chamber in [Chamber.legs, :eyes] { send_handful(edit scene, chamber) }
  while just_noticed(scene) is none { scene.step() }
  drag(edit scene, :legs, 20, is_eased: true)
  scene.answer(:let_go)
  expect just_noticed(scene) is not none and caption_for(scene) == left_behind

  while not scene.game.dive.has_arrived() { send_handful(edit scene, :legs) }
  send_handful(edit scene, :memory)
  pass(edit scene, 180)
  drag(edit scene, :legs, 20, is_eased: true)
  expect has_just_left_birds_behind(scene) and caption_for(scene).is_memory
}

test "the first caption says to press and hold only until there's a bird to lead" {
  var scene = under_way(:garden)
  scene.answer(:press(Vector {}, none))
  expect caption_for(scene).line.starts_with("Press and hold")
  scene.step()
  expect caption_for(scene)
    == say("The birds will go where you lead.", "Lead them slowly to her legs, and let go.")
  scene.answer(:take_back)
  expect caption_for(scene).line.starts_with("Press and hold")

  drag(edit scene, :legs, 48, is_eased: true)
  scene.answer(:let_go)
  for _ in 0..60 {
    expect not caption_for(scene).line.starts_with("Press and hold")
    scene.step()
  }
}

test "all the way past a byway the caption hints at it, even while a wonder is near" {
  keepsake = each(Keepsake.all)
  var scene = under_way(keepsake.place)
  for birds in keepsake.after - 15..=keepsake.after + 15 {
    skip_to(edit scene, birds)
    caption = caption_for(scene)
    expect (caption.line + caption.advice).contains("byway")
      == ((birds - keepsake.after).abs() <= 14)
  }
}

test "with a bird in her memory, the caption says where Nana beckons and what it takes" {
  var scene = under_way(:doorstep)
  skip_to(edit scene, 60)
  expect caption_for(scene)
    == say("Nana knew a byway near here.", "Lead birds to her memory to find it.")
  have_working(edit scene, Work { memory: 1, legs: 1 })
  expect caption_for(scene)
    == say("Nana beckons to the Back Porch.", "She can follow for 40 of her spare birds.")
  while scene.game.dive.spare_birds() >= 40 { have_working(edit scene, Work { memory: 8 }) }
  expect caption_for(scene).advice
    == "It takes 40 birds, and that’s more than she can spare. Lead birds to her legs to swim on."
}

test "at a keepsake, the caption asks for whichever half of the pairs is missing" {
  (work, advice) = each(
    (Work { eyes: 3 }, "Lead 10 birds to her fingers, and 10 to her ears."),
    (Work { fingers: 3 }, "Lead birds to her ears too."),
    (Work { ears: 3, legs: 1 }, "Lead birds to her fingers too. Those in her legs can rest."),
    (Work { fingers: 3, ears: 1 }, "Up to 10 pairs count, and the rest just fade."),
  )
  var scene = reaching(:whistle)
  have_working(edit scene, work)
  expect caption_for(scene).advice == advice
}

test "a keepsake's name and story show for eight seconds, and then she's told to swim back" {
  keepsake = each(Keepsake.all)
  var scene = freeing(keepsake)
  for _ in 0..8 * 60 {
    expect caption_for(scene)
      == say("{story.keepsake_name(keepsake)}.", story.keepsake_story(keepsake))
    scene.step()
  }

  expect caption_for(scene).advice.starts_with("Lead birds to her legs to swim back.")
}

test "a keepsake's story comes before birds that were left behind, but not a racing heart or the way up" {
  var scene = freeing(:goggles)
  drag(edit scene, :legs, 20, is_eased: true)
  expect has_just_left_birds_behind(scene) and caption_for(scene).line == "My first goggles."
  scene.answer(:take_back)
  drag(edit scene, :fingers, 12, is_eased: true)
  expect caption_for(scene).line == "Her heart is racing, and the flock scatters."
  scene.answer(:turn_back)
  expect caption_for(scene).line == "That’s enough for one breath."
  expect just_freed(scene) is not none
}

test "someone who does only what the captions say gets through a byway with its keepsake" {
  keepsake = each(Keepsake.goggles, Keepsake.conch)
  var scene = entering(keepsake)
  for _ in 0..60 {
    if scene.game.dive.detour is none { break }
    advice = caption_for(scene).advice
    for chamber in Chamber.all.filter(it => advice.contains("to her {it.name}")) {
      toss_to(edit scene, chamber)
    }

    pass(edit scene, 240)
  }

  expect scene.game.dive.detour is none and scene.game.dive.keepsakes == [keepsake]
}

test "the caption says that she'll dive again, except over the last line of a memory" {
  var scene = under_way(:garden)
  has_remembered = each(false, true)
  if has_remembered {
    skip_to(edit scene, 70)
    send_handful(edit scene, :memory)
    while scene.is_herding() { scene.step() }
  }

  scene.answer(:dive_again)
  expect caption_for(scene).line
    == if has_remembered { story.memory_of(:garden)[2] } else { "She’ll dive again." }
}

// The caption after a tick with just these birds at work.
fn caption_with(take scene: Scene, work: Work) -> Caption {
  have_working(edit scene, work)
  caption_for(scene)
}

fn after_a_swim_of(birds: Int, place: Place = :garden) -> Scene {
  var scene = under_way(place)
  skip_to(edit scene, birds)
  scene
}

test "on an empty stretch it says whether she's kicking, and a byway comes before that" {
  expect caption_with(after_a_swim_of(2), Work { legs: 1 })
    == say("She swims on.", "Working birds fade. Those in her chest rest, and keep.")
  expect caption_with(after_a_swim_of(2), Work {})
    == say("She has stopped kicking.", "Lead more birds to her legs.")
  expect caption_with(after_a_swim_of(5), Work {}) == say(
    "Nana knew a byway near here.",
    "Lead birds to her memory to find it, or to her legs to swim on.",
  )
}

test "a wonder whose sense is empty comes before a byway, which is then only hinted at" {
  expect caption_with(after_a_swim_of(10), Work {}) == say(
    "Something folded is drifting near.",
    "Lead birds to her eyes to see it, or to her legs to swim on. Her memory knows a byway here.",
  )
  expect caption_with(after_a_swim_of(10), Work { legs: 1, memory: 1 }) == say(
    "Something folded is drifting near.",
    "Lead birds to her eyes to see it. Nana is beckoning, too.",
  )
  expect caption_with(after_a_swim_of(34), Work { eyes: 1 }) == say(
    "The water is trembling with a song.",
    "Lead birds to her ears to hear it, or to her legs to swim on.",
  )
}

test "having nothing to spare comes before a wonder and a byway" {
  var scene = after_a_swim_of(10)
  while scene.game.dive.spare_birds() > 0 { have_working(edit scene, Work { fingers: 28 }) }
  expect Wonder.seahorse.is_in_range(scene.game.dive) and scene.game.dive.byway_near() is not none
  expect caption_with(scene, each(Work {}, Work { memory: 1 })) == say(
    "There’s nothing left to spare.",
    "Keep to her legs. At 30 birds, Button will carry her up.",
  )
}

test "at a net and at the place, it says that any birds in her legs could be resting" {
  snagged = after_a_swim_of(42, place: :chapel)
  expect caption_with(snagged, Work { legs: 1 }) == say(
    "A lost net has snagged her.",
    "Lead birds to her fingers to loosen it. Those in her legs could be resting in her chest.",
  )
  expect caption_with(snagged, Work {})
    == say("A lost net has snagged her.", "Lead birds to her fingers to loosen it.")
  expect caption_with(after_a_swim_of(100, place: :chapel), Work { legs: 1 }) == say(
    "The Kelp Chapel. She’s here.",
    "Let a few birds stray into her memory. Those in her legs could be resting in her chest.",
  )
}

test "in a byway it says which way she's going, and which birds can rest" {
  var scene = entering(:goggles)
  expect caption_with(scene, Work { memory: 1 }) == say(
    "The Potting Shed.",
    "Lead birds to her legs to swim to the keepsake. Those in her memory can rest.",
  )

  for _ in 0..200 { have_working(edit scene, Work { legs: 30 }) }
  expect caption_for(scene)
    == say("The Potting Shed.", "Its keepsake will need her fingers and eyes.")

  scene.answer(:follow_or_leave)
  expect caption_with(scene, Work { legs: 1, eyes: 1 }) == say(
    "She turns back for her route.",
    "She’ll rejoin it where she left it. Her fingers and eyes can rest.",
  )
  expect caption_with(scene, Work { legs: 1, eyes: 1, memory: 1 }) == say(
    "She turns back for her route.",
    "She’ll rejoin it where she left it. Those in her memory can rest.",
  )
}
