// The words at the foot of a dive, which tell its story and say what to do next.
import ./animation { has_just_left_birds_behind, just_freed, just_noticed }
import ./rules/breath { reserve }
import ./rules/byways { enough_pairs }
import ./rules/dive { Dive }
import ./rules/wonders { wonders_of }
import ./scene { Scene }
import ./story

pub data Caption { line: Text, advice: Text = "", is_memory: Bool = false }

// The most pressing thing to say just now. The first of these that has anything to say wins, and
// they're written below in the same order.
pub fn caption_for(scene: Scene) -> Caption {
  dive = scene.game.dive
  breathing_in(scene)
    else on_the_way_up(scene)
    else racing_heart(scene)
    else remembering(dive)
    else keepsake_freed(scene)
    else birds_left_behind(scene)
    else wonder_noticed(scene)
    else at_a_keepsake(dive)
    else in_a_byway(dive)
    else at_a_net(dive)
    else at_the_place(dive)
    else before_her_first_kick(scene)
    else nothing_to_spare(dive)
    else wonder_unheeded(scene)
    else nana_beckoning(dive)
    else byway_unheeded(dive)
    else not_kicking(dive)
    else say("She swims on.", "Working birds fade. Those in her chest rest, and keep.")
}

fn breathing_in(scene: Scene) -> Caption? {
  if scene.act == :diving { return none }
  say(
    "Three hundred birds. They are her breath.",
    "There will be no more until she surfaces. Button the seal will see that she does.",
  )
}

fn on_the_way_up(scene: Scene) -> Caption? {
  dive = scene.game.dive
  match try dive.ending {
    :remembered => Caption { line: story.memory_of(dive.place)[2], is_memory: true }
    _ if scene.will_dive_again =>
      say("She’ll dive again.", "Button carries her up for a new breath.")
    :ran_low => say("The flock is low, and Button knows it.", "He carries her safely up.")
    :turned_back => say("That’s enough for one breath.", "Button carries her safely up.")
  }
}

fn racing_heart(scene: Scene) -> Caption? {
  if not scene.game.heart.is_racing() { return none }
  say(
    "Her heart is racing, and the flock scatters.",
    "Let her calm, and then lead them more slowly.",
  )
}

fn remembering(dive: Dive) -> Caption? {
  if dive.working.memory == 0 { return none }
  Caption { line: try story.memory_line(dive), is_memory: true }
}

fn keepsake_freed(scene: Scene) -> Caption? {
  keepsake = try just_freed(scene)
  say("{story.keepsake_name(keepsake)}.", story.keepsake_story(keepsake))
}

fn birds_left_behind(scene: Scene) -> Caption? {
  if not has_just_left_birds_behind(scene) { return none }
  say("Some birds were left behind.", "Lead them more slowly.")
}

fn wonder_noticed(scene: Scene) -> Caption? {
  wonder = try just_noticed(scene)
  say("{story.name_of(wonder)}.", story.remark_on(wonder))
}

fn at_a_keepsake(dive: Dive) -> Caption? {
  detour = try dive.detour
  if not detour.is_at_keepsake() { return none }
  sense = detour.keepsake.sense
  (line, advice) = match (dive.working.fingers > 0, dive.working.at(sense) > 0) {
    (false, false) => (
      "A keepsake, tied fast.",
      "Lead {enough_pairs} birds to her fingers, and {enough_pairs} to her {sense.name}.",
    )
    (true, false) => ("Only pairs can loosen it.", "Lead birds to her {sense.name} too.")
    (false, true) => ("Only pairs can loosen it.", "Lead birds to her fingers too.")
    (true, true) =>
      ("The knot is coming loose.", "Up to {enough_pairs} pairs count, and the rest just fade.")
  }

  say(line, advice, also: who_can_rest(dive))
}

fn in_a_byway(dive: Dive) -> Caption? {
  detour = try dive.detour
  line = if detour.has_turned {
    "She turns back for her route."
  } else {
    "The {story.byway_to(detour.keepsake)}."
  }

  advice = if dive.working.legs == 0 {
    "Lead birds to her legs to swim {if detour.has_turned { "back" } else { "to the keepsake" }}."
  } else if detour.has_turned {
    "She’ll rejoin it where she left it."
  } else {
    "Its keepsake will need her fingers and {detour.keepsake.sense.name}."
  }

  say(line, advice, also: who_can_rest(dive))
}

fn at_a_net(dive: Dive) -> Caption? {
  if not dive.is_snagged() { return none }
  say(
    "A lost net has snagged her.",
    "Lead birds to her fingers to loosen it.",
    also: who_can_rest(dive),
  )
}

fn at_the_place(dive: Dive) -> Caption? {
  if not dive.has_arrived() { return none }
  say(
    "{story.title_of(dive.place)}. She’s here.",
    "Let a few birds stray into her memory.",
    also: who_can_rest(dive),
  )
}

fn before_her_first_kick(scene: Scene) -> Caption? {
  if scene.game.dive.swum > 0 { return none }
  line = if scene.game.flock.birds.any(bird => bird.is_held or bird.home == :legs) {
    "The birds will go where you lead."
  } else {
    "Press and hold on her chest to cup some birds."
  }

  say(line, "Lead them slowly to her legs, and let go.")
}

fn nothing_to_spare(dive: Dive) -> Caption? {
  if dive.spare_birds() > 0 { return none }
  say(
    "There’s nothing left to spare.",
    "Keep to her legs. At {reserve} birds, Button will carry her up.",
  )
}

fn wonder_unheeded(scene: Scene) -> Caption? {
  dive = scene.game.dive
  wonder = try wonders_of(dive.place).first_where(it => {
    it.is_in_range(dive)
      and dive.working.at(it.sense) == 0
      and not scene.game.attention.noticed.has(it)
  })

  (line, errand) = if wonder.sense == :eyes {
    ("Something folded is drifting near.", "to her eyes to see it")
  } else {
    ("The water is trembling with a song.", "to her ears to hear it")
  }

  say(line, where_to_lead(dive, [errand]), also: hint_of_a_byway(dive))
}

fn nana_beckoning(dive: Dive) -> Caption? {
  keepsake = try dive.offer()
  advice = if dive.birds_lacking_for(keepsake) > 0 {
    "It takes {keepsake.price} birds, and that’s more than she can spare."
  } else {
    "She can follow for {keepsake.price} of her spare birds."
  }

  say("Nana beckons to the {story.byway_to(keepsake)}.", advice, also: where_to_lead(dive, []))
}

fn byway_unheeded(dive: Dive) -> Caption? {
  if dive.byway_near() is none { return none }
  say("Nana knew a byway near here.", where_to_lead(dive, ["to her memory to find it"]))
}

fn not_kicking(dive: Dive) -> Caption? {
  if dive.working.legs > 0 { return none }
  say("She has stopped kicking.", "Lead more birds to her legs.")
}

// `also` is a last sentence of advice, or nothing.
fn say(line: Str, advice: Str, also: Str = "") -> Caption {
  Caption { line, advice: if also.is_empty() { advice } else { "{advice} {also}" } }
}

// Offers each errand, and swimming on if she has stopped kicking.
fn where_to_lead(dive: Dive, take errands: List<Text>) -> Text {
  if dive.working.legs == 0 { errands.push("to her legs to swim on") }
  if errands.is_empty() { "" } else { "Lead birds {errands.join(", or ")}." }
}

// Names birds that are fading for nothing, for a diver who's at a standstill or in a byway.
fn who_can_rest(dive: Dive) -> Text {
  working = dive.working
  match dive.detour {
    none if working.legs > 0 => "Those in her legs could be resting in her chest."
    some(detour) if detour.is_at_keepsake() => if working.legs > 0 {
      "Those in her legs can rest."
    } else {
      ""
    }
    some(_) if working.memory > 0 => "Those in her memory can rest."
    some(detour) if detour.has_turned and working.fingers + working.at(detour.keepsake.sense) > 0 =>
      "Her fingers and {detour.keepsake.sense.name} can rest."
    else => ""
  }
}

fn hint_of_a_byway(dive: Dive) -> Str {
  if dive.offer() is not none { return "Nana is beckoning, too." }
  if dive.byway_near() is not none { "Her memory knows a byway here." } else { "" }
}
