// The words at the foot of a dive, which tell its story and say what to do next.
import ./animation { has_just_left_birds_behind, just_freed, just_noticed }
import ./rules/breath { reserve }
import ./rules/byways { Detour, Keepsake, enough_pairs }
import ./rules/chambers { Work }
import ./rules/dive { Dive, Ending }
import ./rules/wonders { wonders_of }
import ./scene { Scene }
import ./story

pub data Caption { line: Text, advice: Text = "", is_memory: Bool = false }

fn say(line: Str, advice: Str) -> Caption { Caption { line, advice } }

// The most pressing thing to say just now.
pub fn caption_for(scene: Scene) -> Caption {
  dive = scene.game.dive
  if scene.act != :diving {
    return say(
      "Three hundred birds. They are her breath.",
      "There will be no more until she surfaces. Button the seal will see that she does.",
    )
  }

  if dive.ending is some(ending) { return on_the_way_up(dive, ending, scene.will_dive_again) }
  if scene.game.heart.is_racing() {
    return say(
      "Her heart is racing, and the flock scatters.",
      "Let her calm, and then lead them more slowly.",
    )
  }

  if dive.working.memory > 0 and story.memory_line(dive) is some(line) {
    return Caption { line, is_memory: true }
  }

  if just_freed(scene) is some(keepsake) {
    return say("{story.keepsake_name(keepsake)}.", story.keepsake_story(keepsake))
  }

  if has_just_left_birds_behind(scene) {
    return say("Some birds were left behind.", "Lead them more slowly.")
  }

  if just_noticed(scene) is some(wonder) {
    return say("{story.name_of(wonder)}.", story.remark_on(wonder))
  }

  if dive.detour is some(detour) { return in_a_byway(detour, dive.working) }
  if dive.needs() == :legs { on_the_way(scene) } else { at_a_standstill(dive) }
}

fn on_the_way_up(dive: Dive, ending: Ending, will_dive_again: Bool) -> Caption {
  match ending {
    :remembered => Caption { line: story.memory_of(dive.place)[2], is_memory: true }
    _ if will_dive_again => say("She’ll dive again.", "Button carries her up for a new breath.")
    :ran_low => say("The flock is low, and Button knows it.", "He carries her safely up.")
    :turned_back => say("That’s enough for one breath.", "Button carries her safely up.")
  }
}

fn at_a_standstill(dive: Dive) -> Caption {
  waste = if dive.working.legs > 0 {
    " Those in her legs could be resting in her chest."
  } else {
    ""
  }

  if dive.is_snagged() {
    say("A lost net has snagged her.", "Lead birds to her fingers to loosen it.{waste}")
  } else {
    say(
      "{story.title_of(dive.place)}. She’s here.",
      "Let a few birds stray into her memory.{waste}",
    )
  }
}

fn in_a_byway(detour: Detour, working: Work) -> Caption {
  sense = detour.keepsake.sense
  if detour.is_at_keepsake() { return at_a_keepsake(detour.keepsake, working) }
  line = if detour.has_turned {
    "She turns back for her route."
  } else {
    "The {story.byway_to(detour.keepsake)}."
  }

  advice = if working.legs == 0 {
    "Lead birds to her legs to swim {if detour.has_turned { "back" } else { "to the keepsake" }}."
  } else if detour.has_turned {
    "She’ll rejoin it where she left it."
  } else {
    "Its keepsake will need her fingers and {sense.name}."
  }

  waste = if working.memory > 0 {
    " Those in her memory can rest."
  } else if detour.has_turned and working.fingers + working.at(sense) > 0 {
    " Her fingers and {sense.name} can rest."
  } else {
    ""
  }

  say(line, advice + waste)
}

fn at_a_keepsake(keepsake: Keepsake, working: Work) -> Caption {
  sense = keepsake.sense
  (line, advice) = match (working.fingers > 0, working.at(sense) > 0) {
    (false, false) => (
      "A keepsake, tied fast.",
      "Lead {enough_pairs} birds to her fingers, and {enough_pairs} to her {sense.name}.",
    )
    (true, false) => ("Only pairs can loosen it.", "Lead birds to her {sense.name} too.")
    (false, true) => ("Only pairs can loosen it.", "Lead birds to her fingers too.")
    (true, true) =>
      ("The knot is coming loose.", "Up to {enough_pairs} pairs count, and the rest just fade.")
  }

  say(line, if working.legs > 0 { "{advice} Those in her legs can rest." } else { advice })
}

fn at_a_turning(dive: Dive, keepsake: Keepsake) -> Caption {
  or_else = if dive.working.legs == 0 { ", or to her legs to swim on" } else { "" }
  if dive.offer() is none {
    return say("Nana knew a byway near here.", "Lead birds to her memory to find it{or_else}.")
  }

  advice = if dive.birds_lacking_for(keepsake) > 0 {
    "It takes {keepsake.price} birds, and that’s more than she can spare."
  } else {
    "She can follow for {keepsake.price} of her spare birds."
  }

  swim_on = if dive.working.legs == 0 { " Lead birds to her legs to swim on." } else { "" }
  say("Nana beckons to the {story.byway_to(keepsake)}.", advice + swim_on)
}

fn on_the_way(scene: Scene) -> Caption {
  dive = scene.game.dive
  if dive.swum == 0 {
    line = if scene.game.flock.birds.any(bird => bird.is_held or bird.home == :legs) {
      "The birds will go where you lead."
    } else {
      "Press and hold on her chest to cup some birds."
    }

    return say(line, "Lead them slowly to her legs, and let go.")
  }

  if dive.spare_birds() == 0 {
    return say(
      "There’s nothing left to spare.",
      "Keep to her legs. At {reserve} birds, Button will carry her up.",
    )
  }

  unheeded = wonders_of(dive.place).first_where(wonder => {
    wonder.is_in_range(dive)
      and dive.working.at(wonder.sense) == 0
      and not scene.game.attention.noticed.has(wonder)
  })

  if unheeded is some(wonder) {
    or_else = if dive.working.legs == 0 { ", or to her legs to swim on" } else { "" }
    hint = if dive.offer() is not none {
      " Nana is beckoning, too."
    } else if dive.byway_near() is not none {
      " Her memory knows a byway here."
    } else {
      ""
    }

    if wonder.sense == :eyes {
      return say(
        "Something folded is drifting near.",
        "Lead birds to her eyes to see it{or_else}.{hint}",
      )
    }

    return say(
      "The water is trembling with a song.",
      "Lead birds to her ears to hear it{or_else}.{hint}",
    )
  }

  if dive.byway_near() is some(keepsake) { return at_a_turning(dive, keepsake) }
  if dive.working.legs == 0 {
    return say("She has stopped kicking.", "Lead more birds to her legs.")
  }

  say("She swims on.", "Working birds fade. Those in her chest rest, and keep.")
}
