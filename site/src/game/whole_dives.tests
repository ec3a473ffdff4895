// Scripted players, from the first breath to the end of a dive.
import ../game { Game, skip }
import ../helpers/dives { keep_working }
import ../helpers/games { glide_handful }
import ../helpers/herders { Control, controls, herd_by, play_until, press_on }
import ../helpers/playing { pass }
import ../rules/byways { Keepsake }
import ../rules/chambers { Chamber }
import ../rules/dive { Ending }
import ../rules/places { Place }
import ../rules/wonders { wonders_of }

test "plain herding finishes every dive with its memory, and birds to spare" {
  set_time_limit(5m)
  control = each(controls)
  var game = Game(each(Place.all))
  play_until(edit game, dive => dive.ending is not none, (edit it) => press_on(control, edit it))
  expect game.dive.ending == Ending.remembered and game.dive.breath.birds >= 45
  expect game.attention.noticed.is_empty()
}

// Whether there's anything for birds to do in this chamber just now.
fn is_wanted(game: Game, chamber: Chamber) -> Bool {
  game.dive.is_needed(chamber) or wonders_of(game.dive.place).any(wonder => {
    wonder.sense == chamber
      and wonder.is_in_range(game.dive)
      and not game.attention.noticed.has(wonder)
  })
}

// Tops up each chamber that has work to do, and empties the others.
fn tend(control: Control, edit game: Game) {
  for chamber in Chamber.all[1..] {
    working = game.dive.working.at(chamber)
    if is_wanted(game, chamber) {
      if working < chamber.enough / 2 { herd_by(control, edit game, :chest, chamber) }
    } else if working > 0 {
      herd_by(control, edit game, chamber, :chest)
    }
  }

  pass(edit game, 30)
}

test "a herder who brings idle birds home can notice everything, and still have the memory" {
  set_time_limit(5m)
  control = each(controls)
  var game = Game(each(Place.all))
  play_until(edit game, dive => dive.ending is not none, (edit it) => tend(control, edit it))
  expect game.dive.ending == Ending.remembered
  expect game.attention.noticed == wonders_of(game.dive.place)
}

// Tends her as far as a byway, and calls Nana with a small handful.
fn follow_nana(control: Control, edit game: Game, keepsake: Keepsake) {
  play_until(edit game, dive => dive.byway_near() == keepsake, (edit it) => tend(control, edit it))
  for _ in 0..2 { game.change_handful() }
  herd_by(control, edit game, :chest, :memory)
  game.change_handful()
  play_until(edit game, dive => dive.offer() == keepsake, (edit it) => it.step())
  game.follow_or_leave()
}

test "a careful herder has any keepsake, with every wonder and the memory of its dive" {
  set_time_limit(5m)
  control = each(controls)
  keepsake = each(Keepsake.all)
  var game = Game(keepsake.place)
  follow_nana(control, edit game, keepsake)
  play_until(edit game, dive => dive.ending is not none, (edit it) => tend(control, edit it))
  expect game.dive.ending == Ending.remembered and game.dive.keepsakes == [keepsake]
  expect game.attention.noticed == wonders_of(keepsake.place)
}

// Brings idle birds home first, and fills the chamber that the dive needs only once it's empty.
fn scrimp(edit game: Game) {
  (needed, working) = (game.dive.needs(), game.dive.working)
  idle = Chamber.all.first_where(chamber => chamber != needed and working.at(chamber) > 0)
  if idle is some(chamber) {
    glide_handful(edit game, chamber, :chest)
  } else if working.at(needed) == 0 {
    glide_handful(edit game, :chest, needed)
  }

  pass(edit game, 30)
}

test "a thrifty herder has the memory even after spending all but one of the spare birds" {
  set_time_limit(5m)
  var game = Game(each(Place.all))
  while game.dive.spare_birds() > 1 {
    skip(edit game, (edit dive) => keep_working(edit dive, :eyes, 20, 1))
  }

  play_until(edit game, dive => dive.ending is not none, scrimp)
  expect game.dive.ending == Ending.remembered
}

test "keeping every sense full all the way runs the deepest dive out of breath" {
  var game = Game(:doorstep)
  while not game.dive.has_surfaced() {
    for chamber in [game.dive.needs(), :eyes, :ears] { glide_handful(edit game, :chest, chamber) }
  }

  expect game.dive.ending == Ending.ran_low and game.dive.breath.birds == 30
}
