// Herding by a pointer, calmly and roughly, and what that does to her heart.
import ../game { Game, skip }
import ../helpers/dives { enter }
import ../helpers/games { glide, glide_handful, hurried_down, living, shake, stages }
import ../helpers/herders { play_until, played_to }
import ../helpers/playing { drag, pass }
import ../herding/body { Hollow, hollow_of }
import ../rules/byways { Keepsake }
import ../rules/chambers { Chamber, Work }
import ../vector { at }

test "at forty metres, a drag of two seconds fills any chamber" {
  set_time_limit(120s)
  deep = played_to(4000)
  rooms = [(Chamber.legs, 36), (:fingers, 16), (:eyes, 15), (:ears, 10), (:memory, 6)]
  for (chamber, room) in rooms {
    var game = copy deep
    drag(edit game, chamber, 120)
    game.let_go()
    game.step()
    expect living(game).count(bird => bird.home == chamber) == room

    // Some have worked before, and fade while the rest are arriving.
    pass(edit game, 240)
    expect game.dive.working.at(chamber) == living(game).count(bird => bird.home == chamber)
    expect game.dive.working.at(chamber) >= room - 2 and game.heart.beats_a_minute() == 56
  }
}

test "a finger that lifts just short of her memory still fills it, at forty metres" {
  set_time_limit(120s)
  var game = played_to(4000)
  drag(edit game, :memory, 120)
  game.point_at(Hollow.memory.middle() + at(0.0, 30.0), none)
  game.let_go()
  pass(edit game, 300)
  expect game.dive.working.memory == 6
}

// Takes a step, in which her heart has to stay at rest and the same forty birds in the hand.
fn step_calmly(edit game: Game) {
  held = game.flock.birds.map(bird => bird.is_held)
  game.step()
  expect game.heart.beats_a_minute() == 56 and game.flock.held() == 40
  expect game.flock.birds.map(bird => bird.is_held) == held
}

test "a calm drag of 0.75 s fills her memory" {
  var game = Game(:garden)
  drag(edit game, :memory, 45, is_eased: true, step: step_calmly)
  game.let_go()
  pass(edit game, 240)
  expect game.birds_in(:memory) == 10
}

test "a calm drag of 1.5 s fills her fingers at forty metres" {
  set_time_limit(120s)
  var game = played_to(4000)
  drag(edit game, :fingers, 90, is_eased: true, step: step_calmly)
  game.let_go()

  // The last of them is three seconds behind, and one that has worked before fades after five.
  pass(edit game, 240)
  expect game.birds_in(:fingers) == 16
}

test "the quickest calm drag keeps every bird, to any chamber, even after a rough one" {
  set_time_limit(5m)
  var calmed = hurried_down(each(stages))
  drag(edit calmed, :legs, 20, is_eased: true)
  expect calmed.heart.beats_a_minute() > 56
  calmed.take_back()
  pass(edit calmed, 300)
  for chamber in Chamber.all[1..] {
    // Easing peaks at one and a half times the mean speed, and over 10 units a tick is rough.
    distance = hollow_of(chamber).middle().distance_to(Hollow.chest.middle())
    var game = copy calmed
    drag(
      edit game,
      chamber,
      (distance * 0.15).ceil().to_int_clamped(),
      is_eased: true,
      step: step_calmly,
    )
  }
}

fn jerk_and_fill_fingers(edit game: Game) {
  drag(edit game, :fingers, 60, jerk: 40.0)
  game.let_go()
  pass(edit game, 240)
}

test "after one jerk, a drag that suits the surface loses its birds at forty metres, at no cost" {
  set_time_limit(120s)
  var shallow = Game(:doorstep), deep = played_to(4000)
  play_until(
    edit deep,
    dive => dive.working.legs == 0,
    (edit it) => glide_handful(edit it, :legs, :chest),
  )
  strength = deep.dive.breath.strength()
  jerk_and_fill_fingers(edit shallow)
  jerk_and_fill_fingers(edit deep)
  expect shallow.dive.working.fingers == 28 and deep.dive.working.fingers == 0
  expect deep.dive.breath.strength() == strength
  expect living(deep).all(bird => bird.hollow == :chest)
}

test "rough herding makes her heart race, which scatters working and resting birds alike" {
  var game = Game(:garden)
  glide_handful(edit game, :chest, :legs)
  glide(edit game, :chest)
  shake(edit game, 120)
  expect game.heart.is_racing()
  game.let_go()
  pass(edit game, 480)
  working = game.dive.working
  expect not game.heart.is_racing()
  expect working.legs < 20 and working != Work { legs: working.legs }
}

test "a beat of a racing heart flings the birds from the hand, and they shy from it for a moment" {
  var game = Game(:garden)
  game.land_at(Hollow.chest.middle(), none)
  shake(edit game, 120)
  game.land_at(Hollow.chest.middle(), none)
  while not game.heart.has_just_beaten() { game.step() }
  expect game.flock.birds.count(bird => bird.velocity.length() > 6.0) == 300
  pass(edit game, 20)
  expect game.flock.held() == 0
  pass(edit game, 6)
  expect game.heart.is_racing() and game.flock.held() > 0
}

test "her heart scatters the flock in a byway too" {
  var game = Game(:garden)
  skip(edit game, (edit dive) => enter(edit dive, :whistle))
  glide_handful(edit game, :chest, :legs)
  glide(edit game, :chest)
  shake(edit game, 120)
  game.let_go()
  pass(edit game, 480)
  expect game.dive.quest() == Keepsake.whistle and game.dive.working.legs < 20
}
