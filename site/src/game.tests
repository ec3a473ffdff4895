import random
import ./helpers/dives { enter, keep_working }
import ./helpers/games {
  give_orders, glide, glide_handful, hurried_down, living, shake, stages, trip,
}
import ./helpers/herders { Control, controls, herd_by, play_until, played_to, press_on }
import ./helpers/playing { drag, pass }
import ./herding/body { Hollow, hollow_of }
import ./rules/byways { Keepsake }
import ./rules/chambers { Work }
import ./rules/dive { Ending }
import ./rules/wonders { wonders_of }
import ./vector { at }

// Only this file can reach inside a Game, so it opens these two ways in for helpers/.

// Moves the dive on with no herding, and leaves the flock where it is.
pub fn skip(edit game: Game, change: fn(edit Dive)) { change(edit game.dive) }

// Sends the hand off as a digit does, but without waiting for its turn.
pub fn start_gliding(edit game: Game, chamber: Chamber) { game.hand.glide_to(chamber) }

test "a flock that's left alone rests in her chest, and doesn't fade" {
  var game = Game(:garden)
  pass(edit game, 600)
  expect game.dive.spent == Work {} and game.dive.breath.birds == 300
}

test "a handful fills a chamber as far as it has room, and the rest fly home" {
  (chamber, expected) = each(
    (Chamber.legs, 40),
    (Chamber.fingers, 28),
    (Chamber.eyes, 26),
    (Chamber.ears, 18),
    (Chamber.memory, 10),
  )
  var game = Game(:garden)
  glide_handful(edit game, :chest, chamber)
  pass(edit game, 240)
  for other in Chamber.all {
    expect game.dive.working.at(other) == if other == chamber { expected } else { 0 }
  }

  expect game.flock.birds.count(bird => bird.hollow == :chest) == 300 - expected
  expect game.heart.beats_a_minute() == 56
}

test "a quick touch takes only a few" {
  var game = Game(:garden)
  game.land_at(Hollow.chest.middle(), none)
  game.close_hand()
  pass(edit game, 6)
  expect game.flock.held() == 6
}

test "birds that are led back to her chest stop fading" {
  var game = Game(:garden)
  chamber = each(Chamber.all[1..])
  glide_handful(edit game, :chest, chamber)
  pass(edit game, 300)
  glide_handful(edit game, chamber, :chest)
  expect game.dive.spent.at(chamber) > 0 and game.dive.working == Work {}
}

test "a hand that passes over a chamber leaves its birds at work" {
  var game = Game(:garden)
  glide_handful(edit game, :chest, :ears)
  glide(edit game, :eyes)
  game.close_hand()
  glide(edit game, :ears)
  pass(edit game, 30)
  expect game.flock.held() == 0 and game.dive.working.ears == 18
}

test "birds that are let go between chambers fly back to her chest" {
  var game = Game(:garden)
  glide(edit game, :chest)
  game.close_hand()
  start_gliding(edit game, :fingers)
  pass(edit game, 65)
  expect game.flock.birds.count(bird => bird.hollow != :chest) > 20
  game.let_go()
  pass(edit game, 240)
  expect game.flock.birds.all(bird => bird.hollow == :chest) and game.dive.spent == Work {}
}

test "rough herding makes her heart race, which scatters working and resting birds alike" {
  var game = Game(:garden)
  glide_handful(edit game, :chest, :legs)
  glide(edit game, :chest)
  shake(edit game, 120)
  expect game.heart.is_racing()
  game.let_go()
  pass(edit game, 480)
  working = game.dive.working
  expect not game.heart.is_racing()
  expect working.legs < 20 and working != Work { legs: working.legs }
}

test "a beat of a racing heart flings the birds from the hand, and they shy from it for a moment" {
  var game = Game(:garden)
  game.land_at(Hollow.chest.middle(), none)
  shake(edit game, 120)
  game.land_at(Hollow.chest.middle(), none)
  while not game.heart.has_just_beaten() { game.step() }
  expect game.flock.birds.count(bird => bird.velocity.length() > 6.0) == 300
  pass(edit game, 20)
  expect game.flock.held() == 0
  pass(edit game, 6)
  expect game.heart.is_racing() and game.flock.held() > 0
}

test "the keyboard leads birds from her fingers to her eyes" {
  var game = Game(:garden)
  glide_handful(edit game, :chest, :fingers)
  glide_handful(edit game, :fingers, :eyes)
  pass(edit game, 360)
  expect game.dive.working.eyes == 26
}

test "the keyboard brings every bird that it has cupped, from any chamber to any other" {
  set_time_limit(5m)
  from = each(Chamber.all)
  var cupped = hurried_down(each(stages))
  glide_handful(edit cupped, :chest, from)
  cupped.close_hand()
  pass(edit cupped, 45)
  expect cupped.flock.held() > 0
  for to in Chamber.all {
    var game = copy cupped
    glide(edit game, to)
    for i, bird in cupped.flock.birds {
      if bird.is_held { expect game.flock.birds[i].is_held }
    }

    held = game.flock.held()
    game.let_go()
    expected = if to == :chest {
      game.dive.breath.birds
    } else {
      min(held, to.room(game.dive.depth()))
    }

    expect living(game).count(bird => bird.home == to) == expected
  }
}

test "keys that are typed ahead bring a whole handful home from her legs" {
  var game = Game(:garden)
  glide_handful(edit game, :chest, :legs)
  give_orders(edit game, trip(:legs, :chest))
  pass(edit game, 120)
  expect game.dive.working.legs == 0
}

test "four keys empty any chamber into any other, however quickly they're typed" {
  set_time_limit(5m)
  from = each(Chamber.all[1..])
  var filled = hurried_down(each(stages))
  glide_handful(edit filled, :chest, from)
  expect filled.dive.working.at(from) > 0
  for to in Chamber.all.filter(chamber => chamber != from) {
    for ticks_apart in [0, 6, 45] {
      var game = copy filled
      give_orders(edit game, trip(from, to), ticks_apart: ticks_apart)
      expect living(game).count(bird => bird.home == from) == 0
    }
  }
}

test "three trips that are typed at once fill three chambers" {
  var game = Game(:garden)
  give_orders(edit game, trip(:chest, :fingers) + trip(:chest, :eyes) + trip(:chest, :ears))
  pass(edit game, 120)
  working = game.dive.working
  expect (working.fingers, working.eyes, working.ears) == (28, 26, 18)
}

test "a second handful leaves her eyes full until the first bird there has faded" {
  var game = Game(:garden)
  give_orders(edit game, trip(:chest, :eyes))
  while game.birds_in(:eyes) < 26 { game.step() }
  for order in trip(:chest, :eyes) { game.give_order(order) }
  while game.dive.breath.birds == 300 {
    expect game.birds_in(:eyes) == 26
    game.step()
  }

  expect not game.is_hand_busy()
}

test "newcomers take the room that's left, and the rest go back to her chest" {
  var game = Game(:garden)
  give_orders(edit game, [Order.change_handful] + trip(:chest, :eyes) + trip(:chest, :eyes))
  pass(edit game, 300)
  expect game.birds_in(:eyes) == 26 and living(game).count(bird => bird.hollow == :chest) == 274
}

test "a change of size takes its turn among the keys, and comes back round to forty" {
  var game = Game(:garden)
  for chamber in [Chamber.fingers, :eyes, :memory] {
    for order in trip(:chest, chamber) + [:change_handful] { game.give_order(order) }
  }

  give_orders(edit game, trip(:chest, :legs))
  pass(edit game, 60)
  expect game.dive.working == Work { fingers: 28, eyes: 15, memory: 5, legs: 40 }
}

test "a small handful takes five from any chamber, even if the size is changed as they hop in" {
  from = each(Chamber.all)
  var game = Game(:garden)
  glide_handful(edit game, :chest, from)
  pass(edit game, 120)
  there = game.birds_in(from)
  give_orders(edit game, [:change_handful, :change_handful, :cup_or_let_go])
  game.give_order(:change_handful)
  expect game.handful.birds == 40
  pass(edit game, 60)
  expect game.flock.held() == 5
  if from != :chest { expect game.birds_in(from) == there - 5 }
}

fn expect_calm_keys(orders: [Order]) {
  var game = Game(:garden)
  for order in orders { game.give_order(order) }
  while not game.orders.is_empty() {
    game.step()
    expect game.heart.beats_a_minute() == 56 and game.hand.roughness() == 0
  }
}

test "going back to her chest for a second handful doesn't quicken her heart" {
  expect_calm_keys([:reach_for(:legs), :reach_for(:chest), :cup_or_let_go])
}

test "no trip by the keyboard is rough, even for a tick" {
  expect_calm_keys([Order.reach_for(each(Chamber.all))] + trip(each(Chamber.all), :eyes))
}

test "taking back forgets the keys that were typed ahead" {
  is_taken_back = each(false, true)
  var game = Game(:garden)
  for order in trip(:chest, :legs) { game.give_order(order) }
  if is_taken_back { game.take_back() }
  pass(edit game, 300)
  expect (game.dive.spent == Work {}) == is_taken_back
}

test "the same herding takes longer in the deep" {
  var game = Game(:doorstep)
  shallow = ticks_to_reach_eyes(game)
  while game.dive.depth() < 2500 { glide_handful(edit game, :chest, :legs) }
  expect ticks_to_reach_eyes(game) > shallow * 5 / 4
}

fn ticks_to_reach_eyes(take game: Game) -> Int {
  glide(edit game, :chest)
  game.close_hand()
  pass(edit game, 45)
  game.land_at(hollow_of(:eyes).middle(), none)
  game.let_go()
  var ticks = 0
  while game.dive.working.eyes < 14 {
    game.step()
    ticks += 1
  }

  ticks
}

test "at forty metres, a drag of two seconds fills any chamber" {
  set_time_limit(120s)
  deep = played_to(4000)
  rooms = [(Chamber.legs, 36), (:fingers, 16), (:eyes, 15), (:ears, 10), (:memory, 6)]
  for (chamber, room) in rooms {
    var game = copy deep
    drag(edit game, chamber, 120)
    game.let_go()
    game.step()
    expect living(game).count(bird => bird.home == chamber) == room

    // Some have worked before, and fade while the rest are arriving.
    pass(edit game, 240)
    expect game.dive.working.at(chamber) == living(game).count(bird => bird.home == chamber)
    expect game.dive.working.at(chamber) >= room - 2 and game.heart.beats_a_minute() == 56
  }
}

test "a finger that lifts just short of her memory still fills it, at forty metres" {
  set_time_limit(120s)
  var game = played_to(4000)
  drag(edit game, :memory, 120)
  game.point_at(Hollow.memory.middle() + at(0.0, 30.0), none)
  game.let_go()
  pass(edit game, 300)
  expect game.dive.working.memory == 6
}

test "every bird gets to where it was sent, wherever in her the open hand is left" {
  set_time_limit(5m)
  hollow = each(Hollow.all)
  var sent = hurried_down(each(stages))
  for chamber in Chamber.all[1..] { make_move(edit sent, :fill(chamber)) }
  for part in [0.2, 0.5, 0.8] {
    var game = copy sent
    game.land_at(hollow.from.toward(hollow.to, part), none)
    pass(edit game, 480)
    expect living(game).count(bird => bird.hollow != hollow_of(bird.home)) == 0
  }
}

// Takes a step, in which her heart has to stay at rest and the same forty birds in the hand.
fn step_calmly(edit game: Game) {
  held = game.flock.birds.map(bird => bird.is_held)
  game.step()
  expect game.heart.beats_a_minute() == 56 and game.flock.held() == 40
  expect game.flock.birds.map(bird => bird.is_held) == held
}

test "a calm drag of 0.75 s fills her memory" {
  var game = Game(:garden)
  drag(edit game, :memory, 45, is_eased: true, step: step_calmly)
  game.let_go()
  pass(edit game, 240)
  expect game.birds_in(:memory) == 10
}

test "a calm drag of 1.5 s fills her fingers at forty metres" {
  set_time_limit(120s)
  var game = played_to(4000)
  drag(edit game, :fingers, 90, is_eased: true, step: step_calmly)
  game.let_go()

  // The last of them is three seconds behind, and one that has worked before fades after five.
  pass(edit game, 240)
  expect game.birds_in(:fingers) == 16
}

test "the quickest calm drag keeps every bird, to any chamber, even after a rough one" {
  set_time_limit(5m)
  var calmed = hurried_down(each(stages))
  drag(edit calmed, :legs, 20, is_eased: true)
  expect calmed.heart.beats_a_minute() > 56
  calmed.take_back()
  pass(edit calmed, 300)
  for chamber in Chamber.all[1..] {
    // Easing peaks at one and a half times the mean speed, and over 10 units a tick is rough.
    distance = hollow_of(chamber).middle().distance_to(Hollow.chest.middle())
    var game = copy calmed
    drag(
      edit game,
      chamber,
      (distance * 0.15).ceil().to_int_clamped(),
      is_eased: true,
      step: step_calmly,
    )
  }
}

fn jerk_and_fill_fingers(edit game: Game) {
  drag(edit game, :fingers, 60, jerk: 40.0)
  game.let_go()
  pass(edit game, 240)
}

test "after one jerk, a drag that suits the surface loses its birds at forty metres, at no cost" {
  set_time_limit(120s)
  var shallow = Game(:doorstep), deep = played_to(4000)
  play_until(
    edit deep,
    dive => dive.working.legs == 0,
    (edit it) => glide_handful(edit it, :legs, :chest),
  )
  strength = deep.dive.breath.strength()
  jerk_and_fill_fingers(edit shallow)
  jerk_and_fill_fingers(edit deep)
  expect shallow.dive.working.fingers == 28 and deep.dive.working.fingers == 0
  expect deep.dive.breath.strength() == strength
  expect living(deep).all(bird => bird.hollow == :chest)
}

test "plain herding finishes every dive with its memory, and birds to spare" {
  set_time_limit(5m)
  control = each(controls)
  var game = Game(each(Place.all))
  play_until(edit game, dive => dive.ending is not none, (edit it) => press_on(control, edit it))
  expect game.dive.ending == Ending.remembered and game.dive.breath.birds >= 45
  expect game.attention.noticed.is_empty()
}

// Whether there's anything for birds to do in this chamber just now.
fn is_wanted(game: Game, chamber: Chamber) -> Bool {
  game.dive.is_needed(chamber) or wonders_of(game.dive.place).any(wonder => {
    wonder.sense == chamber
      and wonder.is_in_range(game.dive)
      and not game.attention.noticed.has(wonder)
  })
}

// Tops up each chamber that has work to do, and empties the others.
fn tend(control: Control, edit game: Game) {
  for chamber in Chamber.all[1..] {
    working = game.dive.working.at(chamber)
    if is_wanted(game, chamber) {
      if working < chamber.enough / 2 { herd_by(control, edit game, :chest, chamber) }
    } else if working > 0 {
      herd_by(control, edit game, chamber, :chest)
    }
  }

  pass(edit game, 30)
}

test "a herder who brings idle birds home can notice everything, and still have the memory" {
  set_time_limit(5m)
  control = each(controls)
  var game = Game(each(Place.all))
  play_until(edit game, dive => dive.ending is not none, (edit it) => tend(control, edit it))
  expect game.dive.ending == Ending.remembered
  expect game.attention.noticed == wonders_of(game.dive.place)
}

// Tends her as far as a byway, and calls Nana with a small handful.
fn follow_nana(control: Control, edit game: Game, keepsake: Keepsake) {
  play_until(edit game, dive => dive.byway_near() == keepsake, (edit it) => tend(control, edit it))
  for _ in 0..2 { game.change_handful() }
  herd_by(control, edit game, :chest, :memory)
  game.change_handful()
  play_until(edit game, dive => dive.offer() == keepsake, (edit it) => it.step())
  game.follow_or_leave()
}

test "a careful herder has any keepsake, with every wonder and the memory of its dive" {
  set_time_limit(5m)
  control = each(controls)
  keepsake = each(Keepsake.all)
  var game = Game(keepsake.place)
  follow_nana(control, edit game, keepsake)
  play_until(edit game, dive => dive.ending is not none, (edit it) => tend(control, edit it))
  expect game.dive.ending == Ending.remembered and game.dive.keepsakes == [keepsake]
  expect game.attention.noticed == wonders_of(keepsake.place)
}

test "a choice about a byway is made at once, and leaves the hand and the waiting keys alone" {
  var game = Game(:garden)
  skip(edit game, (edit dive) => keep_working(edit dive, :legs, 20, 18))
  glide_handful(edit game, :chest, :memory)
  for order in trip(:chest, :legs) { game.give_order(order) }
  while game.flock.held() == 0 { game.step() }
  before = copy game
  game.follow_or_leave()
  expect game.dive.quest() == Keepsake.goggles and not game.orders.is_empty()
  expect (game.orders, game.hand, game.flock.birds)
    == (before.orders, before.hand, before.flock.birds)
}

test "her heart scatters the flock in a byway too" {
  var game = Game(:garden)
  skip(edit game, (edit dive) => enter(edit dive, :whistle))
  glide_handful(edit game, :chest, :legs)
  glide(edit game, :chest)
  shake(edit game, 120)
  game.let_go()
  pass(edit game, 480)
  expect game.dive.quest() == Keepsake.whistle and game.dive.working.legs < 20
}

// Brings idle birds home first, and fills the chamber that the dive needs only once it's empty.
fn scrimp(edit game: Game) {
  (needed, working) = (game.dive.needs(), game.dive.working)
  idle = Chamber.all.first_where(chamber => chamber != needed and working.at(chamber) > 0)
  if idle is some(chamber) {
    glide_handful(edit game, chamber, :chest)
  } else if working.at(needed) == 0 {
    glide_handful(edit game, :chest, needed)
  }

  pass(edit game, 30)
}

test "a thrifty herder has the memory even after spending all but one of the spare birds" {
  set_time_limit(5m)
  var game = Game(each(Place.all))
  while game.dive.spare_birds() > 1 {
    skip(edit game, (edit dive) => keep_working(edit dive, :eyes, 20, 1))
  }

  play_until(edit game, dive => dive.ending is not none, scrimp)
  expect game.dive.ending == Ending.remembered
}

test "keeping every sense full all the way runs the deepest dive out of breath" {
  var game = Game(:doorstep)
  while not game.dive.has_surfaced() {
    for chamber in [game.dive.needs(), :eyes, :ears] { glide_handful(edit game, :chest, chamber) }
  }

  expect game.dive.ending == Ending.ran_low and game.dive.breath.birds == 30
}

type Move =
  | point(x: i8, y: i8)
  | land(x: i8, y: i8)
  | close
  | let_go
  | take_back
  | press(Order)
  | fill(Chamber)
  | shake

// Takes a step, and checks all that has to hold of the flock after any tick.
fn step_and_check(edit game: Game) {
  depth = game.dive.depth()
  before = copy game
  game.step()
  for i, bird in game.flock.birds {
    if game.dive.breath.lives[i] == 0 {
      expect not bird.is_held
      continue
    }

    // It's inside her, and it flew there. A wall that folds can add a little to its top speed of 7.
    was = before.flock.birds[i]
    expect bird.hollow.gap_to(bird.position, depth) < 0.0
    expect bird.position.distance_to(was.position) < 8.0
    expect bird.hollow == was.hollow
      or bird.hollow == was.hollow.parent
      or bird.hollow.parent == was.hollow

    // Only a racing heart, the hand or a fold can take it from its work.
    post = was.post()
    expect post == :chest
      or bird.post() == post
      or game.heart.is_racing()
      or bird.is_held
      or before.birds_in(post) > post.room(depth)
  }

  expect Chamber.all.all(chamber => game.dive.working.at(chamber) <= chamber.room(depth))
  expect game.flock.held() <= if game.hand.is_cupped { game.hand.handful.birds } else { 0 }
}

// Letting go turns no bird out, and overfills no chamber, even until the next tick.
fn let_go_and_check(edit game: Game) {
  before = copy game
  game.let_go()
  for chamber in Chamber.all[1..] {
    was = before.birds_in(chamber)
    expect was <= game.birds_in(chamber) <= max(was, chamber.room(game.dive.depth()))
  }
}

fn make_move(edit game: Game, move: Move) {
  match move {
    :point(x, y) => game.point_at(at(F64(x) * 4.0, F64(y) * 2.0), none)
    :land(x, y) => game.land_at(at(F64(x) * 4.0, F64(y) * 2.0), none)
    :close => game.close_hand()
    :let_go => let_go_and_check(edit game)
    :take_back => game.take_back()
    :press(order) => game.give_order(order)
    // Moves at random seldom add up to a whole handful in one chamber, or to a racing heart.
    :fill(chamber) => {
      game.land_at(Hollow.chest.middle(), none)
      game.close_hand()
      for _ in 0..45 { step_and_check(edit game) }
      game.land_at(hollow_of(chamber).middle(), none)
      let_go_and_check(edit game)
    }
    :shake => {
      game.close_hand()
      for tick in 0..24 {
        game.point_at(at(if tick / 4 % 2 == 0 { -110.0 } else { 90.0 }, 0.0), none)
        step_and_check(edit game)
      }

      expect game.heart.is_racing()
    }
  }

  for _ in 0..21 { step_and_check(edit game) }
}

test "the stages of a hurried dive fold her, and fade the flock" {
  dives = stages.map(seconds => hurried_down(seconds).dive)
  expect dives.map(dive => dive.depth() / 100) == [0, 22, 28, 40]
  expect dives.map(dive => dive.needs()) == [:legs, :legs, :fingers, :memory]
  expect dives[1].breath.birds < 270 and dives[3].breath.birds < 200
}

test "whatever the hand does, the birds stay inside her and no chamber is overfilled" (
  moves: [Move; 8],
) {
  set_time_limit(5m)
  for seconds in stages {
    var game = hurried_down(seconds)
    for move in moves { make_move(edit game, move) }
  }
}

fn random_move(edit rng: random.Rng, needed: Chamber) -> Move {
  (x, y) = (i8(rng.below(256) - 128), i8(rng.below(256) - 128))
  chamber = Chamber.all[rng.below(Chamber.all.size)]
  if rng.below(30) == 0 { return :shake }
  match rng.below(13) {
    0 | 1 => :point(x, y)
    2 => :land(x, y)
    3 => :close
    4 => :let_go
    5 => :take_back
    6 => :press(:reach_for(chamber))
    7 => :press(:cup_or_let_go)
    8 => :fill(chamber)
    9 => :press(:change_handful)
    else => :fill(needed)
  }
}

test "the same holds through a whole dive that's played at random, and all the way up" {
  set_time_limit(5m)
  var rng = random.new(each(0..3))
  var game = hurried_down(each(stages))
  while not game.dive.has_surfaced() {
    make_move(edit game, random_move(edit rng, game.dive.needs()))
  }
}

// Presses somewhere for long enough to fill the hand.
fn gather_at(edit game: Game, spot: Vector, tag: Chamber?) {
  game.land_at(spot, tag)
  game.close_hand()
  pass(edit game, 45)
}

test "at any depth, a tag in open water takes and gives as many birds as its chamber" {
  set_time_limit(5m)
  chamber = each(Chamber.all[1..])
  var direct = hurried_down(each(stages))
  var tagged = copy direct
  (middle, open_water) = (hollow_of(chamber).middle(), at(-100.0, 260.0))
  gather_at(edit direct, Hollow.chest.middle(), none)
  gather_at(edit tagged, open_water, :chest)
  expect tagged.flock.held() == direct.flock.held() == 40

  direct.point_at(middle, none)
  tagged.point_at(open_water, chamber)
  direct.let_go()
  tagged.let_go()

  // They're counted as they set off, since the two hands hold birds that fade at different times.
  sent = [direct, tagged].map(game => game.flock.birds.count(bird => bird.home == chamber))
  room = min(chamber.room(direct.dive.depth()), 40)
  expect sent == [room, room]
  pass(edit direct, 300)
  pass(edit tagged, 300)
  expect tagged.birds_in(chamber) > 0 and direct.birds_in(chamber) > 0

  gather_at(edit direct, middle, none)
  gather_at(edit tagged, open_water, chamber)
  expect tagged.birds_in(chamber) == direct.birds_in(chamber) == 0
  expect tagged.heart.beats_a_minute() == 56
}

test "the keyboard takes the hand off the tag where the pointer left it" {
  var game = Game(:garden)
  game.land_at(at(-100.0, 260.0), :eyes)
  game.give_order(:reach_for(:legs))
  pass(edit game, 2)
  expect game.hand.chamber(0) is none
}
