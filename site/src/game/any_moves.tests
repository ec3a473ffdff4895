// What has to hold of the flock, whatever the hand does and however deep she is.
import random
import ../game { Game, Order }
import ../helpers/games { hurried_down, living, shake, stages }
import ../helpers/playing { pass }
import ../herding/body { Hollow, hollow_of }
import ../rules/chambers { Chamber }
import ../vector { at }

type Move =
  | point(x: i8, y: i8)
  | land(x: i8, y: i8)
  | close
  | let_go
  | take_back
  | press(Order)
  | fill(Chamber)
  | shake

// Takes a step, and checks all that has to hold of the flock after any tick.
fn step_and_check(edit game: Game) {
  depth = game.dive.depth()
  before = copy game
  game.step()
  for i, bird in game.flock.birds {
    if game.dive.breath.lives[i] == 0 {
      expect not bird.is_held
      continue
    }

    // It's inside her, and it flew there. A wall that folds can add a little to its top speed of 7.
    was = before.flock.birds[i]
    expect bird.hollow.gap_to(bird.position, depth) < 0.0
    expect bird.position.distance_to(was.position) < 8.0
    expect bird.hollow == was.hollow
      or bird.hollow == was.hollow.parent
      or bird.hollow.parent == was.hollow

    // Only a racing heart, the hand or a fold can take it from its work.
    post = was.post()
    expect post == :chest
      or bird.post() == post
      or game.heart.is_racing()
      or bird.is_held
      or before.birds_in(post) > post.room(depth)
  }

  expect Chamber.all.all(chamber => game.dive.working.at(chamber) <= chamber.room(depth))
  expect game.flock.held() <= if game.hand.is_cupped { game.hand.handful.birds } else { 0 }
}

// Letting go turns no bird out, and overfills no chamber, even until the next tick.
fn let_go_and_check(edit game: Game) {
  before = copy game
  game.let_go()
  for chamber in Chamber.all[1..] {
    was = before.birds_in(chamber)
    expect was <= game.birds_in(chamber) <= max(was, chamber.room(game.dive.depth()))
  }
}

fn make_move(edit game: Game, move: Move) {
  match move {
    :point(x, y) => game.point_at(at(F64(x) * 4.0, F64(y) * 2.0), none)
    :land(x, y) => game.land_at(at(F64(x) * 4.0, F64(y) * 2.0), none)
    :close => game.close_hand()
    :let_go => let_go_and_check(edit game)
    :take_back => game.take_back()
    :press(order) => game.give_order(order)
    // Moves at random seldom add up to a whole handful in one chamber, or to a racing heart.
    :fill(chamber) => {
      game.land_at(Hollow.chest.middle(), none)
      game.close_hand()
      for _ in 0..45 { step_and_check(edit game) }
      game.land_at(hollow_of(chamber).middle(), none)
      let_go_and_check(edit game)
    }
    :shake => {
      game.close_hand()
      for tick in 0..24 {
        game.point_at(at(if tick / 4 % 2 == 0 { -110.0 } else { 90.0 }, 0.0), none)
        step_and_check(edit game)
      }

      expect game.heart.is_racing()
    }
  }

  for _ in 0..21 { step_and_check(edit game) }
}

test "the stages of a hurried dive fold her, and fade the flock" {
  dives = stages.map(seconds => hurried_down(seconds).dive)
  expect dives.map(dive => dive.depth() / 100) == [0, 22, 28, 40]
  expect dives.map(dive => dive.needs()) == [:legs, :legs, :fingers, :memory]
  expect dives[1].breath.birds < 270 and dives[3].breath.birds < 200
}

test "every bird gets to where it was sent, wherever in her the open hand is left" {
  set_time_limit(5m)
  hollow = each(Hollow.all)
  var sent = hurried_down(each(stages))
  for chamber in Chamber.all[1..] { make_move(edit sent, :fill(chamber)) }
  for part in [0.2, 0.5, 0.8] {
    var game = copy sent
    game.land_at(hollow.from.toward(hollow.to, part), none)
    pass(edit game, 480)
    expect living(game).count(bird => bird.hollow != hollow_of(bird.home)) == 0
  }
}

test "whatever the hand does, the birds stay inside her and no chamber is overfilled" (
  moves: [Move; 8],
) {
  set_time_limit(5m)
  for seconds in stages {
    var game = hurried_down(seconds)
    for move in moves { make_move(edit game, move) }
  }
}

fn random_move(edit rng: random.Rng, needed: Chamber) -> Move {
  (x, y) = (i8(rng.below(256) - 128), i8(rng.below(256) - 128))
  chamber = Chamber.all[rng.below(Chamber.all.size)]
  if rng.below(30) == 0 { return :shake }
  match rng.below(13) {
    0 | 1 => :point(x, y)
    2 => :land(x, y)
    3 => :close
    4 => :let_go
    5 => :take_back
    6 => :press(:reach_for(chamber))
    7 => :press(:cup_or_let_go)
    8 => :fill(chamber)
    9 => :press(:change_handful)
    else => :fill(needed)
  }
}

test "the same holds through a whole dive that's played at random, and all the way up" {
  set_time_limit(5m)
  var rng = random.new(each(0..3))
  var game = hurried_down(each(stages))
  while not game.dive.has_surfaced() {
    make_move(edit game, random_move(edit rng, game.dive.needs()))
  }
}
