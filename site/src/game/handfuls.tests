// What the hand gathers, and where its birds go when it opens.
import ../game { Game, Order, start_gliding }
import ../helpers/games { give_orders, glide, glide_handful, hurried_down, living, stages, trip }
import ../helpers/playing { pass }
import ../herding/body { Hollow, hollow_of }
import ../rules/chambers { Chamber, Work }
import ../vector { Vector, at }

test "a flock that's left alone rests in her chest, and doesn't fade" {
  var game = Game(:garden)
  pass(edit game, 600)
  expect game.dive.spent == Work {} and game.dive.breath.birds == 300
}

test "a handful fills a chamber as far as it has room, and the rest fly home" {
  (chamber, expected) = each(
    (Chamber.legs, 40),
    (Chamber.fingers, 28),
    (Chamber.eyes, 26),
    (Chamber.ears, 18),
    (Chamber.memory, 10),
  )
  var game = Game(:garden)
  glide_handful(edit game, :chest, chamber)
  pass(edit game, 240)
  for other in Chamber.all {
    expect game.dive.working.at(other) == if other == chamber { expected } else { 0 }
  }

  expect game.flock.birds.count(bird => bird.hollow == :chest) == 300 - expected
  expect game.heart.beats_a_minute() == 56
}

test "a quick touch takes only a few" {
  var game = Game(:garden)
  game.land_at(Hollow.chest.middle(), none)
  game.close_hand()
  pass(edit game, 6)
  expect game.flock.held() == 6
}

test "a small handful takes five from any chamber, even if the size is changed as they hop in" {
  from = each(Chamber.all)
  var game = Game(:garden)
  glide_handful(edit game, :chest, from)
  pass(edit game, 120)
  there = game.birds_in(from)
  give_orders(edit game, [:change_handful, :change_handful, :cup_or_let_go])
  game.give_order(:change_handful)
  expect game.handful.birds == 40
  pass(edit game, 60)
  expect game.flock.held() == 5
  if from != :chest { expect game.birds_in(from) == there - 5 }
}

test "birds that are led back to her chest stop fading" {
  var game = Game(:garden)
  chamber = each(Chamber.all[1..])
  glide_handful(edit game, :chest, chamber)
  pass(edit game, 300)
  glide_handful(edit game, chamber, :chest)
  expect game.dive.spent.at(chamber) > 0 and game.dive.working == Work {}
}

test "a hand that passes over a chamber leaves its birds at work" {
  var game = Game(:garden)
  glide_handful(edit game, :chest, :ears)
  glide(edit game, :eyes)
  game.close_hand()
  glide(edit game, :ears)
  pass(edit game, 30)
  expect game.flock.held() == 0 and game.dive.working.ears == 18
}

test "birds that are let go between chambers fly back to her chest" {
  var game = Game(:garden)
  glide(edit game, :chest)
  game.close_hand()
  start_gliding(edit game, :fingers)
  pass(edit game, 65)
  expect game.flock.birds.count(bird => bird.hollow != :chest) > 20
  game.let_go()
  pass(edit game, 240)
  expect game.flock.birds.all(bird => bird.hollow == :chest) and game.dive.spent == Work {}
}

test "a second handful leaves her eyes full until the first bird there has faded" {
  var game = Game(:garden)
  give_orders(edit game, trip(:chest, :eyes))
  while game.birds_in(:eyes) < 26 { game.step() }
  for order in trip(:chest, :eyes) { game.give_order(order) }
  while game.dive.breath.birds == 300 {
    expect game.birds_in(:eyes) == 26
    game.step()
  }

  expect not game.is_hand_busy()
}

test "newcomers take the room that's left, and the rest go back to her chest" {
  var game = Game(:garden)
  give_orders(edit game, [Order.change_handful] + trip(:chest, :eyes) + trip(:chest, :eyes))
  pass(edit game, 300)
  expect game.birds_in(:eyes) == 26 and living(game).count(bird => bird.hollow == :chest) == 274
}

test "the same herding takes longer in the deep" {
  var game = Game(:doorstep)
  shallow = ticks_to_reach_eyes(game)
  while game.dive.depth() < 2500 { glide_handful(edit game, :chest, :legs) }
  expect ticks_to_reach_eyes(game) > shallow * 5 / 4
}

fn ticks_to_reach_eyes(take game: Game) -> Int {
  glide(edit game, :chest)
  game.close_hand()
  pass(edit game, 45)
  game.land_at(hollow_of(:eyes).middle(), none)
  game.let_go()
  var ticks = 0
  while game.dive.working.eyes < 14 {
    game.step()
    ticks += 1
  }

  ticks
}

// Presses somewhere for long enough to fill the hand.
fn gather_at(edit game: Game, spot: Vector, tag: Chamber?) {
  game.land_at(spot, tag)
  game.close_hand()
  pass(edit game, 45)
}

test "at any depth, a tag in open water takes and gives as many birds as its chamber" {
  set_time_limit(5m)
  chamber = each(Chamber.all[1..])
  var direct = hurried_down(each(stages))
  var tagged = copy direct
  (middle, open_water) = (hollow_of(chamber).middle(), at(-100.0, 260.0))
  gather_at(edit direct, Hollow.chest.middle(), none)
  gather_at(edit tagged, open_water, :chest)
  expect tagged.flock.held() == direct.flock.held() == 40

  direct.point_at(middle, none)
  tagged.point_at(open_water, chamber)
  direct.let_go()
  tagged.let_go()

  // They're counted as they set off, since the two hands hold birds that fade at different times.
  sent = [direct, tagged].map(game => game.flock.birds.count(bird => bird.home == chamber))
  room = min(chamber.room(direct.dive.depth()), 40)
  expect sent == [room, room]
  pass(edit direct, 300)
  pass(edit tagged, 300)
  expect tagged.birds_in(chamber) > 0 and direct.birds_in(chamber) > 0

  gather_at(edit direct, middle, none)
  gather_at(edit tagged, open_water, chamber)
  expect tagged.birds_in(chamber) == direct.birds_in(chamber) == 0
  expect tagged.heart.beats_a_minute() == 56
}
