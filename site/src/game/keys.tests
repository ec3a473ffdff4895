// Herding by keys, which wait their turn.
import ../game { Game, Order, skip }
import ../helpers/dives { keep_working }
import ../helpers/games { give_orders, glide, glide_handful, hurried_down, living, stages, trip }
import ../helpers/playing { pass }
import ../rules/byways { Keepsake }
import ../rules/chambers { Chamber, Work }
import ../vector { at }

test "the keyboard leads birds from her fingers to her eyes" {
  var game = Game(:garden)
  glide_handful(edit game, :chest, :fingers)
  glide_handful(edit game, :fingers, :eyes)
  pass(edit game, 360)
  expect game.dive.working.eyes == 26
}

test "the keyboard brings every bird that it has cupped, from any chamber to any other" {
  set_time_limit(5m)
  from = each(Chamber.all)
  var cupped = hurried_down(each(stages))
  glide_handful(edit cupped, :chest, from)
  cupped.close_hand()
  pass(edit cupped, 45)
  expect cupped.flock.held() > 0
  for to in Chamber.all {
    var game = copy cupped
    glide(edit game, to)
    for i, bird in cupped.flock.birds {
      if bird.is_held { expect game.flock.birds[i].is_held }
    }

    held = game.flock.held()
    game.let_go()
    expected = if to == :chest {
      game.dive.breath.birds
    } else {
      min(held, to.room(game.dive.depth()))
    }

    expect living(game).count(bird => bird.home == to) == expected
  }
}

test "keys that are typed ahead bring a whole handful home from her legs" {
  var game = Game(:garden)
  glide_handful(edit game, :chest, :legs)
  give_orders(edit game, trip(:legs, :chest))
  pass(edit game, 120)
  expect game.dive.working.legs == 0
}

test "four keys empty any chamber into any other, however quickly they're typed" {
  set_time_limit(5m)
  from = each(Chamber.all[1..])
  var filled = hurried_down(each(stages))
  glide_handful(edit filled, :chest, from)
  expect filled.dive.working.at(from) > 0
  for to in Chamber.all.filter(chamber => chamber != from) {
    for ticks_apart in [0, 6, 45] {
      var game = copy filled
      give_orders(edit game, trip(from, to), ticks_apart: ticks_apart)
      expect living(game).count(bird => bird.home == from) == 0
    }
  }
}

test "three trips that are typed at once fill three chambers" {
  var game = Game(:garden)
  give_orders(edit game, trip(:chest, :fingers) + trip(:chest, :eyes) + trip(:chest, :ears))
  pass(edit game, 120)
  working = game.dive.working
  expect (working.fingers, working.eyes, working.ears) == (28, 26, 18)
}

test "a change of size takes its turn among the keys, and comes back round to forty" {
  var game = Game(:garden)
  for chamber in [Chamber.fingers, :eyes, :memory] {
    for order in trip(:chest, chamber) + [Order.change_handful] { game.give_order(order) }
  }

  give_orders(edit game, trip(:chest, :legs))
  pass(edit game, 60)
  expect game.dive.working == Work { fingers: 28, eyes: 15, memory: 5, legs: 40 }
}

test "taking back forgets the keys that were typed ahead" {
  is_taken_back = each(false, true)
  var game = Game(:garden)
  for order in trip(:chest, :legs) { game.give_order(order) }
  if is_taken_back { game.take_back() }
  pass(edit game, 300)
  expect (game.dive.spent == Work {}) == is_taken_back
}

test "a choice about a byway is made at once, and leaves the hand and the waiting keys alone" {
  var game = Game(:garden)
  skip(edit game, (edit dive) => keep_working(edit dive, :legs, 20, 18))
  glide_handful(edit game, :chest, :memory)
  for order in trip(:chest, :legs) { game.give_order(order) }
  while game.flock.held() == 0 { game.step() }
  before = copy game
  game.follow_or_leave()
  expect game.dive.quest() == Keepsake.goggles and not game.orders.is_empty()
  expect (game.orders, game.hand, game.flock.birds)
    == (before.orders, before.hand, before.flock.birds)
}

test "the keyboard takes the hand off the tag where the pointer left it" {
  var game = Game(:garden)
  game.land_at(at(-100.0, 260.0), :eyes)
  game.give_order(:reach_for(:legs))
  pass(edit game, 2)
  expect game.hand.chamber(0) is none
}

fn expect_calm_keys(orders: [Order]) {
  var game = Game(:garden)
  for order in orders { game.give_order(order) }
  while not game.orders.is_empty() {
    game.step()
    expect game.heart.beats_a_minute() == 56 and game.hand.roughness() == 0
  }
}

test "going back to her chest for a second handful doesn't quicken her heart" {
  expect_calm_keys([:reach_for(:legs), :reach_for(:chest), :cup_or_let_go])
}

test "no trip by the keyboard is rough, even for a tick" {
  expect_calm_keys([Order.reach_for(each(Chamber.all))] + trip(each(Chamber.all), :eyes))
}
