// Herding in a game, with no page around it.
import ../game { Game, Order, skip, start_gliding }
import ../herding/bird { Bird }
import ../rules/chambers { Chamber }
import ../vector { at }
import ./dives { keep_working }
import ./playing { pass }

pub fn glide(edit game: Game, chamber: Chamber) {
  start_gliding(edit game, chamber)
  while not game.hand.has_arrived() { game.step() }
}

// Herds a handful from one chamber to another, with only the moves that a player has.
pub fn glide_handful(edit game: Game, from: Chamber, to: Chamber) {
  glide(edit game, from)
  game.close_hand()
  pass(edit game, 45)
  glide(edit game, to)
  game.let_go()
  pass(edit game, 60)
}

// The four keys that take birds from one chamber to another.
pub fn trip(from: Chamber, to: Chamber) -> List<Order> {
  [:reach_for(from), :cup_or_let_go, :reach_for(to), :cup_or_let_go]
}

// Types some keys, and waits until the hand has come to the last of them.
pub fn give_orders(edit game: Game, orders: [Order], ticks_apart: Int = 0) {
  for order in orders {
    game.give_order(order)
    pass(edit game, ticks_apart)
  }

  while not game.orders.is_empty() { game.step() }
}

pub fn shake(edit game: Game, ticks: Int) {
  game.close_hand()
  for tick in 0..ticks {
    game.point_at(at(if tick / 8 % 2 == 0 { -110.0 } else { 90.0 }, 0.0), none)
    game.step()
  }
}

pub fn living(game: Game) -> List<Bird> {
  var birds = List<Bird>()
  for i, bird in game.flock.birds {
    if game.dive.breath.lives[i] > 0 { birds.push(bird) }
  }

  birds
}

// The deepest dive after some seconds of very hard work. Skipping the herding makes this quick.
pub fn hurried_down(seconds: Int) -> Game {
  var game = Game(:doorstep)
  for _ in 0..seconds {
    needed = game.dive.needs()
    birds = if needed == :legs { 100 } else { needed.enough }
    skip(edit game, (edit dive) => keep_working(edit dive, needed, birds, 1))
  }

  // This brings the birds inside her chest, which has folded.
  game.step()
  game
}

// The surface, the way down, the net and the bottom.
pub const stages = [0, 20, 26, 45]
