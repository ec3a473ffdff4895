// The rules around a game: breathing in, the player's gestures, each tick, coming afloat and diving
// again. How all that looks is in animation.stet.
import ./animation { Animation }
import ./game { Game, Order, has_kept_a_calm_handful, has_the_same_finds, only_workers_faded }
import ./rules/breath { flock_size, ticks_per_second }
import ./rules/chambers { Chamber }
import ./rules/dive {
  Ending, ascent_ticks, has_followed_or_left, has_kept_to_her_byway, has_risen_a_tick,
}
import ./rules/heart { has_felt_the_hand }
import ./rules/places { Place }
import ./rules/wonders { Wonder, has_paid_a_tick }
import ./vector { Vector }

// The birds tumble in first, and then she ducks under.
pub const inhale_ticks = 3 * ticks_per_second
pub const duck_ticks = 2 * ticks_per_second

pub type Act = afloat | inhaling(ticks: Int) | diving

// All that a player can do to a dive between two ticks. A pointer may be on a chamber's tag.
pub type Gesture =
  | point(spot: Vector, tag: Chamber?)
  | press(spot: Vector, tag: Chamber?)
  // The hand opens in three ways, and each has one name from the page down to the game. Letting go
  // puts its birds to work, and sending them home doesn't. Taking back also forgets the waiting
  // keys.
  | let_go
  | send_home
  | take_back
  | key(Order)
  | change_handful
  | follow_or_leave
  | turn_back
  | dive_again

pub type Scene {
  pub readonly game: Game,
  pub readonly act: Act = :afloat,
  // Whether the player has asked for another breath at this place, which she has yet to take.
  pub readonly will_dive_again: Bool = false,
  pub readonly ticks: Int = 0,
  // How it all looks. It follows the game, and no rule reads it.
  pub readonly animation: Animation,
}
  // Only a tick or a new breath changes the birds' lives, her keepsakes or the act, or touches a
  // rescue.
  claim every method except [step, breathe_in, set_off_if_asked] {
    @act == old @act
      and identical(@game.dive.breath, old @game.dive.breath)
      and @game.dive.keepsakes == old @game.dive.keepsakes
      and (old @game.dive.ending is none or identical(@game.dive, old @game.dive))
  }
  // A request to dive again waits only on a dive that has ended, so none outlives the next breath.
  claim if @will_dive_again { @game.dive.ending is not none }
  claim if @act is :inhaling(_) { not @will_dive_again and not @game.dive.has_surfaced() }
  // Only a gesture makes such a request, and only a new breath uses it up.
  claim every method except [answer, breathe_in, set_off_if_asked] {
    @will_dive_again == old @will_dive_again
  }

pub fn Scene.new() -> Scene {
  claim result.act == :afloat and not result.will_dive_again

  Scene { game: Game(:garden), animation: Animation() }
}

pub fn Scene.seconds(self) -> F64 { F64(@ticks) / F64(ticks_per_second) }

pub fn Scene.is_herding(self) -> Bool { @act == :diving and @game.dive.ending is none }

pub fn Scene.can_dive_again(self) -> Bool {
  not @will_dive_again and (@act == :diving or @game.dive.has_surfaced())
}

pub fn Scene.breathe_in(edit self, place: Place) {
  // She can only take a new breath at the surface.
  claim if old @act != :afloat { identical(self, old self) } else { @game.dive.breath.birds == 300 }
  claim if old @act == :afloat {
    dive = @game.dive
    @act == :inhaling(0)
      and dive.place == place
      and dive.ending is none
      and dive.depth() == 0
      and dive.spare_birds() >= 75
      and @game.handful.birds == 40
      and every wonder: Wonder { @game.attention.paid_to(wonder) == 0 }
  }

  // Nothing of the last dive is left in the game.
  claim if old @act == :afloat { identical(@game, Game(place)) }

  if @act != :afloat { return }
  @game = Game(place)
  @act = :inhaling(0)
  @will_dive_again = false
}

// Takes the breath that the player has asked for, once she's afloat.
pub fn Scene.set_off_if_asked(edit self) {
  // It's the same place, with just what breathing in from the chart gives.
  claim if old @act == :afloat and old @will_dive_again {
    @act == :inhaling(0) and identical(@game, Game(old @game.dive.place)) and not @will_dive_again
  } else {
    identical(self, old self)
  }

  if @will_dive_again { @breathe_in(@game.dive.place) }
}

pub fn Scene.answer(edit self, gesture: Gesture) {
  // Only opening the hand takes a bird from it, and no gesture takes one from its work.
  claim if gesture is not (:let_go | :send_home | :take_back) {
    identical(@game.flock, old @game.flock)
  }

  claim every i, bird in old @game.flock.birds {
    if not bird.is_resting() { identical(@game.flock.birds[i], bird) }
  }

  // Only the player's choice takes her into a byway, or turns her round early.
  claim if gesture == :follow_or_leave {
    has_followed_or_left(old @game.dive, @game.dive)
  } else {
    @game.dive.detour == old @game.dive.detour
  }

  // Only the player's choice asks to dive again, and no gesture takes that back. Asking does
  // nothing while she's already on her way to a new dive.
  spec has_a_dive = old @act == :diving or (old @act == :afloat and old @game.dive.has_surfaced())
  claim @will_dive_again == (old @will_dive_again or (gesture == :dive_again and has_a_dive))
  claim if gesture == :dive_again and (old @will_dive_again or not has_a_dive) {
    identical(self, old self)
  }

  // Only taking back forgets a key.
  claim if gesture is not (:key(_) | :take_back) { @game.orders == old @game.orders }

  // No gesture costs her a find.
  claim has_the_same_finds(old @game, @game)

  match gesture {
    :point(spot, tag) => @game.point_at(spot, tag)
    :press(spot, tag) => {
      @game.land_at(spot, tag)
      @game.close_hand()
    }
    :let_go => @game.let_go()
    :send_home => @game.send_home()
    :key(order) => @game.give_order(order)
    :change_handful => @game.change_handful()
    :follow_or_leave => @game.follow_or_leave()
    :take_back => @game.take_back()
    :turn_back => @game.turn_back()
    :dive_again => if @can_dive_again() {
      // No new bird appears until she surfaces, so she has to go up first.
      @game.turn_back()
      @will_dive_again = true
    }
  }
}

// This would overflow after five billion years.
fn Scene.count_tick(edit self) { @ticks += 1 }

pub fn Scene.step(edit self) {
  // A tick that hung or panicked would leave her below.
  claim terminates
  claim never panics except [Scene.count_tick]

  // No tick adds a bird or gives one back any life, and only working birds lose any.
  claim @game.dive.breath.birds <= old @game.dive.breath.birds
  claim every i in 0..flock_size { @game.dive.breath.lives[i] <= old @game.dive.breath.lives[i] }
  claim if old @act == :diving { only_workers_faded(old @game, @game) }

  // No more birds work in a chamber than it has room for.
  claim if old @act == :diving {
    every chamber: Chamber {
      @game.dive.working.at(chamber) <= chamber.room(old @game.dive.depth())
    }
  }

  // Her heart follows the hand.
  claim if old @act == :diving and @game.dive.ending is none {
    has_felt_the_hand(old @game.heart, @game.heart, @game.hand.roughness() > 0)
  }

  // A calm hand loses no bird.
  claim has_kept_a_calm_handful(old @game, @game)

  // What she notices follows from this tick's work.
  claim if old @act == :diving {
    has_paid_a_tick(old @game.attention, @game.attention, @game.dive)
  }

  // So does her way through a byway. A keepsake that comes free is a find, which the page then
  // saves.
  claim if old @act == :diving { has_kept_to_her_byway(old @game.dive, @game.dive) }
  claim if @game.dive.keepsakes != old @game.dive.keepsakes { @game.finds() > old @game.finds() }

  // Nothing else is found or lost unless it counts as a find too, and nothing is on the way up. So
  // the page has saved it all before a new breath.
  claim has_the_same_finds(old @game, @game) or @game.finds() > old @game.finds()
  claim if old @game.dive.ending is not none { has_the_same_finds(old @game, @game) }

  // The game waits until she's under, and she never sets off unasked.
  claim if old @act != :diving { identical(@game, old @game) }
  claim if old @act == :afloat { @act == :afloat }
  claim if old @act is :inhaling(ticks) {
    @act == if ticks < inhale_ticks + duck_ticks { Act.inhaling(ticks + 1) } else { Act.diving }
  }

  // Nor does she turn back unasked.
  claim if @game.dive.ending == Ending.turned_back { old @game.dive.ending == Ending.turned_back }

  // Every tick moves a rescue on, and she comes afloat just when it ends.
  claim if @act == :afloat and old @act != :afloat { @game.dive.depth() == 0 }
  claim if old @act == :diving and old @game.dive.ending is not none {
    has_risen_a_tick(old @game.dive, @game.dive)
  }

  claim if old @act == :diving {
    @act == if @game.dive.ticks_risen == ascent_ticks { Act.afloat } else { Act.diving }
  }

  @count_tick()
  match @act {
    :afloat => {}
    :inhaling(ticks) => @act = if ticks < inhale_ticks + duck_ticks {
      :inhaling(ticks + 1)
    } else {
      :diving
    }
    :diving => {
      @game.step()
      if not @is_herding() { @game.take_back() }
      if @game.dive.has_surfaced() { @act = :afloat }
    }
  }

  @animation.follow(@game, @ticks, @is_herding())
}

// The whole rescue, by the step that the page takes. Whatever her heart is doing, and whatever the
// hand does before each tick, a diver whose flock is low is afloat within six seconds.
pub fn come_afloat(edit scene: Scene, gestures_by_tick: [List<Gesture>]) {
  require scene.act == :diving and scene.game.dive.breath.birds <= 30
  require gestures_by_tick.size == 6 * 60
  claim scene.act == :afloat and scene.game.dive.depth() == 0
  claim identical(scene.game.dive.breath, old scene.game.dive.breath)

  for tick, gestures in gestures_by_tick {
    invariant scene.game.dive.ticks_risen >= tick
    invariant if scene.act == :afloat {
      scene.game.dive.has_surfaced()
    } else {
      scene.act == :diving and tick < ascent_ticks
    }

    for gesture in gestures { scene.answer(gesture) }
    scene.step()
  }
}

// The whole way from one request to the next breath, by the calls that the page makes. Whatever the
// player does before each tick, she's afloat within six seconds with all that she had found, and
// then starts the same place afresh, with no request left over. It returns the game as she
// surfaced.
pub fn go_round_again(edit scene: Scene, gestures_by_tick: [List<Gesture>]) -> Game {
  require scene.act == :diving
  require gestures_by_tick.size == 6 * 60
  claim result.dive.depth() == 0 and has_the_same_finds(old scene.game, result)
  claim identical(result.dive.breath, old scene.game.dive.breath)
  claim scene.act == :inhaling(0) and not scene.will_dive_again
  claim identical(scene.game, Game(old scene.game.dive.place))

  scene.answer(:dive_again)
  for tick, gestures in gestures_by_tick {
    invariant scene.game.dive.ticks_risen >= tick
    invariant scene.act == :diving and tick < ascent_ticks and scene.will_dive_again
    invariant scene.game.dive.place == old scene.game.dive.place

    for gesture in gestures { scene.answer(gesture) }

    scene.step()
    if scene.act == :afloat { break }
    scene.set_off_if_asked()
  }

  surfaced = scene.game
  scene.set_off_if_asked()
  surfaced
}
