// One breath as it's played: the dive's rules, joined to the flock, the hand and her heart.
import ./herding/bird { Bird }
import ./herding/flock { Flock, are_still_held }
import ./herding/hand { Hand, Handful }
import ./herding/lodging { are_still_at_work, has_kept_all_that_fit, workers }
import ./rules/breath { faded_in, flock_size }
import ./rules/chambers { Chamber }
import ./rules/dive { Dive, Ending, has_faded_fairly, has_kept_to_her_byway, has_risen_a_tick }
import ./rules/heart { Heart, has_felt_the_hand }
import ./rules/places { Place }
import ./rules/wonders { Attention, has_paid_a_tick }
import ./vector { Vector }

// What a key tells the hand to do.
pub type Order = reach_for(Chamber) | cup_or_let_go | change_handful

pub type Game {
  pub readonly dive: Dive,
  pub readonly flock: Flock,
  pub readonly heart: Heart,
  pub readonly attention: Attention,
  pub readonly hand: Hand,
  // The size that's chosen for the next time that the hand closes.
  pub readonly handful: Handful = :large,
  pub readonly orders: List<Order> = [],
}
  // The hand never holds more than the handful that was chosen when it closed.
  claim @flock.held() <= if @hand.is_cupped { @hand.handful.birds } else { 0 }
  claim every pub method {
    @hand.handful
      == if @hand.is_cupped and not old @hand.is_cupped { old @handful } else { old @hand.handful }
  }
  // Only a tick can make a hand count as rough.
  claim every method except [step] {
    if @hand.has_been_rough { old @hand.has_been_rough }
  }
  // Between ticks, only turning back or a choice about a byway changes the dive, and nothing
  // changes her attention.
  claim every method except [step, turn_back, follow_or_leave] { identical(@dive, old @dive) }
  claim every method except [step] { identical(@attention, old @attention) }
  // Only taking back forgets a key.
  claim every pub method except [step, give_order, take_back] { @orders == old @orders }

pub fn Game.new(place: Place) -> Game {
  Game { dive: Dive(place), flock: Flock(), heart: Heart(), attention: Attention(), hand: Hand {} }
}

// Whether a tick has left every resting bird as it was, and turned a tick of each other bird's life
// into work in the chamber where it is.
pub spec fn only_workers_faded(was: Game, now: Game) -> Bool {
  every i, bird in now.flock.birds {
    has_faded_fairly(was.dive, now.dive, i, not bird.is_resting())
  }
    and every chamber: Chamber {
      now.dive.working.at(chamber) == faded_in(
        chamber,
        now.flock.birds.map(bird => bird.post()),
        was.dive.breath.lives,
        now.dive.breath.lives,
      )
    }
}

// Whether a hand that's still cupped has kept all its birds, unless it has been rough or her heart
// is racing.
pub spec fn has_kept_a_calm_handful(was: Game, now: Game) -> Bool {
  is_calm = now.hand.is_cupped and not now.hand.has_been_rough and not now.heart.is_racing()
  if is_calm { are_still_held(was.flock.birds, now.flock.birds) }
}

// Whether a chamber has kept every bird that was at work there. It needn't if her heart is racing,
// if the hand is gathering there, or if it has folded too small for them.
pub spec fn has_kept_its_workers(chamber: Chamber, was: Game, now: Game) -> Bool {
  chamber == :chest
    or now.heart.is_racing()
    or now.hand.is_gathering_in(chamber)
    or workers(was.flock.birds, was.dive.breath, chamber) > chamber.room(was.dive.depth())
    or are_still_at_work(was.flock.birds, now.flock.birds, chamber)
}

pub fn Game.step(edit self) {
  // Nothing that the hand or her heart does can add a bird, or give one back any life.
  claim @dive.breath.birds <= old @dive.breath.birds
  claim every i in 0..flock_size { @dive.breath.lives[i] <= old @dive.breath.lives[i] }
  claim only_workers_faded(old self, self)

  // Nor can they hold up her rescue.
  claim if old @dive.ending is not none { has_risen_a_tick(old @dive, @dive) }
  claim if old @dive.ending is not none { has_the_same_finds(old self, self) }

  // Nor turn her back unasked.
  claim if @dive.ending == Ending.turned_back { old @dive.ending == Ending.turned_back }

  // Only a hand that's cupped can quicken her heart.
  claim has_felt_the_hand(old @heart, @heart, @hand.is_cupped and @hand.roughness() > 0)

  // A calm hand loses no bird.
  claim has_kept_a_calm_handful(old self, self)
  claim if @hand.is_cupped and @hand.has_been_rough {
    old @hand.has_been_rough or @hand.roughness() > 0
  }

  // Birds that are sent to a chamber never turn out one that's at work there.
  claim every chamber: Chamber { has_kept_its_workers(chamber, old self, self) }

  // No more birds work in a chamber than it has room for.
  claim every chamber: Chamber { @dive.working.at(chamber) <= chamber.room(old @dive.depth()) }

  // What she notices follows from this tick's work.
  claim has_paid_a_tick(old @attention, @attention, @dive)

  claim has_kept_to_her_byway(old @dive, @dive)

  // Keys are taken in the order that they were typed, and one at a time.
  claim @orders == old @orders or (old @orders.size > 0 and @orders == (old @orders)[1..])

  depth = @dive.depth()
  @hand.move(depth)
  if not @orders.is_empty() and @is_hand_ready() { @take_next_order() }
  prove has_kept_all_that_fit(old @flock.birds, @flock.birds, @dive.breath, depth)
  @heart.step(@hand.roughness())
  if @heart.has_just_beaten() and @heart.is_racing() { @flock.scatter(@dive.breath, depth) }
  @flock.step(@dive.breath, @hand, depth)
  @dive.step(@flock.posts())
  @attention.step(@dive)
}

// How many of the birds that are left are at work in a chamber. Her chest has all that are resting.
pub fn Game.birds_in(self, chamber: Chamber) -> Int {
  claim result == range_list(0, flock_size).count(i => {
    bird = @flock.birds[i]
    @dive.breath.lives[i] > 0 and chamber == if bird.is_resting() { :chest } else { bird.home }
  })

  @flock.posted_to(chamber, @dive.breath)
}

// How many things she has to write in her logbook.
pub fn Game.finds(self) -> Int {
  @attention.noticed.size + @dive.keepsakes.size + if @dive.memory() is none { 0 } else { 1 }
}

pub spec fn has_the_same_finds(was: Game, now: Game) -> Bool {
  now.dive.memory() == was.dive.memory()
    and now.attention.noticed == was.attention.noticed
    and now.dive.keepsakes == was.dive.keepsakes
}

pub fn Game.turn_back(edit self) {
  claim @dive.ending is not none and identical(@dive.breath, old @dive.breath)
  claim if old @dive.ending is not none { identical(@dive, old @dive) }

  @dive.turn_back()
}

pub fn Game.follow_or_leave(edit self) { @dive.follow_or_leave() }

pub fn Game.point_at(edit self, spot: Vector, tag: Chamber?) { @hand.follow(spot, tag: tag) }
pub fn Game.land_at(edit self, spot: Vector, tag: Chamber?) { @hand.jump_to(spot, tag: tag) }

pub fn Game.close_hand(edit self) {
  claim @hand.is_cupped and (old @hand.is_cupped or not @hand.has_been_rough)

  if not @hand.is_cupped { @hand.close(@handful, @dive.depth()) }
}

pub fn Game.change_handful(edit self) { @handful = @handful.next }

// Opens the hand, and puts its birds to work in the chamber under it. If there's none, they go back
// to her chest.
pub fn Game.let_go(edit self) {
  claim has_kept_all_that_fit(old @flock.birds, @flock.birds, @dive.breath, @dive.depth())

  depth = @dive.depth()
  @hand.is_cupped = false
  @flock.release(@hand.chamber(depth) else :chest, @dive.breath, depth)
}

// Keys are quicker than the hand, so each order waits until the one before it has been carried out.
pub fn Game.give_order(edit self, order: Order) {
  claim if order == :change_handful and old @orders.is_empty() {
    @orders.is_empty() and @handful == old @handful.next
  } else {
    @orders == old @orders + [order] and @handful == old @handful
  }

  // A new size waits only for earlier keys, since a hand that follows a pointer may never be still.
  if order == :change_handful and @orders.is_empty() {
    @change_handful()
  } else {
    @orders.push(order)
  }
}

pub fn Game.is_hand_busy(self) -> Bool { @hand.is_cupped or not @orders.is_empty() }

// Whether the hand has got where it was sent, and has all the birds that are going to hop in.
fn Game.is_hand_ready(self) -> Bool {
  @hand.has_arrived() and @flock.next_to_hop(@dive.breath, @hand) is none
}

fn Game.take_next_order(edit self) {
  claim has_kept_all_that_fit(old @flock.birds, @flock.birds, @dive.breath, @dive.depth())

  match @orders.remove(0) {
    :reach_for(chamber) => @hand.glide_to(chamber)
    :cup_or_let_go => if @hand.is_cupped { @let_go() } else { @close_hand() }
    :change_handful => @change_handful()
  }
}

// Opens the hand at no cost, since its birds go back to her chest wherever it is.
pub fn Game.send_home(edit self) {
  claim every i, was in old @flock.birds {
    identical(@flock.birds[i], Bird { ..was, is_held: false })
  }

  @hand.is_cupped = false
  @flock.release(:chest, @dive.breath, @dive.depth())
}

// Forgets the waiting keys, and sends the birds in the hand home.
pub fn Game.take_back(edit self) {
  claim every i, was in old @flock.birds {
    identical(@flock.birds[i], Bird { ..was, is_held: false })
  }

  @orders.clear()
  @send_home()
}
