// All that's on the stage: the game, the breath that leads into it, and how awake each sense looks.
import ./game { Game, Order, has_kept_a_calm_handful, has_the_same_finds, only_workers_faded }
import ./rules/breath { flock_size, mean_life, ticks_per_second }
import ./rules/byways { Detour, Keepsake }
import ./rules/chambers { Chamber }
import ./rules/dive {
  Ending, ascent_ticks, has_followed_or_left, has_kept_to_her_byway, has_risen_a_tick,
}
import ./rules/heart { has_felt_the_hand }
import ./rules/places { Place }
import ./rules/wonders { Wonder, has_paid_a_tick }
import ./vector { Vector }

// The birds tumble in first, and then she ducks under.
pub const inhale_ticks = 3 * ticks_per_second
const duck_ticks = 2 * ticks_per_second

// How long she dwells on something that she has noticed, and how long it then takes to drift off.
const dwell_ticks = 5 * ticks_per_second
const drift_ticks = 2 * ticks_per_second

// How long a keepsake's story is shown.
pub const story_ticks = 8 * ticks_per_second

// How long the player is told that birds were left behind.
const straggler_ticks = 3 * ticks_per_second

// Nana goes on ahead for this last part of the way.
const last_stretch = 12 * mean_life

const chamber_count = Chamber.all.size
const wonder_count = Wonder.all.size

pub type Act = afloat | inhaling(ticks: Int) | diving

// All that a player can do to a dive between two ticks. A pointer may be on a chamber's tag.
pub type Gesture =
  | point(spot: Vector, tag: Chamber?)
  | press(spot: Vector, tag: Chamber?)
  // The hand opens in three ways, and each has one name from the page down to the game. Letting go
  // puts its birds to work, and sending them home doesn't. Taking back also forgets the waiting
  // keys.
  | let_go
  | send_home
  | take_back
  | key(Order)
  | change_handful
  | follow_or_leave
  | turn_back
  | dive_again

pub type Scene {
  pub readonly game: Game,
  pub readonly act: Act = :afloat,
  // Whether the player has asked for another breath at this place, which she has yet to take.
  pub readonly will_dive_again: Bool = false,
  pub readonly ticks: Int = 0,
  // The tick on which she last noticed something.
  pub readonly latest_notice: Int = 0,
  // The tick on which a keepsake last came free.
  pub readonly latest_freeing: Int = 0,
  // The tick on which the hand last left a bird behind.
  latest_straggler: Int? = none,
  // How far through her kicks she is, as an angle.
  pub readonly stroke: F64 = 0.0,
  // This is 0 while Nana swims alongside, and 1 once she has gone ahead.
  pub readonly nanas_lead: F64 = 0.0,
  // The byway that she's in or has just left, how far it has closed around her, and how far she has
  // turned round in it. Those go from 0 to 1.
  pub readonly latest_detour: Detour? = none,
  pub readonly seclusion: F64 = 0.0,
  pub readonly turn: F64 = 0.0,
  vigours: [F64; chamber_count] = [0.0; chamber_count],
  // How many ticks it is since each wonder was in range and still to be noticed.
  ticks_since_beckoning: [F64; wonder_count] = [0.0; wonder_count],
}
  // Only a tick or a new breath changes the birds' lives, her keepsakes or the act, or touches a
  // rescue.
  claim every method except [step, breathe_in, set_off_if_asked] {
    @act == old @act
      and identical(@game.dive.breath, old @game.dive.breath)
      and @game.dive.keepsakes == old @game.dive.keepsakes
      and (old @game.dive.ending is none or identical(@game.dive, old @game.dive))
  }
  // A request to dive again waits only on a dive that has ended, so none outlives the next breath.
  claim if @will_dive_again { @game.dive.ending is not none }
  claim if @act is :inhaling(_) { not @will_dive_again and not @game.dive.has_surfaced() }
  // Only a gesture makes such a request, and only a new breath uses it up.
  claim every method except [answer, breathe_in, set_off_if_asked] {
    @will_dive_again == old @will_dive_again
  }

pub fn Scene.new() -> Scene {
  claim result.act == :afloat and not result.will_dive_again

  Scene { game: Game(:garden) }
}

// Rises smoothly from 0 to 1 as `value` goes from `from` to `to`.
pub fn ease(value: F64, from: F64, to: F64) -> F64 {
  part = ((value - from) / (to - from)).clamp(0.0, 1.0)
  part * part * (3.0 - 2.0 * part)
}

// Moves a value toward 1 or toward 0, at a pace that gets from one to the other in two thirds of a
// second.
fn slid(value: F64, is_rising: Bool) -> F64 {
  if is_rising { min(value + 0.025, 1.0) } else { max(value - 0.025, 0.0) }
}

pub fn Scene.seconds(self) -> F64 { F64(@ticks) / F64(ticks_per_second) }

// How fully a chamber is working, from 0 to 1. It lags a little, so that nothing flickers.
pub fn Scene.vigour(self, chamber: Chamber) -> F64 { @vigours[Int(chamber)] }

pub fn Scene.just_noticed(self) -> Wonder? {
  if @ticks - @latest_notice < dwell_ticks { @game.attention.noticed.last() } else { none }
}

pub fn Scene.just_freed(self) -> Keepsake? {
  if @ticks - @latest_freeing < story_ticks { @game.dive.keepsakes.last() } else { none }
}

// How far a wonder has come to meet her, from 0 to 1. It comes as she takes it in, and stays while
// she dwells on it.
pub fn Scene.nearness(self, wonder: Wonder) -> F64 {
  stay = if @game.attention.noticed.has(wonder) { dwell_ticks } else { 0 }
  gone = ease(@ticks_since_beckoning[Int(wonder)], F64(stay), F64(stay + drift_ticks))
  ease(@game.attention.progress(wonder), 0.0, 1.0) * (1.0 - gone)
}

pub fn Scene.has_just_left_birds_behind(self) -> Bool {
  @latest_straggler is some(tick) and @ticks - tick < straggler_ticks
}

// She goes ahead to show a byway, and to wait at her place.
fn Scene.is_nana_ahead(self) -> Bool {
  dive = @game.dive
  dive.byway_near() is not none
    or dive.detour is not none
    or dive.place.swim_work() - dive.swum <= last_stretch
}

pub fn Scene.is_herding(self) -> Bool { @act == :diving and @game.dive.ending is none }

pub fn Scene.can_dive_again(self) -> Bool {
  not @will_dive_again and (@act == :diving or @game.dive.has_surfaced())
}

// This is 0 while her head is above the water, and 1 once she's swimming below it.
pub fn Scene.submersion(self) -> F64 {
  match @act {
    :afloat => 0.0
    :inhaling(ticks) => ease(F64(ticks - inhale_ticks), 0.0, F64(duck_ticks))
    :diving => 1.0 - ease(F64(@game.dive.ticks_risen), 60.0, F64(ascent_ticks))
  }
}

// How far her layers have opened to show the hollows inside, from 0 to 1.
pub fn Scene.openness(self) -> F64 {
  match @act {
    :afloat => 0.0
    :inhaling(ticks) => ease(F64(ticks), 0.0, 40.0)
    :diving => ease(F64(ascent_ticks - @game.dive.ticks_risen), 0.0, 30.0)
  }
}

pub fn Scene.breathe_in(edit self, place: Place) {
  // She can only take a new breath at the surface.
  claim if old @act != :afloat { identical(self, old self) } else { @game.dive.breath.birds == 300 }
  claim if old @act == :afloat {
    dive = @game.dive
    @act == :inhaling(0)
      and dive.place == place
      and dive.ending is none
      and dive.depth() == 0
      and dive.spare_birds() >= 75
      and @game.handful.birds == 40
      and every wonder: Wonder { @game.attention.paid_to(wonder) == 0 }
  }

  // Nothing of the last dive is left in the game.
  claim if old @act == :afloat { identical(@game, Game(place)) }

  if @act != :afloat { return }
  @game = Game(place)
  @act = :inhaling(0)
  @will_dive_again = false
}

// Takes the breath that the player has asked for, once she's afloat.
pub fn Scene.set_off_if_asked(edit self) {
  // It's the same place, with just what breathing in from the chart gives.
  claim if old @act == :afloat and old @will_dive_again {
    @act == :inhaling(0) and identical(@game, Game(old @game.dive.place)) and not @will_dive_again
  } else {
    identical(self, old self)
  }

  if @will_dive_again { @breathe_in(@game.dive.place) }
}

pub fn Scene.answer(edit self, gesture: Gesture) {
  // Only opening the hand takes a bird from it, and no gesture takes one from its work.
  claim if gesture is not (:let_go | :send_home | :take_back) {
    identical(@game.flock, old @game.flock)
  }

  claim every i, bird in old @game.flock.birds {
    if not bird.is_resting() { identical(@game.flock.birds[i], bird) }
  }

  // Only the player's choice takes her into a byway, or turns her round early.
  claim if gesture == :follow_or_leave {
    has_followed_or_left(old @game.dive, @game.dive)
  } else {
    @game.dive.detour == old @game.dive.detour
  }

  // Only the player's choice asks to dive again, and no gesture takes that back. Asking does
  // nothing while she's already on her way to a new dive.
  spec has_a_dive = old @act == :diving or (old @act == :afloat and old @game.dive.has_surfaced())
  claim @will_dive_again == (old @will_dive_again or (gesture == :dive_again and has_a_dive))
  claim if gesture == :dive_again and (old @will_dive_again or not has_a_dive) {
    identical(self, old self)
  }

  // Only taking back forgets a key.
  claim if gesture is not (:key(_) | :take_back) { @game.orders == old @game.orders }

  // No gesture costs her a find.
  claim has_the_same_finds(old @game, @game)

  match gesture {
    :point(spot, tag) => @game.point_at(spot, tag)
    :press(spot, tag) => {
      @game.land_at(spot, tag)
      @game.close_hand()
    }
    :let_go => @game.let_go()
    :send_home => @game.send_home()
    :key(order) => @game.give_order(order)
    :change_handful => @game.change_handful()
    :follow_or_leave => @game.follow_or_leave()
    :take_back => @game.take_back()
    :turn_back => @game.turn_back()
    :dive_again => if @can_dive_again() {
      // No new bird appears until she surfaces, so she has to go up first.
      @game.turn_back()
      @will_dive_again = true
    }
  }
}

// This would overflow after five billion years.
fn Scene.count_tick(edit self) { @ticks += 1 }

pub fn Scene.step(edit self) {
  // A tick that hung or panicked would leave her below.
  claim terminates
  claim never panics except [Scene.count_tick]

  // No tick adds a bird or gives one back any life, and only working birds lose any.
  claim @game.dive.breath.birds <= old @game.dive.breath.birds
  claim every i in 0..flock_size { @game.dive.breath.lives[i] <= old @game.dive.breath.lives[i] }
  claim if old @act == :diving { only_workers_faded(old @game, @game) }

  // No more birds work in a chamber than it has room for.
  claim if old @act == :diving {
    every chamber: Chamber {
      @game.dive.working.at(chamber) <= chamber.room(old @game.dive.depth())
    }
  }

  // Her heart follows the hand.
  claim if old @act == :diving and @game.dive.ending is none {
    has_felt_the_hand(old @game.heart, @game.heart, @game.hand.roughness() > 0)
  }

  // A calm hand loses no bird.
  claim has_kept_a_calm_handful(old @game, @game)

  // What she notices follows from this tick's work.
  claim if old @act == :diving {
    has_paid_a_tick(old @game.attention, @game.attention, @game.dive)
  }

  // So does her way through a byway. A keepsake that comes free is a find, which the page then
  // saves.
  claim if old @act == :diving { has_kept_to_her_byway(old @game.dive, @game.dive) }
  claim if @game.dive.keepsakes != old @game.dive.keepsakes { @game.finds() > old @game.finds() }

  // Nothing else is found or lost unless it counts as a find too, and nothing is on the way up. So
  // the page has saved it all before a new breath.
  claim has_the_same_finds(old @game, @game) or @game.finds() > old @game.finds()
  claim if old @game.dive.ending is not none { has_the_same_finds(old @game, @game) }

  // The game waits until she's under, and she never sets off unasked.
  claim if old @act != :diving { identical(@game, old @game) }
  claim if old @act == :afloat { @act == :afloat }
  claim if old @act is :inhaling(ticks) {
    @act == if ticks < inhale_ticks + duck_ticks { Act.inhaling(ticks + 1) } else { Act.diving }
  }

  // Nor does she turn back unasked.
  claim if @game.dive.ending == Ending.turned_back { old @game.dive.ending == Ending.turned_back }

  // Every tick moves a rescue on, and she comes afloat just when it ends.
  claim if @act == :afloat and old @act != :afloat { @game.dive.depth() == 0 }
  claim if old @act == :diving and old @game.dive.ending is not none {
    has_risen_a_tick(old @game.dive, @game.dive)
  }

  claim if old @act == :diving {
    @act == if @game.dive.ticks_risen == ascent_ticks { Act.afloat } else { Act.diving }
  }

  @count_tick()
  match @act {
    :afloat => {}
    :inhaling(ticks) => @act = if ticks < inhale_ticks + duck_ticks {
      :inhaling(ticks + 1)
    } else {
      :diving
    }
    :diving => {
      noticed = @game.attention.noticed.size
      freed = @game.dive.keepsakes.size
      @game.step()
      if @game.dive.keepsakes.size > freed { @latest_freeing = @ticks }
      if @game.attention.noticed.size > noticed { @latest_notice = @ticks }
      if @game.flock.has_stragglers { @latest_straggler = @ticks }
      if not @is_herding() { @game.take_back() }
      if @game.dive.has_surfaced() { @act = :afloat }
    }
  }

  for chamber in Chamber.all {
    wanted = F64(@game.dive.working.useful(chamber)) / F64(chamber.enough)
    @vigours[Int(chamber)] += (wanted - @vigour(chamber)) * 0.03
  }

  for wonder in Wonder.all {
    is_beckoning = wonder.is_in_range(@game.dive) and not @game.attention.noticed.has(wonder)
    edit ticks = @ticks_since_beckoning[Int(wonder)]
    ticks = if is_beckoning { 0.0 } else { ticks + 1.0 }
  }

  if @game.dive.detour is some(detour) { @latest_detour = detour }
  @seclusion = slid(@seclusion, @game.dive.detour is not none and @is_herding())
  @turn = if @seclusion == 0.0 { 0.0 } else { slid(@turn, @latest_detour?.has_turned == true) }
  @nanas_lead = slid(@nanas_lead, @is_nana_ahead())
  @stroke += 0.012 + @vigour(:legs) * 0.04 + F64(@game.dive.working.legs) * 0.001
}

// The whole rescue, by the step that the page takes. Whatever her heart is doing, and whatever the
// hand does before each tick, a diver whose flock is low is afloat within six seconds.
pub fn come_afloat(edit scene: Scene, gestures_by_tick: [List<Gesture>]) {
  require scene.act == :diving and scene.game.dive.breath.birds <= 30
  require gestures_by_tick.size == 6 * 60
  claim scene.act == :afloat and scene.game.dive.depth() == 0
  claim identical(scene.game.dive.breath, old scene.game.dive.breath)

  for tick, gestures in gestures_by_tick {
    invariant scene.game.dive.ticks_risen >= tick
    invariant if scene.act == :afloat {
      scene.game.dive.has_surfaced()
    } else {
      scene.act == :diving and tick < ascent_ticks
    }

    for gesture in gestures { scene.answer(gesture) }
    scene.step()
  }
}

// The whole way from one request to the next breath, by the calls that the page makes. Whatever the
// player does before each tick, she's afloat within six seconds with all that she had found, and
// then starts the same place afresh, with no request left over. It returns the game as she
// surfaced.
pub fn go_round_again(edit scene: Scene, gestures_by_tick: [List<Gesture>]) -> Game {
  require scene.act == :diving
  require gestures_by_tick.size == 6 * 60
  claim result.dive.depth() == 0 and has_the_same_finds(old scene.game, result)
  claim identical(result.dive.breath, old scene.game.dive.breath)
  claim scene.act == :inhaling(0) and not scene.will_dive_again
  claim identical(scene.game, Game(old scene.game.dive.place))

  scene.answer(:dive_again)
  for tick, gestures in gestures_by_tick {
    invariant scene.game.dive.ticks_risen >= tick
    invariant scene.act == :diving and tick < ascent_ticks and scene.will_dive_again
    invariant scene.game.dive.place == old scene.game.dive.place

    for gesture in gestures { scene.answer(gesture) }

    scene.step()
    if scene.act == :afloat { break }
    scene.set_off_if_asked()
  }

  surfaced = scene.game
  scene.set_off_if_asked()
  surfaced
}

test "she can't take a second breath until she has surfaced" {
  var scene = Scene()
  scene.breathe_in(:chapel)
  for _ in 0..400 {
    scene.step()
    scene.breathe_in(:wreck)
  }

  expect scene.is_herding() and scene.submersion() == 1.0 and scene.game.dive.place == :chapel
  scene.game.turn_back()
  for _ in 0..ascent_ticks { scene.step() }
  scene.breathe_in(:wreck)
  expect scene.game.dive.place == :wreck
}

test "a rescue opens the hand" {
  var scene = Scene()
  scene.breathe_in(:garden)
  while not scene.is_herding() { scene.step() }
  scene.game.give_order(:reach_for(:chest))
  scene.game.give_order(:cup_or_let_go)
  for _ in 0..90 { scene.step() }
  expect scene.game.flock.held() == 40
  scene.game.turn_back()
  scene.step()
  expect scene.game.flock.held() == 0 and not scene.game.hand.is_cupped
}
