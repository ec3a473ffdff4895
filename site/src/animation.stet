// How a scene looks from moment to moment: what lags, what slides and what lingers. The art, the
// captions and the score read this, and it can't change the game.
import ./easing { ease }
import ./game { Game }
import ./rules/breath { mean_life, ticks_per_second }
import ./rules/byways { Detour, Keepsake }
import ./rules/chambers { Chamber }
import ./rules/dive { Dive, ascent_ticks }
import ./rules/wonders { Wonder }
import ./scene { Scene, duck_ticks, inhale_ticks }

// How long she dwells on something that she has noticed, and how long it then takes to drift off.
const dwell_ticks = 5 * ticks_per_second
const drift_ticks = 2 * ticks_per_second

// How long a keepsake's story is shown.
pub const story_ticks = 8 * ticks_per_second

// How long the player is told that birds were left behind.
const straggler_ticks = 3 * ticks_per_second

// Nana goes on ahead for this last part of the way.
const last_stretch = 12 * mean_life

const chamber_count = Chamber.all.size
const wonder_count = Wonder.all.size

pub type Animation {
  // How many of each she had found by the last tick.
  wonders_found: Int = 0,
  keepsakes_found: Int = 0,
  // The tick on which she last noticed something.
  pub readonly latest_notice: Int = 0,
  // The tick on which a keepsake last came free.
  pub readonly latest_freeing: Int = 0,
  // The tick on which the hand last left a bird behind.
  latest_straggler: Int? = none,
  // How far through her kicks she is, as an angle.
  pub readonly stroke: F64 = 0.0,
  // This is 0 while Nana swims alongside, and 1 once she has gone ahead.
  pub readonly nanas_lead: F64 = 0.0,
  // The byway that she's in or has just left, how far it has closed around her, and how far she has
  // turned round in it. Those go from 0 to 1.
  pub readonly latest_detour: Detour? = none,
  pub readonly seclusion: F64 = 0.0,
  pub readonly turn: F64 = 0.0,
  vigours: [F64; chamber_count] = [0.0; chamber_count],
  // How many ticks it is since each wonder was in range and still to be noticed.
  ticks_since_beckoning: [F64; wonder_count] = [0.0; wonder_count],
}

pub fn Animation.new() -> Animation { Animation {} }

// Catches up with the game, once in each tick.
pub fn Animation.follow(edit self, game: Game, tick: Int, is_herding: Bool) {
  @note_events(game, tick)
  @follow_work(game.dive)
  @follow_wonders(game)
  @follow_byway(game.dive, is_herding)
  @nanas_lead = slid(@nanas_lead, is_nana_ahead(game.dive))
}

fn Animation.note_events(edit self, game: Game, tick: Int) {
  if game.attention.noticed.size > @wonders_found { @latest_notice = tick }
  if game.dive.keepsakes.size > @keepsakes_found { @latest_freeing = tick }
  if game.flock.has_stragglers { @latest_straggler = tick }
  @wonders_found = game.attention.noticed.size
  @keepsakes_found = game.dive.keepsakes.size
}

fn Animation.follow_work(edit self, dive: Dive) {
  for chamber in Chamber.all {
    wanted = F64(dive.working.useful(chamber)) / F64(chamber.enough)
    @vigours[Int(chamber)] += (wanted - @vigour(chamber)) * 0.03
  }

  @stroke += 0.012 + @vigour(:legs) * 0.04 + F64(dive.working.legs) * 0.001
}

fn Animation.follow_wonders(edit self, game: Game) {
  for wonder in Wonder.all {
    is_beckoning = wonder.is_in_range(game.dive) and not game.attention.noticed.has(wonder)
    edit ticks = @ticks_since_beckoning[Int(wonder)]
    ticks = if is_beckoning { 0.0 } else { ticks + 1.0 }
  }
}

fn Animation.follow_byway(edit self, dive: Dive, is_herding: Bool) {
  if dive.detour is some(detour) { @latest_detour = detour }
  @seclusion = slid(@seclusion, dive.detour is not none and is_herding)
  @turn = if @seclusion == 0.0 { 0.0 } else { slid(@turn, @latest_detour?.has_turned == true) }
}

// She goes ahead to show a byway, and to wait at her place.
fn is_nana_ahead(dive: Dive) -> Bool {
  dive.byway_near() is not none
    or dive.detour is not none
    or dive.place.swim_work() - dive.swum <= last_stretch
}

// Moves a value toward 1 or toward 0, at a pace that gets from one to the other in two thirds of a
// second.
fn slid(value: F64, is_rising: Bool) -> F64 {
  if is_rising { min(value + 0.025, 1.0) } else { max(value - 0.025, 0.0) }
}

// How fully a chamber is working, from 0 to 1. It lags a little, so that nothing flickers.
pub fn Animation.vigour(self, chamber: Chamber) -> F64 { @vigours[Int(chamber)] }

pub fn just_noticed(scene: Scene) -> Wonder? {
  if scene.ticks - scene.animation.latest_notice < dwell_ticks {
    scene.game.attention.noticed.last()
  } else {
    none
  }
}

pub fn just_freed(scene: Scene) -> Keepsake? {
  if scene.ticks - scene.animation.latest_freeing < story_ticks {
    scene.game.dive.keepsakes.last()
  } else {
    none
  }
}

// How far a wonder has come to meet her, from 0 to 1. It comes as she takes it in, and stays while
// she dwells on it.
pub fn nearness(scene: Scene, wonder: Wonder) -> F64 {
  stay = if scene.game.attention.noticed.has(wonder) { dwell_ticks } else { 0 }
  waited = scene.animation.ticks_since_beckoning[Int(wonder)]
  gone = ease(waited, F64(stay), F64(stay + drift_ticks))
  ease(scene.game.attention.progress(wonder), 0.0, 1.0) * (1.0 - gone)
}

pub fn has_just_left_birds_behind(scene: Scene) -> Bool {
  scene.animation.latest_straggler is some(tick) and scene.ticks - tick < straggler_ticks
}

// This is 0 while her head is above the water, and 1 once she's swimming below it.
pub fn submersion(scene: Scene) -> F64 {
  match scene.act {
    :afloat => 0.0
    :inhaling(ticks) => ease(F64(ticks - inhale_ticks), 0.0, F64(duck_ticks))
    :diving => 1.0 - ease(F64(scene.game.dive.ticks_risen), 60.0, F64(ascent_ticks))
  }
}

// How far her layers have opened to show the hollows inside, from 0 to 1.
pub fn openness(scene: Scene) -> F64 {
  match scene.act {
    :afloat => 0.0
    :inhaling(ticks) => ease(F64(ticks), 0.0, 40.0)
    :diving => ease(F64(ascent_ticks - scene.game.dive.ticks_risen), 0.0, 30.0)
  }
}
