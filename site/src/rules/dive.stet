// The rules of one dive. They know where each bird is working, and nothing of how it got there.
import ./breath {
  Breath, faded_in, flock_size, full_strength, longest_life, mean_life, reserve, ticks_per_second,
}
import ./byways { Detour, Keepsake, has_gone_on_by, useful_kicks, useful_pairs }
import ./chambers { Chamber, Depth, Work }
import ./places { Place, memory_work }

pub const ascent_ticks = 6 * ticks_per_second

pub type Ending = remembered | ran_low | turned_back

pub type Dive {
  pub readonly place: Place,
  pub readonly breath: Breath,
  // What the birds did in the latest tick, and in the whole dive.
  pub readonly working: Work = Work {},
  pub readonly spent: Work = Work {},
  // The parts of that work which got her somewhere.
  pub readonly swum: Int = 0,
  pub readonly loosened: Int = 0,
  pub readonly recalled: Int = 0,
  // The byway that she's in, and the keepsakes that she has freed, in order.
  pub readonly detour: Detour? = none,
  pub readonly keepsakes: List<Keepsake> = [],
  // Once the dive has an ending, her companion is carrying her up.
  pub readonly ending: Ending? = none,
  pub readonly ticks_risen: Int = 0,
}
  claim @breath.strength() + @spent.total() == full_strength
  claim 0 <= @swum <= min(@place.swim_work(), @spent.legs)
  claim 0 <= @loosened <= min(@place.net_work(), @spent.fingers)
  claim 0 <= @recalled <= min(memory_work, @spent.memory)
  claim 0 <= @ticks_risen <= ascent_ticks
  // She can't pass a net without loosening it, or have a place's memory anywhere else.
  claim if @swum > @place.net_position() { @loosened == @place.net_work() }
  claim if @recalled > 0 { @swum == @place.swim_work() }
  claim (@ending == Ending.remembered) == (@recalled == memory_work)
  // She's never left below with a low flock.
  claim if @ending is none { @breath.birds > 30 and @ticks_risen == 0 }
  claim if @ending == Ending.ran_low { @breath.birds == 30 }
  // She's only in a byway that leads off this part of her route, and has its keepsake once it's
  // free.
  claim if @detour is some(detour) {
    detour.keepsake.is_near(@place, @swum)
      and not detour.is_over()
      and @keepsakes.has(detour.keepsake) == detour.has_freed_keepsake()
  }
  // Nothing gives back the price of a keepsake that she has freed.
  claim most_surplus(self) <= first_surplus(@place)
  claim every keepsake in @keepsakes {
    keepsake.place == @place
      and most_surplus(self) + keepsake.price * mean_life <= first_surplus(@place)
  }
  // So on the last three dives, no breath gets both.
  claim if @place is :wreck | :lanterns | :doorstep {
    @keepsakes.size + Int(@quest() is not none) <= 1
  }

spec fn first_surplus(place: Place) -> Int {
  full_strength - place.swim_work() - place.net_work() - memory_work - reserve * longest_life
}

// Her surplus, if she were given back the whole price of the keepsake that she's after.
spec fn most_surplus(dive: Dive) -> Int {
  dive.surplus() + (dive.quest()?.price else 0) * mean_life
}

pub fn Dive.new(place: Place) -> Dive {
  claim result.breath.birds == 300 and result.ending is none
  claim result.spare_birds() >= 75

  Dive { place, breath: Breath() }
}

pub fn Dive.is_snagged(self) -> Bool {
  @swum == @place.net_position() and @loosened < @place.net_work()
}

pub fn Dive.has_arrived(self) -> Bool { @swum == @place.swim_work() }

// The place whose memory she has had, if she has had all of it.
pub fn Dive.memory(self) -> Place? {
  if @ending == Ending.remembered { @place } else { none }
}

pub fn Dive.has_surfaced(self) -> Bool { @ticks_risen == ascent_ticks }

pub fn Dive.depth(self) -> Depth {
  claim if @has_surfaced() { result == 0 }

  reached = @place.depth * @swum / @place.swim_work()
  reached * (ascent_ticks - @ticks_risen) / ascent_ticks
}

// The work that's still to be done before she has the memory.
pub fn Dive.to_do(self) -> Int {
  on_route = @place.swim_work() + @place.net_work() + memory_work - @swum - @loosened - @recalled
  on_route + if @detour is some(detour) { detour.to_do() } else { 0 }
}

// The strength that neither that work nor the reserve needs. Too much waste makes it negative.
pub fn Dive.surplus(self) -> Int { @breath.strength() - @to_do() - reserve * longest_life }

// How many birds she can still give to noticing, byways and mistakes, and be sure of the memory.
pub fn Dive.spare_birds(self) -> Int { max(@surplus(), 0) / mean_life }

// The keepsake whose byway she's passing, unless she has freed it on this dive.
pub fn Dive.byway_near(self) -> Keepsake? {
  if @ending is not none or @detour is not none { return none }
  Keepsake.all.first_where(keepsake => {
    keepsake.is_near(@place, @swum) and not @keepsakes.has(keepsake)
  })
}

// The keepsake that Nana is beckoning her toward.
pub fn Dive.offer(self) -> Keepsake? {
  if @working.memory > 0 { @byway_near() } else { none }
}

pub fn Dive.birds_lacking_for(self, keepsake: Keepsake) -> Int {
  max(keepsake.price - @spare_birds(), 0)
}

// The keepsake that she has followed Nana for, until she frees it or gives it up.
pub fn Dive.quest(self) -> Keepsake? {
  if @detour is some(detour) and not detour.has_turned { detour.keepsake } else { none }
}

pub fn Dive.can_leave_it(self) -> Bool { @ending is none and @quest() is not none }

// The share of the breath that a chamber has used, to the nearest percent. The chest has the rest.
pub fn Dive.percent_spent(self, chamber: Chamber) -> Int {
  shares = Chamber.all.map(other => (@spent.at(other) * 100 + full_strength / 2) / full_strength)
  if chamber == :chest { 100 - shares.sum() } else { shares[Int(chamber)] }
}

// The chamber that has to work for the dive to go on.
pub fn Dive.needs(self) -> Chamber {
  if @detour is some(detour) {
    return if detour.is_at_keepsake() { :fingers } else { :legs }
  }

  if @is_snagged() { :fingers } else if @has_arrived() { :memory } else { :legs }
}

// Whether a chamber is that one, or the sense that has to work with it at a keepsake.
pub fn Dive.is_needed(self, chamber: Chamber) -> Bool {
  chamber == @needs()
    or (@detour is some(detour) and detour.is_at_keepsake() and chamber == detour.keepsake.sense)
}

// Whether one tick has cost a bird just what it should.
pub spec fn has_faded_fairly(was: Dive, now: Dive, bird: Int, is_working: Bool) -> Bool {
  lost = was.breath.lives[bird] - now.breath.lives[bird]
  if is_working and was.breath.lives[bird] > 0 and was.ending is none {
    lost == 1 or (lost == 0 and now.breath.birds == 30)
  } else {
    lost == 0
  }
}

// Whether her companion has carried her one tick further up, at no cost.
pub spec fn has_risen_a_tick(was: Dive, now: Dive) -> Bool {
  now.ending == was.ending
    and identical(now.breath, was.breath)
    and now.ticks_risen == min(was.ticks_risen + 1, ascent_ticks)
    and now.depth() <= was.depth()
}

// Whether a tick has done just what it should in a byway, and has neither led her into one nor
// freed or lost a keepsake otherwise.
pub spec fn has_kept_to_her_byway(was: Dive, now: Dive) -> Bool {
  detour = was.detour else return now.detour is none and now.keepsakes == was.keepsakes
  (kicks, pairs) = (useful_kicks(now.working, detour), useful_pairs(now.working, detour))
  is_freed = pairs > 0 and detour.loosened + pairs == 10 * 600
  is_back = detour.has_turned and detour.swum_back + kicks == detour.swum_out
  wasted = now.working.total() - kicks - 2 * pairs
  (now.swum, now.loosened, now.recalled) == (was.swum, was.loosened, was.recalled)
    and now.surplus() == was.surplus() - wasted
    and now.keepsakes == if is_freed { was.keepsakes + [detour.keepsake] } else { was.keepsakes }
    and match now.detour {
      some(later) => not is_back and has_gone_on_by(now.working, detour, later)
      none => is_back
    }
}

// Moves the dive on by one tick. `posts` says where each bird is working.
pub fn Dive.step(edit self, posts: [Chamber]) {
  require posts.size == flock_size
  claim @place == old @place

  // No new bird appears, and no faded one comes back.
  claim @breath.birds <= old @breath.birds
  claim every i in 0..flock_size { @breath.lives[i] <= old @breath.lives[i] }

  // A resting bird loses no life. A working one loses a tick of it, until the flock is low.
  claim every i in 0..flock_size { has_faded_fairly(old self, self, i, posts[i] != :chest) }

  // The work in each chamber is a count of the birds that faded there.
  claim every chamber: Chamber {
    @working.at(chamber) == faded_in(chamber, posts, old @breath.lives, @breath.lives)
  }

  // Only the chamber that she needs gets her on. Every kick counts, as far as the net or the place.
  // No work in a byway does.
  spec needed = if old @detour is none { old @needs() } else { Chamber.chest }
  spec goal = old @place
  spec stop = if old @loosened < goal.net_work() { goal.net_position() } else { goal.swim_work() }
  claim @swum == min(old @swum + if needed == :legs { @working.legs } else { 0 }, stop)

  // So do up to sixteen birds at a net, and five at a memory.
  spec at_net = if needed == :fingers { 16 } else { 0 }
  spec at_memory = if needed == :memory { 5 } else { 0 }
  claim @loosened == min(old @loosened + min(@working.fingers, at_net), goal.net_work())
  claim @recalled == min(old @recalled + min(@working.memory, at_memory), memory_work)

  claim has_kept_to_her_byway(old self, self)

  // A tick never turns her back unasked.
  claim if @ending == Ending.turned_back { old @ending == Ending.turned_back }

  // The way up costs nothing, and nothing that the birds do can stop it or slow it.
  claim if old @ending is not none { has_risen_a_tick(old self, self) }

  if @ending is not none {
    @working = Work {}
    @ticks_risen = min(@ticks_risen + 1, ascent_ticks)
    return
  }

  @working = @breath.spend(posts)
  @spent = @spent.plus(@working)
  if edit @detour is some(detour) {
    had_freed_it = detour.has_freed_keepsake()
    detour.step(@working)
    if detour.has_freed_keepsake() and not had_freed_it { @keepsakes.push(detour.keepsake) }
    if detour.is_over() { @detour = none }
  } else if @swum == @place.swim_work() {
    @recalled = min(@recalled + @working.useful(:memory), memory_work)
  } else if @loosened == @place.net_work() {
    @swum = min(@swum + @working.legs, @place.swim_work())
  } else if @swum < @place.net_position() {
    @swum = min(@swum + @working.legs, @place.net_position())
  } else {
    @loosened = min(@loosened + @working.useful(:fingers), @place.net_work())
  }

  if @recalled == memory_work {
    @ending = :remembered
  } else if @breath.is_low() {
    @ending = :ran_low
  }
}

// She can ask to be taken up at any time.
pub fn Dive.turn_back(edit self) {
  claim @ending is not none and identical(@breath, old @breath)
  claim if old @ending is not none { identical(self, old self) }

  if @ending is none { @ending = :turned_back }
}

// This restates offer and birds_lacking_for, with a bare 14 for a byway's range. Keep it apart from
// them, or a slip in one would change the claim along with the code, and the proof would still
// pass.
pub spec fn can_follow_nana(dive: Dive, keepsake: Keepsake) -> Bool {
  dive.ending is none
    and dive.detour is none
    and dive.working.memory > 0
    and keepsake.place == dive.place
    and (keepsake.after - 14) * mean_life <= dive.swum <= (keepsake.after + 14) * mean_life
    and not dive.keepsakes.has(keepsake)
    and keepsake.price <= dive.spare_birds()
}

// Whether she has entered the byway that she could, from its start and for its whole price, or has
// turned round in the one that she was in. Nothing else may have changed.
pub spec fn has_followed_or_left(was: Dive, now: Dive) -> Bool {
  has_followed = every keepsake: Keepsake {
    if can_follow_nana(was, keepsake) {
      now.detour == Detour(keepsake) and now.spare_birds() == was.spare_birds() - keepsake.price
    }
  }

  is_as_asked = if was.ending is none and was.detour is some(detour) and not detour.has_turned {
    // She has only the way that she came still to swim.
    unspent = detour.keepsake.price * mean_life - 2 * detour.swum_out - 2 * detour.loosened
    now.quest() is none
      and now.surplus() == was.surplus() + unspent
      and (now.detour?.distance_from_route() else 0) == detour.swum_out
  } else {
    now.detour == was.detour or any keepsake: Keepsake { can_follow_nana(was, keepsake) }
  }

  has_followed and is_as_asked and identical(now, Dive { ..was, detour: now.detour })
}

// Follows Nana if she's beckoning and Spare covers the price, or gives up a keepsake that isn't
// free yet. Otherwise it does nothing.
pub fn Dive.follow_or_leave(edit self) {
  claim has_followed_or_left(old self, self)

  if @offer() is some(keepsake) {
    if @birds_lacking_for(keepsake) == 0 { @detour = Detour(keepsake) }
  } else if @can_leave_it() and edit @detour is some(detour) {
    detour.turn_round()
    if detour.is_over() { @detour = none }
  }
}
