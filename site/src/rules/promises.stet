// The promises that are about a whole dive, and not about one step of it. The promise of a
// rescue is come_afloat, in scene.stet.
import ./breath { Breath, Life, flock_size, longest_life, mean_life }
import ./byways { Keepsake }
import ./chambers { Chamber }
import ./dive { Dive, Ending, can_follow_nana, has_kept_to_her_byway }
import ./places { Place }

// The breath that went on anything but the swim, the net and the memory. That includes byways.
spec fn extras(dive: Dive) -> Int {
  dive.spent.total() - dive.swum - dive.loosened - dive.recalled
}

// However the birds are herded, she never runs low while she's shown any to spare, nor until
// more than 75 birds' worth has gone on extras.
pub proof fn only_extras_make_her_run_low(dive: Dive) {
  claim if dive.ending == Ending.ran_low {
    dive.spare_birds() == 0 and extras(dive) > 75 * mean_life
  }

  few_birds_have_little_strength(dive.breath.lives)
}

proof fn few_birds_have_little_strength(lives: [Life]) {
  claim lives.sum(life => Int(life)) <= longest_life * lives.count(life => life > 0)

  if lives.size > 0 { few_birds_have_little_strength(lives[..lives.size - 1]) }
}

// Every dive can be finished with its memory. Here is one way, which uses a bird at a time.
pub fn finish_thriftily(place: Place) -> Dive {
  claim terminates
  claim never panics
  claim result.place == place and result.ending == Ending.remembered

  var dive = Dive(place)
  while dive.ending is none {
    // While there's a surplus, the flock can't be low.
    invariant dive.surplus() >= 0
    invariant dive.ending is none or dive.ending == Ending.remembered
    decreases dive.to_do()

    step_thriftily(edit dive)
  }

  dive
}

// She follows Nana, and then the birds do anything at all. This returns whether none of their work
// was wasted. If so, the dive can only end with that keepsake and the memory.
pub fn follow_without_waste(
  edit dive: Dive,
  keepsake: Keepsake,
  posts_by_tick: [[Chamber; flock_size]],
) -> Bool {
  proved require can_follow_nana(dive, keepsake)
  claim if result and dive.ending is not none {
    dive.ending == Ending.remembered and dive.keepsakes.has(keepsake)
  }

  dive.follow_or_leave()
  surplus = dive.surplus()
  for posts in posts_by_tick {
    invariant dive.surplus() == surplus
      and (dive.ending is none or dive.ending == Ending.remembered)
    invariant dive.quest() == keepsake or dive.keepsakes.has(keepsake)

    dive.step(posts)
    if dive.surplus() != surplus { return false }
    proof few_birds_have_little_strength(dive.breath.lives)
  }

  true
}

// Posts for one bird in each of two chambers. Either may be her chest.
fn posts_for(breath: Breath, one: Chamber, other: Chamber) -> List<Chamber> {
  claim result.size == flock_size
  claim every chamber: Chamber {
    if chamber != :chest {
      result.count(post => post == chamber) == Int(chamber == one) + Int(chamber == other)
    }
  }

  claim any i in 0..flock_size { result[i] == one and breath.lives[i] > 0 }
  claim any i in 0..flock_size { result[i] == other and breath.lives[i] > 0 }

  first = breath.lives.find_where(life => life > 0) else panic("the reserve never fades")
  last = breath.lives.find_last_where(life => life > 0) else panic("the reserve never fades")
  proof living_birds_lie_between(breath.lives, first, last)
  var posts = List.filled(flock_size, Chamber.chest)
  posts[first] = one
  posts[last] = other
  posts
}

proof fn living_birds_lie_between(lives: [Life], first: Int, last: Int) {
  require every i, life in lives { life == 0 or first <= i <= last }
  claim lives.count(life => life > 0) <= max(min(last + 1, lives.size) - first, 0)

  if lives.size > 0 {
    living_birds_lie_between(lives[..lives.size - 1], first, last)
  }
}

// Takes a tick with one bird in each chamber that she needs, which wastes nothing.
fn step_thriftily(edit dive: Dive) {
  proved require dive.ending is none and dive.surplus() >= 0
  claim dive.place == old dive.place and (dive.ending is none or dive.ending == Ending.remembered)
  claim dive.surplus() == old dive.surplus() and dive.to_do() < old dive.to_do()
  claim dive.swum <= old dive.swum + 1
  claim has_kept_to_her_byway(old dive, dive)

  needed = dive.needs()
  partner = if dive.detour is some(detour) and detour.is_at_keepsake() {
    detour.keepsake.sense
  } else {
    Chamber.chest
  }

  dive.step(posts_for(dive.breath, needed, partner))
  proof few_birds_have_little_strength(dive.breath.lives)
  prove every chamber: Chamber {
    dive.working.at(chamber) == Int(chamber != :chest and (chamber == needed or chamber == partner))
  }
}

// Whenever she can follow Nana, there's a way to have both the keepsake and the memory.
pub fn follow_thriftily(edit dive: Dive, keepsake: Keepsake) {
  proved require can_follow_nana(dive, keepsake)
  claim terminates
  claim never panics
  claim dive.place == old dive.place
    and dive.ending == Ending.remembered
    and dive.keepsakes.has(keepsake)

  dive.follow_or_leave()
  while dive.ending is none {
    // Spare covered the price, so there's still a surplus.
    invariant dive.surplus() >= 0
    invariant dive.ending is none or dive.ending == Ending.remembered
    invariant dive.quest() == keepsake or dive.keepsakes.has(keepsake)
    decreases dive.to_do()

    step_thriftily(edit dive)
  }
}

// So any one keepsake can be had along with its dive's memory.
pub fn fetch_thriftily(keepsake: Keepsake) -> Dive {
  claim terminates
  claim never panics
  claim result.place == keepsake.place and result.ending == Ending.remembered
  claim result.keepsakes.has(keepsake)

  var dive = Dive(keepsake.place)
  while dive.swum < keepsake.after * mean_life {
    invariant dive.ending is none and dive.detour is none and dive.keepsakes.is_empty()
    invariant dive.surplus() >= 75 * mean_life
    decreases dive.to_do()

    step_thriftily(edit dive)
  }

  // One bird calls Nana.
  dive.step(posts_for(dive.breath, :memory, :chest))
  proof few_birds_have_little_strength(dive.breath.lives)
  follow_thriftily(edit dive, keepsake)
  dive
}
