// The promises that are about a whole dive, and not about one step of it.
import ./breath { Life, flock_size, longest_life, mean_life }
import ./chambers { Chamber }
import ./dive { Dive, Ending, ascent_ticks }
import ./places { Place, memory_work }

// The breath that went on anything but the swim, the net and the memory.
spec fn extras(dive: Dive) -> Int {
  dive.spent.total() - dive.swum - dive.loosened - dive.recalled
}

// However the birds are herded, she never runs low while she's shown any to spare, nor until
// more than 75 birds' worth has gone on extras.
pub proof fn only_extras_make_her_run_low(dive: Dive) {
  claim if dive.ending == Ending.ran_low {
    dive.spare_birds() == 0 and extras(dive) > 75 * mean_life
  }

  few_birds_have_little_strength(dive.breath.lives)
}

proof fn few_birds_have_little_strength(lives: [Life]) {
  claim lives.sum(life => Int(life)) <= longest_life * lives.count(life => life > 0)

  if lives.size > 0 { few_birds_have_little_strength(lives[..lives.size - 1]) }
}

// Every dive can be finished with its memory. Here is one way, which uses a bird at a time.
pub fn finish_thriftily(place: Place) -> Dive {
  claim terminates
  claim never panics
  claim result.place == place and result.ending == Ending.remembered

  var dive = Dive(place)
  while dive.ending is none {
    invariant dive.place == place and extras(dive) == 0 and dive.ending != Ending.turned_back
    decreases place.swim_work() + place.net_work() + memory_work - dive.spent.total()

    bird = dive.breath.lives.find_where(life => life > 0) else panic("the reserve never fades")
    var posts = List.filled(flock_size, Chamber.chest)
    posts[bird] = dive.needs()
    dive.step(posts)
    proof only_extras_make_her_run_low(dive)
  }

  proof only_extras_make_her_run_low(dive)
  dive
}

// Whatever the birds do for the next six seconds, a diver whose flock is low reaches the surface,
// with thirty birds still in her.
pub fn carry_up(edit dive: Dive, posts_by_tick: [[Chamber; flock_size]]) {
  require dive.breath.is_low() and posts_by_tick.size == ascent_ticks
  claim dive.depth() == 0 and dive.breath.birds == 30

  for tick, posts in posts_by_tick {
    invariant dive.breath.birds == 30 and dive.ticks_risen >= tick

    dive.step(posts)
  }
}
