// One breath: three hundred birds, and how much work each has left in it.
import ./chambers { Chamber, Work }

pub const ticks_per_second = 60
pub const flock_size = 300

// The flock is low when it's down to this many birds. These last ones never fade.
pub const reserve = 30

// A bird can work for twenty seconds on average. They differ, so that a handful thins out
// gradually.
pub const mean_life = 20 * ticks_per_second
pub const longest_life = 24 * ticks_per_second
pub const full_strength = flock_size * mean_life

pub type Life = Int where 0 <= it <= longest_life

// A bird keeps its position in `lives` for the whole dive, and has gone once its life is 0.
pub type Breath { pub readonly lives: List<Life>, pub readonly birds: Int }
  claim @lives.size == flock_size
  claim @birds == @lives.count(life => life > 0)
  claim @birds >= reserve

pub fn Breath.new() -> Breath {
  claim result.birds == 300 and result.strength() == full_strength

  var lives = List<Life>()
  for pair in 0..flock_size / 2 {
    invariant lives.sum(life => Int(life)) == 2 * pair * mean_life

    difference = pair * 37 % (longest_life - mean_life)
    lives.push(mean_life + difference)
    lives.push(mean_life - difference)
  }

  Breath { lives, birds: flock_size }
}

// All the work that's left in the flock.
pub fn Breath.strength(self) -> Int { @lives.sum(life => Int(life)) }

pub fn Breath.is_low(self) -> Bool { @birds <= reserve }

// How many of the birds that are posted to a chamber have lost some life.
pub spec fn faded_in(chamber: Chamber, posts: [Chamber], was: [Life], now: [Life]) -> Int {
  range_list(0, posts.size).count(i => posts[i] == chamber and now[i] < was[i])
}

// Has each bird work for one tick in the chamber that `posts` gives for it.
pub fn Breath.spend(edit self, posts: [Chamber]) -> Work {
  require posts.size == flock_size

  // No bird appears or recovers, and none fades by more than a tick.
  claim @birds <= old @birds
  claim every i in 0..flock_size { old @lives[i] - 1 <= @lives[i] <= old @lives[i] }

  // Resting birds don't fade, and working ones do until the flock is low.
  claim every i in 0..flock_size {
    if posts[i] == :chest { @lives[i] == old @lives[i] }
  }

  claim @is_low() or every i in 0..flock_size {
    if posts[i] != :chest and old @lives[i] > 0 {
      @lives[i] < old @lives[i] and result.at(posts[i]) > 0
    }
  }

  // All that fades becomes work, and only where there are birds to do it.
  claim @strength() + result.total() == old @strength()
  claim every chamber: Chamber { result.at(chamber) <= posts.count(post => post == chamber) }
  claim every chamber: Chamber {
    result.at(chamber) == faded_in(chamber, posts, old @lives, @lives)
  }

  var work = Work {}
  for i, post in posts {
    if post == :chest or @lives[i] == 0 or @birds <= reserve { continue }
    @lives[i] -= 1
    if @lives[i] == 0 { @birds -= 1 }
    work.add_one(post)
  }

  work
}
