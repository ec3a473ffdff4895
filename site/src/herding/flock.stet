// Where the birds are, and how they answer to the hand. The Breath says which of them are left.
import math { tau }
import random
import ../rules/breath { Breath, flock_size }
import ../rules/chambers { Chamber, Depth }
import ../vector { Vector, at, heading }
import ./bird { Bird }
import ./body { Hollow, hollow_near, hollow_of }
import ./crowd { Crowd }
import ./hand { Hand }
import ./lodging {
  are_still_at_work, has_kept_all_that_fit, lodgers, only_one_has_moved, workers,
  workers_are_lodgers,
}

const cup_radius = 52.0

// In the chamber where it closed, the hand calls birds from further off, so that it can empty it.
const calling_radius = 100.0

// At each beat of a racing heart, one in so many working birds deserts, and one in so many of the
// others strays into a chamber.
const desertion_odds = 3
const straying_odds = 50

pub type Flock {
  pub readonly birds: List<Bird>,
  // Whether the hand left any behind in the latest tick.
  pub readonly has_stragglers: Bool = false,
  rng: random.Rng,
}
  claim @birds.size == flock_size
  // A bird in the hand has left its work.
  claim every bird in @birds {
    if bird.is_held { bird.home == :chest }
  }

pub fn Flock.new() -> Flock {
  claim result.held() == 0

  var rng = random.new(1)
  birds = List.filled_by(flock_size, _ => {
    spot = heading(rng.float() * tau) * rng.float().sqrt()
    Bird { position: Hollow.chest.middle() + at(spot.x * 118.0, spot.y * 70.0) }
  })

  Flock { birds, rng }
}

pub fn Flock.posts(self) -> List<Chamber> { @birds.map(bird => bird.post()) }

pub fn Flock.held(self) -> Int { @birds.count(bird => bird.is_held) }

// How many of the birds that are left pass a test.
fn Flock.count_living(self, breath: Breath, is_counted: fn(Bird) -> Bool) -> Int {
  var count = 0
  for i, bird in @birds {
    if breath.lives[i] > 0 and is_counted(bird) { count += 1 }
  }

  count
}

pub fn Flock.posted_to(self, chamber: Chamber, breath: Breath) -> Int {
  claim result == workers(@birds, breath, chamber)

  @count_living(breath, bird => bird.post() == chamber)
}

fn Flock.lodged_in(self, chamber: Chamber, breath: Breath) -> Int {
  claim result == lodgers(@birds, breath, chamber)

  @count_living(breath, bird => bird.home == chamber)
}

pub spec fn are_still_held(was: [Bird], now: [Bird]) -> Bool {
  every i, bird in was {
    if bird.is_held { now[i].is_held }
  }
}

pub fn Flock.step(edit self, breath: Breath, hand: Hand, depth: Depth) {
  claim @held() <= max(old @held(), if hand.is_cupped { hand.handful.birds } else { 0 })
  claim if not hand.has_been_rough { are_still_held(old @birds, @birds) }
  claim every chamber: Chamber { lodgers(@birds, breath, chamber) <= chamber.room(depth) }
  claim every chamber: Chamber {
    chamber == :chest
      or hand.is_gathering_in(chamber)
      or workers(old @birds, breath, chamber) > chamber.room(depth)
      or are_still_at_work(old @birds, @birds, chamber)
  }

  @turn_out_surplus(breath, depth)
  if @next_to_hop(breath, hand) is some(i) {
    @birds[i].is_held = true
    @birds[i].home = :chest
  }

  var crowd = Crowd()
  for i, bird in @birds {
    if breath.lives[i] > 0 { crowd.add(bird.position) }
  }

  @has_stragglers = false
  near_hand = hollow_near(hand.position, depth)
  spec gathered = @held()
  for i in 0..@birds.size {
    invariant @held() <= gathered

    if breath.lives[i] == 0 { continue }
    edit bird = @birds[i]
    if bird.is_held and hand.has_left_behind(bird.position) {
      bird.is_held = false
      @has_stragglers = true
    }

    course = if bird.is_held {
      bird.course_to(near_hand, hand.position, depth)
    } else {
      bird.course_home(depth) + parting(hand, bird)
    }

    bird.fly(course + crowd.push_on(bird.position) * 1.7, depth)
  }
}

// The flock parts around an open hand. A bird on its way doesn't, since a path has no way round.
fn parting(hand: Hand, bird: Bird) -> Vector {
  if bird.hollow != hollow_of(bird.home) { return Vector {} }
  away = bird.position - hand.position
  if hand.is_cupped or away.length() > cup_radius { return Vector {} }
  away.with_length(2.2 * (1.0 - away.length() / cup_radius))
}

// Birds hop into the hand one at a time, so a short touch takes a few and a long one a handful.
pub fn Flock.next_to_hop(self, breath: Breath, hand: Hand) -> Int? {
  if not hand.is_cupped or @held() >= hand.handful.birds { return none }
  var nearest: Int? = none, least = calling_radius
  for i, bird in @birds {
    if breath.lives[i] == 0 or bird.is_held or bird.fright > 0 { continue }
    is_called = hand.is_gathering_in(bird.home)
    distance = if is_called {
      hand.calling_distance(bird.position)
    } else {
      bird.position.distance_to(hand.position)
    }

    is_swept_up = bird.home == :chest and distance < cup_radius
    if distance < least and (is_swept_up or is_called) {
      nearest = i
      least = distance
    }
  }

  nearest
}

// A chamber that has folded turns out the birds that no longer fit.
fn Flock.turn_out_surplus(edit self, breath: Breath, depth: Depth) {
  claim every chamber: Chamber { lodgers(@birds, breath, chamber) <= chamber.room(depth) }
  claim has_kept_all_that_fit(old @birds, @birds, breath, depth)

  for done, chamber in Chamber.all {
    while @lodged_in(chamber, breath) > chamber.room(depth) {
      invariant every other: Chamber {
        if Int(other) < done { lodgers(@birds, breath, other) <= other.room(depth) }
      }

      decreases lodgers(@birds, breath, chamber)

      @turn_out_one(chamber, breath, depth)
    }
  }
}

// It picks one that's still on its way, if there is one.
fn Flock.turn_out_one(edit self, chamber: Chamber, breath: Breath, depth: Depth) {
  proved require chamber != :chest and lodgers(@birds, breath, chamber) > chamber.room(depth)
  claim every other: Chamber {
    if other != :chest {
      lodgers(@birds, breath, other) == lodgers(old @birds, breath, other) - Int(other == chamber)
    }
  }

  claim has_kept_all_that_fit(old @birds, @birds, breath, depth)

  var chosen = 0
  for i, bird in @birds {
    invariant lodgers(@birds[..i], breath, chamber) == workers(@birds[..i], breath, chamber)
    invariant 0 <= chosen < flock_size
    invariant lodgers(@birds[..i], breath, chamber) == 0
      or (breath.lives[chosen] > 0 and @birds[chosen].home == chamber)

    if breath.lives[i] == 0 or bird.home != chamber { continue }
    chosen = i
    if bird.post() != chamber { break }
  }

  @birds[chosen].home = :chest
  proof only_one_has_moved(old @birds, @birds, chosen, breath)
}

// Sends a bird to a chamber, unless those that are there or on their way have taken all its room.
fn Flock.send(edit self, i: Int, chamber: Chamber, breath: Breath, depth: Depth) {
  proved require 0 <= i < flock_size and @birds[i].home == :chest
  claim has_kept_all_that_fit(old @birds, @birds, breath, depth)

  if @lodged_in(chamber, breath) < chamber.room(depth) { @birds[i].home = chamber }

  @birds[i].is_held = false
  proof only_one_has_moved(old @birds, @birds, i, breath)
  proof workers_are_lodgers(@birds, breath, chamber)
}

// Empties the hand. As many as fit fly to `home`, and the rest to her chest.
pub fn Flock.release(edit self, home: Chamber, breath: Breath, depth: Depth) {
  claim @held() == 0
  claim every i, was in old @birds {
    identical(@birds[i], Bird { ..was, is_held: false })
      or (was.is_held and identical(@birds[i], Bird { ..was, home, is_held: false }))
  }

  claim has_kept_all_that_fit(old @birds, @birds, breath, depth)

  // A bird is only turned away from a chamber that's full.
  claim every i, was in old @birds {
    if was.is_held and @birds[i].home != home { lodgers(@birds, breath, home) >= home.room(depth) }
  }

  for i in 0..@birds.size {
    invariant every j, was in old @birds {
      if j >= i {
        identical(@birds[j], was)
      } else if was.is_held and @birds[j].home == home {
        identical(@birds[j], Bird { ..was, home, is_held: false })
      } else {
        identical(@birds[j], Bird { ..was, is_held: false })
          and (not was.is_held or lodgers(@birds, breath, home) >= home.room(depth))
      }
    }

    invariant has_kept_all_that_fit(old @birds, @birds, breath, depth)

    if @birds[i].is_held { @send(i, home, breath, depth) }
  }
}

// One beat of a racing heart.
pub fn Flock.scatter(edit self, breath: Breath, depth: Depth) {
  claim every bird in @birds { not bird.is_held }

  for i in 0..@birds.size {
    @birds[i].startle(heading(@rng.float() * tau))
    if @birds[i].home != :chest {
      if @rng.below(desertion_odds) == 0 { @birds[i].home = :chest }
    } else if @rng.below(straying_odds) == 0 {
      chamber = @rng.choice(Chamber.all) else panic("she has chambers")
      @send(i, chamber, breath, depth)
    }
  }
}
