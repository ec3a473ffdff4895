// Where the birds are, and how they answer to the hand. The Breath says which of them are left.
import math { tau }
import random
import ../rules/breath { Breath, flock_size }
import ../rules/chambers { Chamber, Depth }
import ../vector { Vector, at, heading }
import ./bird { Bird }
import ./body { Hollow, hollow_near, hollow_of }
import ./crowd { Crowd }
import ./hand { Hand }

pub const handful = 40
const cup_radius = 52.0

// In the chamber where it closed, the hand calls birds from further off, so that it can empty it.
const calling_radius = 100.0

// At each beat of a racing heart, one in so many working birds deserts, and one in so many of the
// others strays into a chamber.
const desertion_odds = 3
const straying_odds = 50

pub type Flock {
  pub readonly birds: List<Bird>,
  // Whether the hand left any behind in the latest tick.
  pub readonly has_stragglers: Bool = false,
  rng: random.Rng,
}
  claim @birds.size == flock_size
  // A bird in the hand has left its work.
  claim every bird in @birds {
    if bird.is_held { bird.home == :chest }
  }

pub fn Flock.new() -> Flock {
  var rng = random.new(1)
  birds = List.filled_by(flock_size, _ => {
    spot = heading(rng.float() * tau) * rng.float().sqrt()
    Bird { position: Hollow.chest.middle() + at(spot.x * 118.0, spot.y * 70.0) }
  })

  Flock { birds, rng }
}

pub fn Flock.posts(self) -> List<Chamber> { @birds.map(bird => bird.post()) }

pub fn Flock.held(self) -> Int { @birds.count(bird => bird.is_held) }

// How many of the birds that are left have their home in a chamber.
pub spec fn lodgers(birds: [Bird], breath: Breath, chamber: Chamber) -> Int {
  range_list(0, birds.size).count(i => breath.lives[i] > 0 and birds[i].home == chamber)
}

// How many of them have reached it, and are at work.
pub spec fn workers(birds: [Bird], breath: Breath, chamber: Chamber) -> Int {
  range_list(0, birds.size).count(i => breath.lives[i] > 0 and birds[i].post() == chamber)
}

pub spec fn are_still_at_work(was: [Bird], now: [Bird], chamber: Chamber) -> Bool {
  every i, bird in was { if bird.post() == chamber { now[i].post() == chamber } }
}

pub spec fn are_still_held(was: [Bird], now: [Bird]) -> Bool {
  every i, bird in was {
    if bird.is_held { now[i].is_held }
  }
}

pub fn Flock.step(edit self, breath: Breath, hand: Hand, depth: Depth) {
  claim if not hand.has_been_rough { are_still_held(old @birds, @birds) }
  claim every chamber: Chamber { lodgers(@birds, breath, chamber) <= chamber.room(depth) }

  @turn_out_surplus(breath, depth)
  if @next_to_hop(breath, hand) is some(i) {
    @birds[i].is_held = true
    @birds[i].home = :chest
  }

  var crowd = Crowd()
  for i, bird in @birds {
    if breath.lives[i] > 0 { crowd.add(bird.position) }
  }

  @has_stragglers = false
  near_hand = hollow_near(hand.position, depth)
  for i in 0..@birds.size {
    if breath.lives[i] == 0 { continue }
    edit bird = @birds[i]
    if bird.is_held and hand.has_left_behind(bird.position) {
      bird.is_held = false
      @has_stragglers = true
    }

    course = if bird.is_held {
      bird.course_to(near_hand, hand.position, depth)
    } else {
      bird.course_home(depth) + parting(hand, bird)
    }

    bird.fly(course + crowd.push_on(bird.position) * 1.7, depth)
  }
}

// The flock parts around an open hand. A bird on its way doesn't, since a path has no way round.
fn parting(hand: Hand, bird: Bird) -> Vector {
  if bird.hollow != hollow_of(bird.home) { return Vector {} }
  away = bird.position - hand.position
  if hand.is_cupped or away.length() > cup_radius { return Vector {} }
  away.with_length(2.2 * (1.0 - away.length() / cup_radius))
}

// Birds hop into the hand one at a time, so a short touch takes a few and a long one a handful.
pub fn Flock.next_to_hop(self, breath: Breath, hand: Hand) -> Int? {
  if not hand.is_cupped or @held() >= handful { return none }
  var nearest: Int? = none, least = calling_radius
  for i, bird in @birds {
    if breath.lives[i] == 0 or bird.is_held or bird.fright > 0 { continue }
    distance = bird.position.distance_to(hand.position)
    is_swept_up = bird.home == :chest and distance < cup_radius
    if distance < least and (is_swept_up or hand.is_gathering_in(bird.home)) {
      nearest = i
      least = distance
    }
  }

  nearest
}

// Birds that a chamber has no room for go back to her chest.
fn Flock.turn_out_surplus(edit self, breath: Breath, depth: Depth) {
  claim every chamber: Chamber { lodgers(@birds, breath, chamber) <= chamber.room(depth) }
  claim every chamber: Chamber {
    if workers(old @birds, breath, chamber) <= chamber.room(depth) {
      are_still_at_work(old @birds, @birds, chamber)
    }
  }

  var room = Chamber.all.map(chamber => chamber.room(depth))
  for i in 0..@birds.size {
    invariant every chamber: Chamber {
      left = room[Int(chamber)]
      chamber == :chest
        or (left >= 0 and lodgers(@birds[..i], breath, chamber) + left == chamber.room(depth))
    }

    if breath.lives[i] == 0 { continue }
    edit bird = @birds[i]
    if room[Int(bird.home)] == 0 { bird.home = :chest } else { room[Int(bird.home)] -= 1 }
  }
}

// Lets go of the birds in the hand, which then fly to `home`.
pub fn Flock.release(edit self, home: Chamber) {
  claim every i, was in old @birds {
    identical(@birds[i], if was.is_held { Bird { ..was, home, is_held: false } } else { was })
  }

  for edit bird in @birds {
    if bird.is_held { bird.home = home }
    bird.is_held = false
  }
}

// One beat of a racing heart.
pub fn Flock.scatter(edit self) {
  for edit bird in @birds {
    bird.startle(heading(@rng.float() * tau))
    if bird.home != :chest {
      if @rng.below(desertion_odds) == 0 { bird.home = :chest }
    } else if @rng.below(straying_odds) == 0 {
      bird.home = @rng.choice(Chamber.all) else panic("she has chambers")
    }
  }
}
