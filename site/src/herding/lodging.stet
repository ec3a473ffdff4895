// What the claims about a chamber's birds are written in, and two facts for their proofs.
import ../rules/breath { Breath, flock_size }
import ../rules/chambers { Chamber, Depth }
import ./bird { Bird }

// How many of the birds that are left have their home in a chamber.
pub spec fn lodgers(birds: [Bird], breath: Breath, chamber: Chamber) -> Int {
  range_list(0, birds.size).count(i => breath.lives[i] > 0 and birds[i].home == chamber)
}

// How many of them have reached it, and are at work.
pub spec fn workers(birds: [Bird], breath: Breath, chamber: Chamber) -> Int {
  range_list(0, birds.size).count(i => breath.lives[i] > 0 and birds[i].post() == chamber)
}

pub spec fn are_still_at_work(was: [Bird], now: [Bird], chamber: Chamber) -> Bool {
  every i, bird in was {
    if bird.post() == chamber { now[i].post() == chamber }
  }
}

// Whether each chamber that had room for its workers has kept them all, and still has room.
pub spec fn has_kept_all_that_fit(was: [Bird], now: [Bird], breath: Breath, depth: Depth) -> Bool {
  every chamber: Chamber {
    if chamber != :chest and workers(was, breath, chamber) <= chamber.room(depth) {
      are_still_at_work(was, now, chamber) and workers(now, breath, chamber) <= chamber.room(depth)
    }
  }
}

pub proof fn workers_are_lodgers(birds: [Bird], breath: Breath, chamber: Chamber) {
  require birds.size <= flock_size
  claim if chamber != :chest {
    workers(birds, breath, chamber) <= lodgers(birds, breath, chamber)
  }

  if birds.size > 0 {
    workers_are_lodgers(birds[..birds.size - 1], breath, chamber)
  }
}

// A change to one bird changes each count by just that bird.
pub proof fn only_one_has_moved(was: [Bird], now: [Bird], moved: Int, breath: Breath) {
  require was.size == now.size <= flock_size and moved >= 0
  require every i, bird in was { i == moved or identical(bird, now[i]) }

  spec counts = moved < was.size and breath.lives[moved] > 0
  claim every chamber: Chamber {
    lodgers(now, breath, chamber) - Int(counts and now[moved].home == chamber)
      == lodgers(was, breath, chamber) - Int(counts and was[moved].home == chamber)
  }

  claim every chamber: Chamber {
    workers(now, breath, chamber) - Int(counts and now[moved].post() == chamber)
      == workers(was, breath, chamber) - Int(counts and was[moved].post() == chamber)
  }

  if was.size > 0 {
    only_one_has_moved(was[..was.size - 1], now[..now.size - 1], moved, breath)
  }
}
