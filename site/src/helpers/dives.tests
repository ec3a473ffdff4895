// Moving a dive on by its rules alone, with the birds put straight where they're wanted.
import ../rules/breath { flock_size, mean_life, ticks_per_second }
import ../rules/byways { Keepsake }
import ../rules/chambers { Chamber, Work }
import ../rules/dive { Dive }

pub fn work_in(chamber: Chamber, birds: Int) -> Work {
  var work = Work {}
  for _ in 0..birds { work.add_one(chamber) }
  work
}

// Takes a tick with just these birds at work. Those that have faded are replaced.
pub fn work_a_tick(edit dive: Dive, work: Work) {
  var wanted = Chamber.all.flat_map(chamber => List.filled(work.at(chamber), chamber))
  var posts = List.filled(flock_size, Chamber.chest)
  for i, life in dive.breath.lives {
    if life > 0 { posts[i] = wanted.pop() else break }
  }

  dive.step(posts)
}

pub fn work_for(edit dive: Dive, work: Work, ticks: Int) {
  for _ in 0..ticks { work_a_tick(edit dive, work) }
}

pub fn keep_working(edit dive: Dive, chamber: Chamber, birds: Int, seconds: Int) {
  work_for(edit dive, work_in(chamber, birds), seconds * ticks_per_second)
}

pub fn call_nana(edit dive: Dive) { work_for(edit dive, Work { memory: 5 }, 60) }

// Does just what the dive needs for a tick, and wastes nothing.
pub fn work_exactly(edit dive: Dive) {
  var work = Work {}
  for chamber in Chamber.all.filter(it => dive.is_needed(it)) {
    count = match chamber {
      :legs => 30
      :memory => 5
      else => 10
    }

    work = work.plus(work_in(chamber, count))
  }

  work_a_tick(edit dive, work)
}

pub fn swim_to(edit dive: Dive, birds: Int) {
  while dive.swum < birds * mean_life { work_exactly(edit dive) }
}

// Calls Nana at a byway, and follows her.
pub fn enter(edit dive: Dive, keepsake: Keepsake) {
  swim_to(edit dive, keepsake.after)
  call_nana(edit dive)
  dive.follow_or_leave()
  expect dive.quest() == keepsake
}
