// What there is to notice on the way, and what noticing it takes.
import json { Json }
import ./breath { mean_life, ticks_per_second }
import ./chambers { Chamber }
import ./dive { Dive }
import ./places { Place }

// A wonder is in range for this far before she passes it, and after.
pub const range = 14 * mean_life

// Each is `after` birds' worth of swimming from the start.
pub table Wonder | place: Place | sense: Chamber | after: Int {
  seahorse       | :garden      | :eyes          | 22
  first_song     | :garden      | :ears          | 40
  crab           | :garden      | :eyes          | 57
  pufferfish     | :chapel      | :eyes          | 20
  hymn           | :chapel      | :ears          | 60
  turtle         | :chapel      | :eyes          | 80
  sardines       | :wreck       | :eyes          | 24
  duet           | :wreck       | :ears          | 48
  eel            | :wreck       | :eyes          | 70
  octopus        | :wreck       | :eyes          | 112
  nautilus       | :lanterns    | :eyes          | 28
  squid          | :lanterns    | :eyes          | 84
  lullaby        | :lanterns    | :ears          | 110
  jellyfish      | :lanterns    | :eyes          | 136
  sunfish        | :doorstep    | :eyes          | 34
  manta          | :doorstep    | :eyes          | 90
  answer         | :doorstep    | :ears          | 142
  angler         | :doorstep    | :eyes          | 158
}

pub Wonder is Json

// She swims past every one, and can see it or hear it.
claim every wonder: Wonder {
  0 < wonder.after < wonder.place.swim and wonder.sense is :eyes | :ears
}

pub fn wonders_of(place: Place) -> List<Wonder> {
  Wonder.all.filter(wonder => wonder.place == place)
}

// Noticing takes two seconds, if the sense has enough birds.
fn Wonder.effort(self) -> Int { 2 * ticks_per_second * @sense.enough }

// How far ahead of her it is. That's negative once she has passed it.
pub fn Wonder.lead(self, dive: Dive) -> Int { @after * mean_life - dive.swum }

pub fn Wonder.is_in_range(self, dive: Dive) -> Bool {
  @place == dive.place
    and dive.ending is none
    and dive.detour is none
    and @lead(dive).abs() <= range
}

// What she has noticed on one dive, in order.
pub type Attention { pub readonly noticed: List<Wonder>, paid: Map<Wonder, Int> }
  // Nothing is noticed twice.
  claim every later in 0..@noticed.size {
    every earlier in 0..later { @noticed[earlier] != @noticed[later] }
  }
  // A wonder is noticed just when it has had two seconds' work from a full sense.
  claim every wonder: Wonder {
    @noticed.has(wonder) == ((@paid.get(wonder) else 0) >= 120 * wonder.sense.enough)
  }

pub fn Attention.new() -> Attention {
  claim every wonder: Wonder { result.paid_to(wonder) == 0 }

  Attention { noticed: [], paid: Map() }
}

// The work that has gone into noticing a wonder.
pub fn Attention.paid_to(self, wonder: Wonder) -> Int { @paid.get(wonder) else 0 }

// How near she is to noticing a wonder, from 0 to 1.
pub fn Attention.progress(self, wonder: Wonder) -> F64 {
  min(F64(@paid_to(wonder)) / F64(wonder.effort()), 1.0)
}

// A wonder that's still to be noticed, within fourteen birds' swim of her, is due the work of its
// sense, up to enough. None is near in a byway.
//
// This restates is_in_range and Work.useful in bare numbers, on purpose. If it shared them, a slip
// in one would change the claim along with the code, and the proof would still pass.
spec fn due_to(wonder: Wonder, attention: Attention, dive: Dive) -> Int {
  is_near = wonder.place == dive.place
    and dive.detour is none
    and (wonder.after - 14) * mean_life <= dive.swum <= (wonder.after + 14) * mean_life
  is_due = is_near and dive.ending is none and not attention.noticed.has(wonder)
  if is_due { min(dive.working.at(wonder.sense), wonder.sense.enough) } else { 0 }
}

// Whether a tick has kept all that she had noticed, in order, and given each wonder just its due.
pub spec fn has_paid_a_tick(was: Attention, now: Attention, dive: Dive) -> Bool {
  was.noticed.size <= now.noticed.size
    and every i, wonder in was.noticed { now.noticed[i] == wonder }
    and every wonder: Wonder {
      now.paid_to(wonder) == was.paid_to(wonder) + due_to(wonder, was, dive)
    }
}

pub fn Attention.step(edit self, dive: Dive) {
  claim has_paid_a_tick(old self, self, dive)

  // She notices only what's near her, and only with birds at work in the right sense. That follows
  // from the claim above, but doesn't use due_to. So it catches a slip that's made both there and
  // in the code, such as paying for a song with her eyes.
  claim every wonder: Wonder {
    if not wonder.is_in_range(dive) or dive.working.at(wonder.sense) == 0 {
      @noticed.has(wonder) == old @noticed.has(wonder)
    }
  }

  // She notices nothing on the way up.
  claim if dive.ending is not none { identical(self, old self) }

  for done, wonder in Wonder.all {
    invariant every other: Wonder {
      due = if Int(other) < done { due_to(other, old self, dive) } else { 0 }
      @paid_to(other) == (old self).paid_to(other) + due
    }

    work = dive.working.useful(wonder.sense)
    if work == 0 or not wonder.is_in_range(dive) or @noticed.has(wonder) { continue }
    paid = @paid_to(wonder) + work
    @paid[wonder] = paid
    if paid >= wonder.effort() { @noticed.push(wonder) }
  }
}
