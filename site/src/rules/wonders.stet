// What there is to notice on the way, and what noticing it takes.
import json { Json }
import ./breath { mean_life, ticks_per_second }
import ./chambers { Chamber }
import ./dive { Dive }
import ./places { Place }

// A wonder is in range for this far before she passes it, and after.
pub const range = 14 * mean_life

// Each is `after` birds' worth of swimming from the start.
pub table Wonder | place: Place | sense: Chamber | after: Int {
  seahorse       | :garden      | :eyes          | 22
  first_song     | :garden      | :ears          | 40
  crab           | :garden      | :eyes          | 57
  pufferfish     | :chapel      | :eyes          | 20
  hymn           | :chapel      | :ears          | 60
  turtle         | :chapel      | :eyes          | 80
  sardines       | :wreck       | :eyes          | 24
  duet           | :wreck       | :ears          | 48
  eel            | :wreck       | :eyes          | 70
  octopus        | :wreck       | :eyes          | 112
  nautilus       | :lanterns    | :eyes          | 28
  squid          | :lanterns    | :eyes          | 84
  lullaby        | :lanterns    | :ears          | 110
  jellyfish      | :lanterns    | :eyes          | 136
  sunfish        | :doorstep    | :eyes          | 34
  manta          | :doorstep    | :eyes          | 90
  answer         | :doorstep    | :ears          | 142
  angler         | :doorstep    | :eyes          | 158
}

pub Wonder is Json

pub fn wonders_of(place: Place) -> List<Wonder> {
  Wonder.all.filter(wonder => wonder.place == place)
}

// Noticing takes two seconds, if the sense has enough birds.
fn Wonder.effort(self) -> Int { 2 * ticks_per_second * @sense.enough }

// How far ahead of her it is. That's negative once she has passed it.
pub fn Wonder.lead(self, dive: Dive) -> Int { @after * mean_life - dive.swum }

pub fn Wonder.is_in_range(self, dive: Dive) -> Bool {
  @place == dive.place and dive.ending is none and @lead(dive).abs() <= range
}

// What she has noticed on one dive, in order.
pub type Attention { pub readonly noticed: List<Wonder>, paid: Map<Wonder, Int> }

pub fn Attention.new() -> Attention { Attention { noticed: [], paid: Map() } }

// How near she is to noticing a wonder, from 0 to 1.
pub fn Attention.progress(self, wonder: Wonder) -> F64 {
  min(F64(@paid.get(wonder) else 0) / F64(wonder.effort()), 1.0)
}

pub fn Attention.step(edit self, dive: Dive) {
  // She notices only what's near her, and only with birds at work in the right sense.
  claim every wonder: Wonder {
    if not wonder.is_in_range(dive) or dive.working.at(wonder.sense) == 0 {
      @noticed.has(wonder) == old @noticed.has(wonder)
    }
  }

  for wonder in Wonder.all {
    work = dive.working.useful(wonder.sense)
    if work == 0 or not wonder.is_in_range(dive) or @noticed.has(wonder) { continue }
    paid = (@paid.get(wonder) else 0) + work
    @paid[wonder] = paid
    if paid >= wonder.effort() { @noticed.push(wonder) }
  }
}
