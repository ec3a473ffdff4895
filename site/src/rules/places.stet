// The five places, and what it costs to reach each one.
import json { Json }
import ./breath { mean_life, ticks_per_second }
import ./chambers { Chamber, Depth }

// Costs are in birds, so a swim of 70 takes the whole lives of seventy average birds. A net lies
// `net_after` birds along the way, and has `knots` birds' worth of work in it.
pub table Place | depth: Depth | swim: Int | net_after: Int | knots: Int {
  garden        | 600          | 70        | 0              | 0
  chapel        | 1400         | 100       | 42             | 4
  wreck         | 2200         | 130       | 90             | 5
  lanterns      | 3100         | 155       | 52             | 6
  doorstep      | 4000         | 175       | 124            | 7
}

pub Place is Json

// A memory takes eighteen seconds, if it has enough birds.
pub const memory_work = 18 * ticks_per_second * Chamber.memory.enough

pub fn Place.swim_work(self) -> Int { @swim * mean_life }
pub fn Place.net_position(self) -> Int { @net_after * mean_life }
pub fn Place.net_work(self) -> Int { @knots * mean_life }

pub fn Place.next(self) -> Place? { Place.all.get(Int(self) + 1) }
