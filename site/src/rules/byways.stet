// The byways that lead off her route, and the keepsake that Nana hid at the end of each.
import json { Json }
import ./breath { mean_life, ticks_per_second }
import ./chambers { Chamber, Work }
import ./places { Place }

// Nana can show her a byway for this far before she passes it, and after.
const range = 14 * mean_life

// A keepsake's knot takes ten seconds, if it has enough pairs of birds. That's ten birds' worth.
pub const enough_pairs = 10
pub const knot_work = 10 * ticks_per_second * enough_pairs

// A keepsake's byway is `after` birds' worth of swimming from the start, and takes `price` birds in
// all. Each pair that works at it has one bird in her fingers and one in its `sense`.
pub table Keepsake | place: Place | sense: Chamber | after: Int | price: Int {
  goggles          | :garden      | :eyes          | 18         | 50
  whistle          | :garden      | :ears          | 50         | 70
  glass            | :chapel      | :eyes          | 22         | 50
  tuning_fork      | :chapel      | :ears          | 72         | 70
  compass          | :wreck       | :eyes          | 36         | 60
  mouth_organ      | :wreck       | :ears          | 110        | 70
  jam_jar          | :lanterns    | :eyes          | 30         | 40
  music_box        | :lanterns    | :ears          | 120        | 60
  door_key         | :doorstep    | :eyes          | 60         | 40
  conch            | :doorstep    | :ears          | 150        | 40
}

pub Keepsake is Json

// No byway is in range at the start, at a net or at the place, and no two are in range at once.
claim every keepsake: Keepsake {
  place = keepsake.place
  [0, place.net_position(), place.swim_work()].all(swum => not keepsake.is_near(place, swum))
    and every other: Keepsake {
      other == keepsake or other.place != place or (other.after - keepsake.after).abs() > 28
    }
}

pub fn keepsakes_of(place: Place) -> List<Keepsake> {
  Keepsake.all.filter(keepsake => keepsake.place == place)
}

pub fn Keepsake.is_near(self, place: Place, swum: Int) -> Bool {
  @place == place and @after * mean_life - range <= swum <= @after * mean_life + range
}

// The swim from her route to the keepsake.
pub fn Keepsake.way_out(self) -> Int {
  claim 2 * result == (@price - 10) * mean_life

  @price * mean_life / 2 - knot_work
}

// One trip down a byway.
pub type Detour {
  pub readonly keepsake: Keepsake,
  pub readonly swum_out: Int = 0,
  // One unit is the work of one pair for one tick.
  pub readonly loosened: Int = 0,
  pub readonly has_turned: Bool = false,
  pub readonly swum_back: Int = 0,
}
  claim 0 <= @swum_back <= @swum_out <= @keepsake.way_out() and 0 <= @loosened <= knot_work
  claim if @loosened > 0 { @swum_out == @keepsake.way_out() }
  claim if not @has_turned { @swum_back == 0 and @loosened < knot_work }

pub fn Detour.new(keepsake: Keepsake) -> Detour { Detour { keepsake } }

pub fn Detour.distance_from_route(self) -> Int { @swum_out - @swum_back }

pub fn Detour.is_at_keepsake(self) -> Bool { not @has_turned and @swum_out == @keepsake.way_out() }
pub fn Detour.has_freed_keepsake(self) -> Bool { @loosened == knot_work }
pub fn Detour.is_over(self) -> Bool { @has_turned and @swum_back == @swum_out }

// The work that's still to be done before she's back on her route.
pub fn Detour.to_do(self) -> Int {
  if @has_turned { return @distance_from_route() }
  2 * @keepsake.way_out() - @swum_out + 2 * (knot_work - @loosened)
}

// How much of the trip is behind her.
pub fn Detour.percent_done(self) -> Int {
  done = @swum_out + 2 * @loosened + @swum_back
  done * 100 / max(done + @to_do(), 1)
}

pub fn Detour.turn_round(edit self) { @has_turned = true }

// The next three restate Detour.step, with bare numbers in place of way_out, enough_pairs and
// knot_work. Keep them apart from it. If they shared its parts, a slip in one would change the
// claim along with the code, and the proof would still pass.

// The kicks of one tick that get her anywhere. All do, as far as the keepsake or her route.
pub spec fn useful_kicks(work: Work, detour: Detour) -> Int {
  way_out = (detour.keepsake.price - 10) * mean_life / 2
  min(
    work.legs,
    if detour.has_turned { detour.swum_out - detour.swum_back } else { way_out - detour.swum_out },
  )
}

// The pairs of one tick that loosen anything. Up to ten do, at a keepsake that she hasn't left.
pub spec fn useful_pairs(work: Work, detour: Detour) -> Int {
  is_there =
    not detour.has_turned and 2 * detour.swum_out == (detour.keepsake.price - 10) * mean_life
  pairs = min(min(work.fingers, work.at(detour.keepsake.sense)), 10)
  if is_there { min(pairs, 10 * 600 - detour.loosened) } else { 0 }
}

// Whether a tick's work has got her just as far along a byway as it should.
pub spec fn has_gone_on_by(work: Work, was: Detour, now: Detour) -> Bool {
  kicks = useful_kicks(work, was)
  now.keepsake == was.keepsake
    and now.swum_out == was.swum_out + if was.has_turned { 0 } else { kicks }
    and now.swum_back == was.swum_back + if was.has_turned { kicks } else { 0 }
    and now.loosened == was.loosened + useful_pairs(work, was)
    and now.has_turned == (was.has_turned or now.loosened == 10 * 600)
}

pub fn Detour.step(edit self, work: Work) {
  claim has_gone_on_by(work, old self, self)

  if @has_turned {
    @swum_back += min(work.legs, @distance_from_route())
  } else if @is_at_keepsake() {
    pairs = min(min(work.fingers, work.at(@keepsake.sense)), enough_pairs)
    @loosened = min(@loosened + pairs, knot_work)
    @has_turned = @loosened == knot_work
  } else {
    @swum_out += min(work.legs, @keepsake.way_out() - @swum_out)
  }
}
