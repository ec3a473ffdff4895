// How one bird flies. Speeds are in the body's units for each tick.
import ../rules/chambers { Chamber, Depth }
import ../vector { Vector }
import ./body { Hollow, hollow_of }

const top_speed = 7.0
const travel_speed = 3.4
const circling_speed = 0.55
const wall_margin = 4.0

// This near to the hand, it's only drawn gently, so that a handful has room to flutter.
const slack = 30.0

pub data Bird {
  position: Vector,
  velocity: Vector = Vector {},
  // It never leaves its hollow, except into a neighbouring one where the two overlap.
  hollow: Hollow = :chest,
  // Where it goes when it's left alone.
  home: Chamber = :chest,
  is_held: Bool = false,
  // A startled bird takes no notice of the hand for this many ticks.
  fright: Size = 0,
}

// A bird rests in the hand, in her chest, and all the way to the chamber that it was sent to.
pub spec fn Bird.is_resting(self) -> Bool {
  @is_held or @hollow == :chest or @hollow.is_path() or @hollow != hollow_of(@home)
}

// A bird works once it has reached its home. Until then it counts as resting.
pub fn Bird.post(self) -> Chamber {
  claim result == :chest or hollow_of(result) == @hollow

  if @hollow == hollow_of(@home) { @home } else { :chest }
}

// The velocity that takes it to `spot`, which is in or near the hollow `goal`.
pub fn Bird.course_to(edit self, goal: Hollow, spot: Vector, depth: Depth) -> Vector {
  next = @hollow.next_toward(goal)
  if next.gap_to(@position, depth) <= -wall_margin { @hollow = next }
  if @hollow == goal {
    way = spot - @position
    return (way - way.limited_to(slack) * 0.7) * 0.14
      + way.quarter_turn().with_length(circling_speed)
  }

  (@hollow.next_toward(goal).spine_near(@position) - @position).with_length(top_speed)
}

// Left alone, it flies home and circles there.
pub fn Bird.course_home(edit self, depth: Depth) -> Vector {
  home = hollow_of(@home)
  if @hollow != home {
    return @course_to(home, home.middle(), depth).limited_to(travel_speed * @pace(depth))
  }

  outward = @position - home.spine_near(@position)
  outward.quarter_turn().with_length(circling_speed) - outward * (0.28 / home.radius_at(depth))
}

// A path slows it down as much as the path has narrowed.
fn Bird.pace(self, depth: Depth) -> F64 {
  if @hollow.is_path() { @hollow.fold(depth) } else { 1.0 }
}

// Eases toward the wanted velocity.
pub fn Bird.fly(edit self, wanted: Vector, depth: Depth) {
  limit = top_speed * @pace(depth)
  @velocity = @velocity.toward(wanted, if @fright > 0 { 0.03 } else { 0.16 }).limited_to(limit)
  @position = @hollow.confine(@position + @velocity, depth, wall_margin)
  @fright = max(@fright - 1, 0)
}

pub fn Bird.startle(edit self, direction: Vector) {
  @velocity = direction * top_speed
  @is_held = false
  @fright = 24
}
