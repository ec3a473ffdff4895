// The hollows of the diver's body, in which the birds fly. The middle of her chest is the origin,
// and she faces along x.
import ../rules/chambers { Chamber, Depth, chamber_percent, path_percent }
import ../vector { Vector, at }

// How far outside a chamber the hand can be, and still count as being over it.
const aim_margin = 26.0

// A hollow is every point within `radius` of a line. They form a tree, with the chest at its root.
pub table Hollow | from: Vector      | to: Vector        | radius: F64 | parent: Hollow {
  chest          | at(-60.0, 0.0)    | at(40.0, 0.0)     | 76.0        | :chest
  waist          | at(-95.0, 2.0)    | at(-270.0, 10.0)  | 22.0        | :chest
  legs           | at(-275.0, 10.0)  | at(-355.0, 15.0)  | 43.0        | :waist
  upper_arm      | at(56.0, 34.0)    | at(180.0, 150.0)  | 18.0        | :chest
  forearm        | at(180.0, 150.0)  | at(368.0, 156.0)  | 17.0        | :upper_arm
  fingers        | at(372.0, 156.0)  | at(388.0, 156.0)  | 33.0        | :forearm
  neck           | at(76.0, -4.0)    | at(176.0, -26.0)  | 22.0        | :chest
  throat         | at(176.0, -26.0)  | at(262.0, -28.0)  | 19.0        | :neck
  cheek          | at(262.0, -28.0)  | at(324.0, -98.0)  | 15.0        | :throat
  eyes           | at(328.0, -106.0) | at(328.0, -106.0) | 38.0        | :cheek
  jaw            | at(246.0, -28.0)  | at(246.0, -98.0)  | 13.0        | :throat
  ears           | at(246.0, -104.0) | at(246.0, -104.0) | 30.0        | :jaw
  nape           | at(176.0, -26.0)  | at(188.0, -190.0) | 13.0        | :neck
  memory         | at(188.0, -200.0) | at(188.0, -200.0) | 32.0        | :nape
}

pub table hollow_of(chamber: Chamber) -> Hollow {
  :chest   => :chest
  :legs    => :legs
  :fingers => :fingers
  :eyes    => :eyes
  :ears    => :ears
  :memory  => :memory
}

pub fn Hollow.is_path(self) -> Bool {
  claim result == every chamber: Chamber { hollow_of(chamber) != self }

  self is not (:chest | :legs | :fingers | :eyes | :ears | :memory)
}

pub fn Hollow.middle(self) -> Vector { @from.toward(@to, 0.5) }

// Its width at this depth, as a fraction of its width at the surface.
pub fn Hollow.fold(self, depth: Depth) -> F64 {
  F64(if @is_path() { path_percent(depth) } else { chamber_percent(depth) }) / 100.0
}

pub fn Hollow.radius_at(self, depth: Depth) -> F64 { @radius * @fold(depth) }

// The nearest point of the line down its middle.
pub fn Hollow.spine_near(self, point: Vector) -> Vector {
  along = @to - @from
  if along.dot(along) == 0.0 { return @from }
  @from + along * ((point - @from).dot(along) / along.dot(along)).clamp(0.0, 1.0)
}

// How far outside the hollow a point is. It's negative for a point inside.
pub fn Hollow.gap_to(self, point: Vector, depth: Depth) -> F64 {
  point.distance_to(@spine_near(point)) - @radius_at(depth)
}

// The nearest point that's at least `margin` inside the hollow.
pub fn Hollow.confine(self, point: Vector, depth: Depth, margin: F64) -> Vector {
  spine = @spine_near(point)
  spine + (point - spine).limited_to(@radius_at(depth) - margin)
}

// The next hollow on the way to `goal`.
pub fn Hollow.next_toward(self, goal: Hollow) -> Hollow {
  if self == goal { return goal }
  var step = goal
  while step != :chest {
    if step.parent == self { return step }
    step = step.parent
  }

  @parent
}

// The chamber that a hand at this point is over, if any. A tag that's there stands for its own
// chamber, except inside another's walls.
pub fn chamber_under(point: Vector, depth: Depth, tag: Chamber? = none) -> Chamber? {
  nearest = try Chamber.all.min_by(chamber => hollow_of(chamber).gap_to(point, depth))
  gap = hollow_of(nearest).gap_to(point, depth)
  if gap > 0.0 and tag is not none { return tag }
  if gap < aim_margin { nearest } else { none }
}

// Where birds go to follow a hand at this point.
pub fn hollow_near(point: Vector, depth: Depth) -> Hollow {
  Hollow.all.min_by(hollow => hollow.gap_to(point, depth)) else panic("she has hollows")
}
