// The player's hand. Speeds are in the body's units for each tick.
import ../rules/chambers { Chamber, Depth }
import ../rules/heart { Roughness }
import ../vector { Vector }
import ./body { Hollow, chamber_under, hollow_of }

// A cupped hand that moves any faster than this is being rough.
const gentle_speed = 10.0
const cupped_glide_speed = 3.6
const open_glide_speed = 18.0

// A bird that falls this far behind a rough hand gives up, and goes back to her chest.
const reach = 180.0

// The most birds that the hand will take.
pub table Handful | birds: Int | next: Handful {
  large           | 40         | :medium
  medium          | 15         | :small
  small           | 5          | :large
}

pub data Hand {
  position: Vector = Vector { x: -40.0, y: 190.0 },
  target: Vector = Vector { x: -40.0, y: 190.0 },
  velocity: Vector = Vector {},
  // The chamber whose tag the pointer is on.
  tag: Chamber? = none,
  // A hand that the keyboard has sent somewhere glides there, at a pace that birds can follow.
  is_gliding: Bool = false,
  is_cupped: Bool = false,
  // The size that was chosen when it last closed.
  handful: Handful = :large,
  // Whether it has been rough since it last closed.
  has_been_rough: Bool = false,
  // It takes working birds only from the chamber where it closed, so it can pass over the others.
  closed_over: Chamber? = none,
  // If it closed on that chamber's tag, this is the way from there to the chamber's middle.
  way_in: Vector = Vector {},
}

pub fn Hand.follow(edit self, pointer: Vector, tag: Chamber? = none) {
  @target = pointer
  @tag = tag
  @is_gliding = false
}

// A finger can land anywhere, and getting there isn't rough.
pub fn Hand.jump_to(edit self, pointer: Vector, tag: Chamber? = none) {
  @follow(pointer, tag: tag)
  @position = pointer
}

pub fn Hand.glide_to(edit self, chamber: Chamber) {
  @target = hollow_of(chamber).middle()
  @tag = none
  @is_gliding = true
}

// Where the player means it to be. It trails a little behind a pointer, which is the truer guide.
pub fn Hand.aim(self) -> Vector {
  if @is_gliding { @position } else { @target }
}

pub fn Hand.chamber(self, depth: Depth) -> Chamber? { chamber_under(@aim(), depth, tag: @tag) }

pub fn Hand.has_arrived(self) -> Bool { @position.distance_to(@target) < 1.0 }

// Birds follow a calm hand however far behind they are, and a glide is always calm.
pub fn Hand.has_left_behind(self, spot: Vector) -> Bool {
  @has_been_rough and spot.distance_to(@position) > reach
}

pub fn Hand.is_gathering_in(self, chamber: Chamber) -> Bool {
  @is_cupped and @closed_over == chamber
}

// How far its call has to carry to a bird of the chamber where it closed. From a tag it also calls
// as if it had closed on the chamber's middle, since going there and back would be rough.
pub fn Hand.calling_distance(self, spot: Vector) -> F64 {
  min(spot.distance_to(@position), spot.distance_to(@position + @way_in))
}

pub fn Hand.close(edit self, handful: Handful, depth: Depth) {
  @is_cupped = true
  @handful = handful
  @has_been_rough = false
  @closed_over = @chamber(depth)
  @way_in = if @tag is some(tag) and @closed_over == tag {
    hollow_of(tag).middle() - @aim()
  } else {
    Vector {}
  }

  // How fast it came while it was open doesn't count as rough.
  @velocity = Vector {}
}

pub fn Hand.move(edit self, depth: Depth) {
  claim @has_been_rough == (old @has_been_rough or @roughness() > 0)

  way = @target - @position
  @velocity = if not @is_gliding {
    way * 0.3
  } else if @is_cupped {
    way.limited_to(cupped_glide_speed * Hollow.waist.fold(depth))
  } else {
    way.limited_to(open_glide_speed)
  }

  @position += @velocity
  if @roughness() > 0 { @has_been_rough = true }
}

// An open hand can hurry as much as it likes.
pub fn Hand.roughness(self) -> Roughness {
  if not @is_cupped { return 0 }
  ((@velocity.length() - gentle_speed) * 20.0).to_int_clamped(0, 5_00)
}

test "only a hand that's both cupped and fast is rough" {
  is_cupped = each(true, false)
  distance = each(20.0, 200.0)
  var hand = Hand { is_cupped }
  hand.follow(hand.position + Vector { x: distance })
  hand.move(0)
  expect (hand.roughness() > 0) == (is_cupped and distance == 200.0)
}

test "a steady drag turns rough at about six hundred units a second" {
  units_a_second = each(570.0, 630.0)
  var hand = Hand { is_cupped: true }
  for _ in 0..30 {
    hand.follow(hand.target + Vector { x: units_a_second / 60.0 })
    hand.move(0)
  }

  expect (hand.roughness() > 0) == (units_a_second > 600.0)
}
