// Passing time and dragging, for a game or for the scene that holds one.
import ../easing { ease }
import ../game { Game }
import ../herding/body { hollow_of }
import ../rules/chambers { Chamber }
import ../scene { Scene }
import ../vector { Vector, at }

pub trait Playable {
  tick(edit self)
  press_at(edit self, spot: Vector)
  move_to(edit self, spot: Vector)
}

pub Game is Playable {
  fn tick(edit self) { @step() }
  fn move_to(edit self, spot: Vector) { @point_at(spot, none) }

  fn press_at(edit self, spot: Vector) {
    @land_at(spot, none)
    @close_hand()
  }
}

pub Scene is Playable {
  fn tick(edit self) { @step() }
  fn move_to(edit self, spot: Vector) { @answer(:point(spot, none)) }
  fn press_at(edit self, spot: Vector) { @answer(:press(spot, none)) }
}

pub fn take_a_tick<T: Playable>(edit played: T) { played.tick() }

pub fn pass<T: Playable>(edit played: T, ticks: Int) {
  for _ in 0..ticks { played.tick() }
}

// Holds on a chamber for 0.75 s, and then drags in a straight line for `ticks`, without letting go.
// The pointer lands `jerk` units to one side, and is heard once in each frame. `step` takes each
// tick of the drag.
pub fn drag<T: Playable>(
  edit played: T,
  to: Chamber,
  ticks: Int,
  from: Chamber = :chest,
  is_eased: Bool = false,
  jerk: F64 = 0.0,
  ticks_a_frame: Int = 1,
  step: fn(edit T) = take_a_tick,
) {
  (start, end) = (hollow_of(from).middle(), hollow_of(to).middle())
  played.press_at(start + at(jerk, 0.0))
  played.move_to(start)
  pass(edit played, 45)
  frames = ticks / ticks_a_frame
  for frame in 1..=frames {
    part = F64(frame) / F64(frames)
    played.move_to(start.toward(end, if is_eased { ease(part, 0.0, 1.0) } else { part }))
    for _ in 0..ticks_a_frame { step(edit played) }
  }
}
