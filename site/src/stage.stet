// Where things stand in a window of any shape. In a tall window she dives head first.
import ./animation { submersion }
import ./scene { Scene }
import ./vector { Vector, at }

// The size is in the picture's own units, each of which is `scale` pixels.
pub data Stage { width: F64, height: F64, scale: F64, is_tall: Bool }

pub fn Stage.new(width: Int, height: Int) -> Stage {
  (across, down) = (F64(max(width, 1)), F64(max(height, 1)))
  is_tall = down > across * 1.1
  scale = if is_tall {
    min(across / 720.0, down / 1480.0)
  } else {
    min(across / 1500.0, down / 980.0)
  }

  Stage { width: across / scale, height: down / scale, scale, is_tall }
}

// A point that's measured from the middle, in one way for a wide window and another for a tall one.
pub fn Stage.spot(self, wide: Vector, tall: Vector) -> Vector {
  at(@width, @height) * 0.5 + if @is_tall { tall } else { wide }
}

// Where the middle of her chest is, and how far she's tipped forward.
pub data Pose { origin: Vector, tilt: F64 }

pub fn Pose.to_stage(self, in_body: Vector) -> Vector { @origin + in_body.rotated(@tilt) }
pub fn Pose.to_body(self, on_stage: Vector) -> Vector { (on_stage - @origin).rotated(-@tilt) }

pub fn Stage.swimming_pose(self) -> Pose {
  Pose {
    origin: @spot(at(-90.0, -50.0), at(-50.0, -70.0)),
    tilt: if @is_tall { 1.2 } else { 0.14 },
  }
}

pub fn Stage.floating_pose(self) -> Pose {
  Pose {
    origin: @spot(at(-30.0, -20.0), at(-130.0, 60.0)),
    tilt: if @is_tall { -0.5 } else { -0.28 },
  }
}

pub fn Stage.pose(self, scene: Scene) -> Pose {
  (floating, swimming, under) = (@floating_pose(), @swimming_pose(), submersion(scene))
  bob = at(0.0, (scene.seconds() * 0.9).sin() * (7.0 - 4.0 * under))
  Pose {
    origin: floating.origin.toward(swimming.origin, under) + bob,
    tilt: floating.tilt + (swimming.tilt - floating.tilt) * under,
  }
}
