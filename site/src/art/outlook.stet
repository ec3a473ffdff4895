// How the sea looks to her in one frame.
import ../animation { submersion }
import ../easing { ease }
import ../rules/places { Place }
import ../rules/wonders { range }
import ../scene { Scene }
import ../stage { Stage }
import ../vector { at }
import ./colour { Colour, rgb }

pub data Palette { light: Colour, dark: Colour, sand: Colour, leaves: [Colour; 4] }

pub fn palette(light: Int, dark: Int, sand: Int, leaves: [Int; 4]) -> Palette {
  [a, b, c, d] = leaves
  Palette {
    light: rgb(light),
    dark: rgb(dark),
    sand: rgb(sand),
    leaves: [rgb(a), rgb(b), rgb(c), rgb(d)],
  }
}

pub table palette_of(place: Place) -> Palette {
  :garden   => palette(0x63d2c6, 0x177e96, 0xf2d492, [0x4fb86b, 0xff8a70, 0xc6e06a, 0xf7a8c9])
  :chapel   => palette(0x6cc4a0, 0x14595e, 0xb99a63, [0xe0a838, 0xe86f4c, 0x8fb843, 0xb57edc])
  :wreck    => palette(0x48a9dc, 0x173f7c, 0xc9a98c, [0xff7f6b, 0xffc04d, 0x53d1b6, 0xf08fc0])
  :lanterns => palette(0x5b4fb8, 0x171445, 0x634a91, [0x4ff0d2, 0xff7ac8, 0x7fb2ff, 0xffe27a])
  :doorstep => palette(0x2c6cc0, 0x0a1a48, 0x4a6aa3, [0xf5e6d0, 0xff9a76, 0x6fd3ea, 0xc3a0f5])
}

pub data Outlook {
  stage: Stage,
  place: Place,
  palette: Palette,
  seconds: F64,
  submersion: F64,
  // From 0 for a grey, folded sea to 1 for a coloured, open one.
  sight: F64,
  // How far the seabed has moved past her.
  travelled: F64,
  waterline: F64,
}

pub fn Outlook.new(scene: Scene, stage: Stage) -> Outlook {
  dive = scene.game.dive
  submersion = submersion(scene)
  at_her_chin = stage.floating_pose().to_stage(at(300.0, 30.0)).y
  overhead = 60.0 - F64(dive.depth()) * 0.4
  Outlook {
    stage,
    place: dive.place,
    palette: palette_of(dive.place),
    seconds: scene.seconds(),
    submersion,
    // She needs no birds to see while her head is in the air.
    sight: max(scene.animation.vigour(:eyes), 1.0 - submersion),
    travelled: distance_on(stage, dive.swum),
    waterline: at_her_chin + (max(overhead, -160.0) - at_her_chin) * submersion,
  }
}

// How far this much swimming carries her. A wonder is on the stage for just as long as it's in
// range.
pub fn distance_on(stage: Stage, swimming: Int) -> F64 {
  F64(swimming) / F64(range) * (stage.width / 2.0 + 40.0)
}

// The sea unfolds outward from her eyes.
pub fn Outlook.sight_at(self, x: F64) -> F64 {
  remoteness = min((x / @stage.width - 0.7).abs(), 0.7)
  ease(@sight, remoteness * 0.5, 0.6 + remoteness * 0.5)
}

// How far the seabed and its wonders have dropped away as she rises.
pub fn Outlook.fall(self) -> F64 { (1.0 - @submersion) * 1000.0 }

// The height of the seabed, which slopes down ahead of her.
pub fn Outlook.ground(self, x: F64) -> F64 {
  clearance = if @stage.is_tall { 190.0 } else { 140.0 }
  @stage.height - clearance + (x - @stage.width / 2.0) * 0.05 + @fall()
}
