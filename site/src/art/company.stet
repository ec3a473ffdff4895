// Those who swim with her: Button the seal, Nana when she's remembered, and a distant whale.
import browser
import ../easing { ease }
import ../rules/dive { Dive }
import ../rules/places { memory_work }
import ../scene { Scene }
import ../stage { Pose, Stage }
import ../vector { Vector, at }
import ./byways { draw_trail }
import ./colour { gold, plumage }
import ./cutout { dots, draw_cutout, eye, line, shape }
import ./outlook { Outlook }
import ./paper { Pen, disc, faded, placed, quirk, strip_through }

const seal = [
  shape(
    0x66809b,
    "M-118 8 C-140 -16 -164 -28 -182 -24 C-176 -8 -166 4 -156 10 C-168 18 -176 28 -178 42 C-158 44 -136 32 -118 18 Z",
  ).hinged(-120, 12, 0.25),
  shape(
    0x8ca7bf,
    "M-130 4 C-90 -30 -30 -54 40 -48 C70 -46 84 -62 112 -58 C136 -54 144 -40 158 -32 C168 -22 160 -4 140 0 C116 6 104 24 70 38 C10 60 -80 40 -130 18 Z",
  ),
  line(0xdfe9ee, 17, "M-64 26 Q30 52 92 14"),
  dots(0x66809b, 9, [(-70, -8), (-44, -24), (-28, -4), (-4, -30), (20, -14), (44, -32)]),
  line(0xe8573f, 10, "M74 -50 Q72 -12 100 16"),
  shape(0x66809b, "M52 12 C50 46 24 72 -8 76 C-6 52 6 28 24 10 Z").hinged(38, 12, 0.3),
  dots(0x1f2145, 13, [(122, -34), (158, -27)]),
  dots(0xffffff, 4, [(124, -37)]),
  line(0x1f2145, 2, "M156 -14 Q146 -6 136 -13"),
  line(0xfff6e3, 2, "M140 -19 L114 -15 M140 -16 L118 -5"),
]

const nana = [
  line(0xd9a077, 19, "M-110 0 L-176 -14 L-198 -6").hinged(-50, 4, -0.2),
  line(0xe6d3b8, 38, "M-50 4 L-116 -2").hinged(-50, 4, -0.2),
  line(0xf0bd8e, 20, "M-110 18 L-178 20 L-198 32").hinged(-50, 8, 0.2),
  line(0xfff6e3, 40, "M-50 8 L-116 18").hinged(-50, 8, 0.2),
  line(0xd9a077, 16, "M50 10 L20 62 L-28 72").hinged(50, 10, -0.15),
  shape(0xfff6e3, "M84 -24 C50 -46 -10 -44 -56 -28 C-84 -16 -82 32 -54 38 C0 54 60 44 88 10 Z"),
  dots(0xff9fbd, 9, [
    (-54, -6), (-48, 22), (-4, -22), (2, 8), (0, 34), (26, -8), (30, 24), (50, -24),
  ]),
  line(0xff9fbd, 11, "M-26 -32 Q-18 6 -28 39"),
  shape(
    0xf0bd8e,
    "M76 -30 C76 -76 146 -82 152 -38 L162 -22 L152 -18 C152 8 130 16 108 12 C88 8 76 -8 76 -30 Z",
  ),
  shape(
    0xeceaf4,
    "M150 -50 C126 -58 108 -46 100 -28 L84 -6 C68 -20 68 -46 76 -56 C42 -62 54 -106 82 -98 C94 -94 98 -84 98 -76 C120 -84 144 -72 150 -50 Z",
  ),
  dots(0xee9577, 16, [(124, -16)]),
  line(0x1f2145, 3, "M128 -34 Q135 -42 143 -34 M134 -5 Q141 0 149 -7"),
]

const swimming_arm = [
  line(0xf0bd8e, 17, "M90 40 L112 54 L168 46 L184 38").hinged(56, 12, 0.14),
  line(0xf3e4cb, 25, "M56 12 L100 46").hinged(56, 12, 0.14),
]

const beckoning_arm = [
  line(0xf0bd8e, 17, "M122 60 L182 66 L198 58").hinged(122, 60, 0.6),
  line(0xf0bd8e, 17, "M90 40 L122 60"),
  line(0xf3e4cb, 25, "M56 12 L100 46"),
]

pub const whale = [
  shape(
    0x8f7fd9,
    "M66 -6 C78 -12 82 -26 78 -40 C90 -34 94 -26 94 -20 C102 -24 110 -22 116 -18 C104 -4 90 8 68 10 Z",
  ).hinged(68, 2, 0.08),
  shape(
    0x8f7fd9,
    "M-104 -2 C-98 -30 -40 -36 4 -24 L20 -27 L24 -18 C44 -12 58 -6 72 -8 V9 C40 32 -10 36 -44 30 C-76 26 -100 14 -104 -2 Z",
  ),
  line(0xe2d8ff, 2, "M-101 2 Q-74 8 -56 2 M-92 11 Q-66 20 -40 17 M-78 20 Q-58 27 -36 24"),
  shape(0xc7b2ff, "M-36 12 C-28 38 -8 54 12 56 C4 38 -6 22 -18 10 Z").hinged(-26, 12, 0.1),
  dots(0x1f2145, 4, [(-52, -4)]),
]

// Button keeps a little way off until the dive ends, and then slips under her to carry her up.
pub fn draw_seal(pen: Pen, scene: Scene, look: Outlook, pose: Pose) {
  risen = F64(scene.game.dive.ticks_risen)
  carrying = if scene.act == :diving { ease(risen, 0.0, 70.0) } else { 1.0 - look.submersion }
  wander = at((look.seconds * 0.4).sin() * 26.0, (look.seconds * 0.9).sin() * 9.0)
  beside = look.stage.spot(at(-540.0, 150.0), at(-265.0, 170.0)) + wander
  position = beside.toward(pose.to_stage(at(-60.0, 150.0)), carrying)
  size = if look.stage.is_tall { 0.75 + 0.45 * carrying } else { 0.9 + 0.3 * carrying }
  placed(pen, position, turn: pose.tilt, size: size, () => draw_cutout(pen, seal, look.seconds))
}

// Where Nana is, and how wide she's drawn. That's negative once she has turned to face the diver.
data Berth { position: Vector, width: F64 }

// Small windows have no way past the diver's head that's clear of the panels. So to go ahead, Nana
// folds edge on and unfolds there.
fn berth_of(scene: Scene, stage: Stage) -> Berth {
  bob = at(0.0, scene.seconds().sin() * 8.0)
  width = ease((scene.animation.nanas_lead - 0.5).abs(), 0.0, 0.5)
  if scene.animation.nanas_lead < 0.5 {
    return Berth { position: stage.spot(at(-290.0, -222.0), at(196.0, -340.0)) + bob, width }
  }

  ahead = stage.spot(at(min(stage.width / 2.0 - 200.0, 640.0), -140.0), at(196.0, -290.0))
  Berth { position: ahead + bob, width: if stage.is_tall { width } else { -width } }
}

pub fn draw_nana(pen: Pen, scene: Scene, look: Outlook) {
  berth = berth_of(scene, look.stage)
  draw_trail(pen, scene, look, berth.position)
  faded(pen, ease(scene.animation.vigour(:memory), 0.0, 0.2), () => {
    placed(pen, berth.position, () => {
      pen.scale(berth.width, 1)
      pen.rotate(look.stage.swimming_pose().tilt)
      draw_sparks(pen, look.seconds)
      draw_cutout(pen, nana, look.seconds)
      if scene.game.dive.offer() is none {
        draw_cutout(pen, swimming_arm, look.seconds)
      } else {
        draw_cutout(pen, beckoning_arm, look.seconds * 2.5)
      }
    })
  })
}

fn draw_sparks(pen: Pen, seconds: F64) {
  for radius in [165.0, 130.0] {
    faded(pen, 0.16, () => disc(pen, plumage(:memory), at(20.0, -6.0), radius))
  }

  for spark in 0..24 {
    age = (seconds * 0.2 + quirk(spark, 1)).floor_mod(1.0)
    spot = at(120.0 - age * 420.0, (quirk(spark, 2) - 0.5) * 190.0)
    disc(pen, gold, spot, 18.0 * age * (1.0 - age))
  }
}

// The whale shows for as long as she listens, and its song winds down to her ear.
pub fn draw_whale(pen: Pen, scene: Scene, look: Outlook, ear: Vector) {
  position = look.stage.spot(at(570.0, -270.0), at(170.0, -480.0))
    + at(0.0, (look.seconds * 0.5).sin() * 12.0)
  faded(pen, scene.animation.vigour(:ears) * 0.85, () => {
    for strand in 0..3 {
      strip_through(
        pen,
        plumage(:ears),
        3.0,
        song_line(position - at(150.0, 0.0), ear, look.seconds, F64(strand)),
      )
    }

    placed(pen, position, turn: -0.1, size: 1.6, () => draw_cutout(pen, whale, look.seconds * 0.5))
  })
}

// At the end of the last memory the whales come back, and follow her most of the way up.
pub fn draw_homecoming(pen: Pen, scene: Scene, look: Outlook) {
  arrival = homecoming(scene.game.dive)
  faded(pen, arrival * ease(look.submersion, 0.3, 0.8) * 0.7, () => {
    for index, (across, down, size) in [
      (0.16, 0.17, 2.2), (0.42, 0.2, 1.1), (0.8, 0.15, 1.8), (0.44, 0.68, 2.0),
    ] {
      swell = at((1.0 - arrival) * 160.0, (look.seconds * 0.5 + F64(index)).sin() * 14.0)
      position = at(look.stage.width * across, look.stage.height * down) + swell
      placed(
        pen,
        position,
        size: size,
        () => draw_cutout(pen, whale, look.seconds * 0.5 + F64(index)),
      )
    }
  })
}

// This rises from 0 to 1 during the last line of the last memory.
pub fn homecoming(dive: Dive) -> F64 {
  if dive.place == :doorstep {
    ease(F64(dive.recalled) / F64(memory_work), 0.64, 0.85)
  } else {
    0.0
  }
}

fn song_line(from: Vector, to: Vector, seconds: F64, strand: F64) -> List<Vector> {
  sideways = (to - from).quarter_turn().with_length(150.0)
  List.filled_by(41, step => {
    part = F64(step) / 40.0
    from.toward(to, part) + sideways * (
      part * (1.0 - part) * (part * (11.0 + strand * 3.0) - seconds * 2.5 + strand * 2.0).sin()
    )
  })
}
