// The five places that Nana loved. Each stands on the seabed at the origin.
import browser
import ../rules/places { Place }
import ../scene { Scene }
import ../vector { at }
import ./colour { cream, gold }
import ./company { homecoming }
import ./cutout { Piece, dots, draw_cutout, line, shape }
import ./outlook { Outlook, distance_on }
import ./paper { Pen, cut, disc, faded, placed }

pub fn draw_landmark(pen: Pen, scene: Scene, look: Outlook) {
  dive = scene.game.dive
  to_go = distance_on(look.stage, dive.place.swim_work() - dive.swum)
  x = look.stage.spot(at(530.0, 0.0), at(150.0, 0.0)).x + to_go
  if x > look.stage.width + 400.0 { return }

  // She can remember its colours, even with her eyes shut.
  sight = max(look.sight, scene.animation.vigour(:memory))
  size = if look.stage.is_tall { 0.8 } else { 1.0 }
  placed(pen, at(x, look.ground(x) + 14.0), size: size, () => {
    draw_cutout(pen, landmark_of(dive.place), look.seconds * 0.5, sight: sight)
    if dive.place == :wreck { draw_boats_name(pen, sight) }
    if dive.place == :doorstep { draw_her_stone(pen, homecoming(dive)) }
  })
}

fn draw_boats_name(pen: Pen, sight: F64) {
  pen.rotate(0.13)
  pen.font = "bold 25px Georgia, serif"
  pen.fill_style = cream.seen(sight).css()
  pen.fill_text("MARIGOLD", -140, -82)
}

// The sixty-second stone settles on top of the others.
fn draw_her_stone(pen: Pen, settled: F64) {
  placed(pen, at(8.0, -302.0 - 70.0 * (1.0 - settled)), size: settled, () => {
    faded(pen, 0.4, () => disc(pen, gold, at(0.0, 0.0), 32.0))
    cut(pen, cream, "M-16 0 a16 13 0 1 1 0 1 Z")
  })
}

table landmark_of(place: Place) -> List<Piece> {
  :garden   => teapot
  :chapel   => bell
  :wreck    => boat
  :lanterns => cave
  :doorstep => cairn
}

const teapot: List<Piece> = [
  shape(0x8a7fa8, "M-190 40 C-186 -40 -160 -76 -110 -80 H120 C170 -72 190 -30 196 40 Z"),
  line(0xa89fc4, 5, "M-140 -48 H-50 M20 -36 H130"),
  line(0xfff6e3, 16, "M100 -186 C176 -206 176 -112 104 -112"),
  shape(0xfff6e3, "M-30 -108 C-86 -112 -72 -176 -106 -200 L-84 -206 C-58 -190 -62 -160 -30 -160 Z"),
  shape(0xfff6e3, "M-6 -80 C-62 -112 -52 -196 0 -212 H76 C128 -196 138 -112 82 -80 Z"),
  shape(0x3569c9, "M-4 -210 Q10 -236 30 -238 A12 12 0 1 1 46 -238 Q66 -236 80 -210 Z"),
  dots(0x3569c9, 23, [(38, -168), (58, -153), (50, -130), (26, -130), (18, -153)]),
  dots(0x3569c9, 9, [(-18, -146), (94, -146), (-2, -110), (78, -110), (-2, -184), (78, -184)]),
  dots(0xffc94d, 17, [(38, -147)]),
  line(0xff9fbd, 6, "M-132 -114 C-156 -118 -152 -92 -126 -94"),
  shape(0xff9fbd, "M-136 -122 H-78 Q-78 -90 -94 -80 H-120 Q-136 -90 -136 -122 Z"),
]

const bell: List<Piece> = [
  shape(
    0xb9b2a4,
    "M-140 40 V-230 Q-130 -350 10 -410 Q150 -350 160 -230 V40 H112 V-226 Q104 -312 10 -356 Q-84 -312 -92 -226 V40 Z",
  ),
  line(
    0x857f78,
    3,
    "M-138 -70 h44 M-138 -150 h44 M-138 -230 h44 M114 -70 h44 M114 -150 h44 M114 -230 h44 M-96 -330 l34 26 M116 -330 l-34 26",
  ),
  line(0x6b4a2f, 9, "M10 -356 V-290"),
  dots(0x8a5a22, 30, [(10, -136)]).hinged(10, -300, -0.1),
  shape(0xf0b23e, "M-72 -140 C-40 -176 -58 -296 10 -298 C78 -296 60 -176 92 -140 Z")
    .hinged(10, -300, 0.07),
  line(0xb87a22, 5, "M-52 -168 H72 M-33 -250 H53").hinged(10, -300, 0.07),
  dots(0x8fb843, 24, [(-130, -30), (-112, -14), (-134, -190), (150, -110), (134, -96), (70, -362)]),
]

const boat: List<Piece> = [
  line(0x6b4a3a, 13, "M-10 -130 L26 -400 M-44 -340 L84 -322"),
  line(0xd7c9a8, 2, "M24 -390 L-160 -170 M24 -390 L200 -120"),
  shape(0xffa51f, "M28 -402 L100 -376 L24 -362 Z").hinged(26, -382, 0.15),
  shape(0xfff6e3, "M40 -110 L54 -232 L160 -218 L150 -96 Z"),
  line(0xffa51f, 14, "M44 -236 L172 -219"),
  dots(0x173f7c, 30, [(80, -188), (128, -182)]),
  shape(0xc9443a, "M-170 -170 Q20 -126 214 -122 Q210 -20 170 40 H-70 Q-160 -50 -170 -170 Z"),
  line(0xffa51f, 13, "M-168 -168 Q20 -124 212 -120"),
  line(0x8f2c33, 3, "M-128 -62 Q20 -34 198 -34"),
  dots(0x53d1b6, 17, [(150, -76), (170, -62), (132, -56), (178, -90)]),
]

const cave: List<Piece> = [
  shape(0x7a5cc0, "M-200 40 L-180 -190 L-130 -330 L-30 -410 L110 -396 L220 -300 L280 40 Z"),
  shape(0x4a3690, "M-150 40 L-136 -180 L-90 -296 L-14 -356 L96 -344 L180 -270 L226 40 Z"),
  shape(
    0x15113a,
    "M-104 40 L-94 -170 L-56 -264 L-34 -236 L-4 -308 L22 -250 L46 -304 L84 -292 L102 -232 L140 -244 L176 40 Z",
  ),
  line(0x7a5cc0, 2, "M-34 -236 V-170 M22 -250 V-120 M62 -296 V-196 M102 -232 V-140"),
  dots(0x4ff0d2, 28, [(-34, -164), (102, -134)]).hinged(30, -300, 0.02),
  dots(0xffe27a, 32, [(22, -112), (62, -190)]).hinged(30, -300, -0.02),
  dots(0xffffff, 12, [(-34, -164), (102, -134), (22, -112), (62, -190)]),
  dots(0xff7ac8, 7, [
    (-66, -90), (-40, -60), (-4, -46), (40, -50), (80, -66), (122, -60), (-8, -200), (128, -190),
  ]).hinged(30, -140, 0.12),
]

// There are sixty-one stones, as the story says, until she adds hers.
const courses = [11, 10, 9, 8, 7, 6, 4, 3, 2, 1]
expect courses.sum() == 61

const cairn = build_cairn()

fn build_cairn() -> List<Piece> {
  var pieces: List<Piece> = [shape(0x2f4c8a, "M-200 40 L-186 -50 H200 L216 40 Z")]
  for course, count in courses {
    for stone in 0..count {
      (x, y) = (stone * 33 - count * 16 + 8, -62 - course * 24)
      hex = if (stone + course * 2) % 3 == 0 { 0xdfe6f2 } else { 0xfffaf0 }
      pieces.push(shape(hex, "M{x} {y} a16 13 0 1 1 0 1 Z"))
    }
  }

  pieces
}
