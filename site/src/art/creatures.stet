// The cutouts of the wonders. Each fits within 120 of the origin across, and 95 up and down.
import ../rules/wonders { Wonder }
import ../vector { heading }
import ./company { whale }
import ./cutout { Piece, dots, eye, line, shape }

pub fn cutout_of(wonder: Wonder) -> List<Piece> {
  match wonder {
    :seahorse => seahorse
    :crab => crab
    :pufferfish => pufferfish
    :turtle => turtle
    :sardines => sardines
    :eel => eel
    :octopus => octopus
    :nautilus => nautilus
    :squid => squid
    :jellyfish => jellyfish
    :sunfish => sunfish
    :manta => manta
    :angler => angler
    :first_song | :hymn | :duet | :lullaby | :answer => whale
  }
}

const seahorse: List<Piece> = [
  shape(0xff7a59, "M16 -8 L50 -24 L44 -4 L52 16 L16 12 Z").hinged(18, 2, 0.2),
  shape(0xff7a59, "M-8 -68 L-2 -88 L8 -72 L24 -82 L22 -64 L38 -62 L24 -46 Z"),
  line(0xffb938, 11, "M8 30 C20 56 14 82 -8 80 C-26 76 -20 54 -6 62"),
  shape(
    0xffb938,
    "M-52 -46 L-20 -58 C-8 -82 30 -72 26 -40 C24 -22 34 10 17 44 C-24 36 -34 -6 -2 -32 L-20 -38 L-48 -34 Z",
  ),
  line(0xfff6e3, 3, "M-11 -13 L6 -9 M-17 1 H4 M-14 16 L5 11 M-5 28 L8 22"),
  eye(-2, -54),
]

const crab: List<Piece> = [
  line(
    0xc93a36,
    8,
    "M-40 14 L-76 14 L-90 40 M-36 26 L-62 34 L-68 58 M40 14 L76 14 L90 40 M36 26 L62 34 L68 58 M-22 34 L-38 62 M22 34 L38 62",
  ),
  line(0xc93a36, 8, "M-38 0 L-62 -22 M38 0 L62 -22 M-14 -14 V-34 M14 -14 V-34"),
  shape(0xff6a4d, "M-62 -18 C-96 -28 -94 -64 -76 -74 L-68 -46 L-52 -70 C-38 -54 -40 -28 -62 -18 Z")
    .hinged(-62, -22, 0.2),
  shape(0xff6a4d, "M62 -18 C96 -28 94 -64 76 -74 L68 -46 L52 -70 C38 -54 40 -28 62 -18 Z")
    .hinged(62, -22, -0.2),
  shape(0xff6a4d, "M-54 6 C-40 -30 40 -30 54 6 C46 52 -46 52 -54 6 Z"),
  dots(0xfff6e3, 18, [(-14, -36), (14, -36)]),
  dots(0x1f2145, 8, [(-14, -36), (14, -36)]),
  line(0x1f2145, 3, "M-12 16 Q0 6 12 16"),
]

const pufferfish: List<Piece> = [
  shape(0xf08a3c, "M46 0 L94 -28 Q84 0 94 28 Z").hinged(50, 0, 0.25),
  line(
    0xfff6e3,
    4,
    "M0 -70 V70 M-27 -65 L27 65 M27 -65 L-27 65 M-50 -50 L50 50 M50 -50 L-50 50 M-65 -27 L65 27 M65 -27 L-65 27",
  ),
  shape(0xffd05c, "M-57 0 A57 57 0 1 1 -57 1 Z"),
  shape(0xfff6e3, "M-55 14 Q0 26 55 14 A57 57 0 0 1 -55 14 Z"),
  dots(0xc97a2b, 8, [(0, -40), (20, -32), (36, -16), (6, -20)]),
  shape(0xf08a3c, "M2 6 L30 -4 L28 22 Z").hinged(2, 6, 0.4),
  dots(0xffffff, 22, [(-28, -16)]),
  dots(0xe8573f, 13, [(-56, 5)]),
  eye(-30, -16),
]

const turtle: List<Piece> = [
  shape(0x9fd47a, "M44 10 C70 10 88 22 94 38 C70 40 50 34 36 20 Z").hinged(42, 14, -0.2),
  shape(0x9fd47a, "M-46 -6 C-66 -10 -72 -30 -92 -26 C-114 -18 -110 4 -90 6 L-44 20 Z"),
  shape(
    0xc9622f,
    "M-58 6 C-48 -46 6 -60 36 -38 L34 -22 L48 -26 Q64 -10 68 8 C30 28 -24 28 -58 6 Z",
  ),
  line(
    0xffd05c,
    3,
    "M-52 3 Q4 18 62 5 M-30 7 L-20 -16 H12 L26 9 M-20 -16 L-28 -32 M12 -16 L16 -42",
  ),
  shape(0x9fd47a, "M-40 12 C-40 50 -10 72 20 74 C4 54 -8 34 -14 14 Z").hinged(-28, 14, 0.3),
  eye(-92, -14),
]

const sardines = List.filled_by(20, index => {
  (radius, angle) = if index < 12 { (76.0, F64(index) * 0.524) } else { (44.0, F64(index) * 0.785) }
  corners = [
    (19.0, 0.0), (8.0, -8.0), (-9.0, -2.0), (-16.0, -7.0), (-16.0, 7.0), (-9.0, 2.0), (8.0, 8.0),
  ]
  outline = corners.map(((along, out)) => {
    corner = heading(angle) * (radius + out) + heading(angle).quarter_turn() * along
    "{corner.x.round()} {corner.y.round()}"
  })

  shape(if index % 3 == 0 { 0x9fe8ff } else { 0xeef6ff }, "M{outline.join(" L")} Z")
})

const eel: List<Piece> = [
  line(0xffd84d, 17, "M-66 -42 C-10 -70 -50 46 0 42 C40 38 20 -40 58 -34 C84 -28 72 30 102 30"),
  line(0x2f5bff, 17, "M-68 -34 C-16 -62 -58 54 0 50 C48 46 26 -32 56 -26 C76 -20 66 38 102 36"),
  shape(
    0x2f5bff,
    "M-56 -48 C-76 -54 -92 -46 -106 -38 L-82 -33 L-100 -20 C-80 -16 -62 -22 -54 -30 Z",
  ),
  dots(0xffd84d, 13, [(-76, -40)]),
  eye(-76, -40),
]

const octopus: List<Piece> = [
  line(
    0xd9528f,
    13,
    "M-14 10 C-24 60 -56 80 -66 58 M14 10 C24 60 56 80 66 58 M-4 14 Q-4 70 -24 82 M4 14 Q4 70 24 82",
  ).hinged(0, 0, -0.08),
  line(
    0xff7fb0,
    13,
    "M-22 6 C-50 50 -100 44 -92 14 M22 6 C50 50 100 44 92 14 M-24 0 C-60 16 -72 -8 -66 -28 M24 0 C60 16 72 -8 70 -28",
  ).hinged(0, 0, 0.05),
  shape(0xff7fb0, "M-28 12 C-64 -50 -30 -86 0 -86 C30 -86 64 -50 28 12 Q0 28 -28 12 Z"),
  shape(0xeef6ff, "M68 -12 L72 -54 C58 -66 68 -86 78 -84 C90 -82 92 -62 78 -53 L74 -12 Z"),
  dots(0xfff6e3, 19, [(-15, -14), (15, -14)]),
  dots(0x1f2145, 8, [(-12, -16), (18, -16)]),
]

const nautilus: List<Piece> = [
  line(
    0xffb59a,
    5,
    "M-40 24 Q-76 10 -96 20 M-40 30 Q-72 28 -98 40 M-40 36 Q-66 44 -88 58 M-36 42 Q-54 56 -66 70",
  ).hinged(-36, 30, 0.1),
  shape(0xe8763f, "M-20 -14 L-68 8 L-44 48 L0 52 Z"),
  shape(0xfff6e3, "M-36 -8 C-40 -76 70 -88 78 -8 C82 50 20 74 -26 56 C-6 36 -10 4 -36 -8 Z"),
  line(
    0xe8763f,
    7,
    "M-16 -48 L0 -32 M16 -58 L18 -38 M48 -48 L36 -30 M68 -20 L46 -12 M68 16 L46 10 M46 44 L34 28",
  ),
  line(0xb8434f, 3, "M12 -6 C22 -10 24 8 10 8 C-8 6 -4 -22 16 -22 C44 -18 40 30 -4 32"),
  eye(-36, 20),
]

const squid: List<Piece> = [
  line(
    0xff9ac1,
    6,
    "M-40 -8 Q-70 -26 -96 -18 M-40 -2 Q-80 -8 -112 2 M-40 4 Q-76 10 -104 22 M-40 10 Q-64 30 -88 34",
  ).hinged(-36, 0, 0.1),
  shape(0xff9ac1, "M52 0 L70 -40 L112 0 L70 40 Z"),
  shape(
    0xc9509c,
    "M-48 0 C-48 -22 -24 -20 -16 -14 V-24 C30 -30 70 -16 104 0 C70 16 30 30 -16 24 V14 C-24 20 -48 22 -48 0 Z",
  ),
  dots(0x8ffcff, 7, [
    (0, -12), (0, 12), (16, 0), (32, -11), (32, 11), (48, 0), (70, 0), (-112, 2), (-104, 22),
  ]),
  dots(0xfff6e3, 17, [(-32, -2)]),
  eye(-33, -2),
]

const jellyfish: List<Piece> = [
  line(
    0xbfefff,
    3,
    "M-52 0 q-12 20 0 36 t0 34 M-30 0 q-12 22 0 42 t0 40 M30 0 q12 22 0 42 t0 40 M52 0 q12 20 0 36 t0 34",
  ).hinged(0, -20, 0.08),
  line(0xff9ad5, 10, "M-9 0 q-12 20 0 36 t0 40 M9 0 q12 24 0 42 t0 42").hinged(0, -10, -0.12),
  shape(
    0xdff3ff,
    "M-68 0 C-72 -104 72 -104 68 0 q-17 16 -34 0 q-17 16 -34 0 q-17 16 -34 0 q-17 16 -34 0 Z",
  ),
  dots(0xff9ad5, 21, [(-14, -36), (14, -36), (0, -50), (0, -22)]),
  dots(0xdff3ff, 10, [(-14, -36), (14, -36), (0, -50), (0, -22)]),
]

const sunfish: List<Piece> = [
  shape(0x7fa3d1, "M4 -36 L40 -92 Q52 -60 42 -30 Z").hinged(24, -34, 0.2),
  shape(0x7fa3d1, "M4 36 L40 92 Q52 60 42 30 Z").hinged(24, 34, 0.2),
  dots(0x7fa3d1, 28, [(50, -26), (57, -9), (57, 9), (50, 26)]),
  shape(0xcfe0f2, "M-80 4 C-60 -56 10 -60 46 -38 Q60 0 46 38 C10 60 -56 56 -80 4 Z"),
  dots(0xffffff, 9, [(10, -28), (28, -12), (24, 18), (2, 30)]),
  shape(0x7fa3d1, "M-18 2 L6 -12 Q12 2 4 12 Z").hinged(-18, 2, 0.3),
  dots(0xff9a76, 11, [(-77, 5)]),
  eye(-48, -10),
]

const manta: List<Piece> = [
  line(0xc3a0f5, 4, "M30 0 Q76 -10 114 8").hinged(30, 0, 0.12),
  shape(0xc3a0f5, "M-58 -10 C-46 -50 -10 -80 36 -90 C14 -60 14 -30 36 -2 Z").hinged(-20, 0, 0.12),
  shape(0xc3a0f5, "M-58 10 C-46 50 -10 80 36 90 C14 60 14 30 36 2 Z").hinged(-20, 0, -0.12),
  shape(0x8f6fd9, "M-88 -16 C-40 -34 20 -24 48 0 C20 24 -40 34 -88 16 L-68 9 V-9 Z"),
  dots(0xfff6e3, 7, [(-36, -10), (-36, 10), (-18, 0), (0, -9), (0, 9), (-14, -44), (-14, 44)]),
  dots(0x1f2145, 6, [(-62, -18), (-62, 18)]),
]

const angler: List<Piece> = [
  shape(0xb0527a, "M56 14 L104 -16 Q94 16 104 46 Z").hinged(60, 14, 0.2),
  line(0xb0527a, 4, "M-8 -34 C-16 -90 -76 -88 -84 -54"),
  dots(0xffc94d, 32, [(-84, -46)]),
  dots(0xfff6e3, 18, [(-84, -46)]),
  shape(
    0xfff6e3,
    "M-50 -6 L-48 12 L-38 2 L-34 18 L-24 10 L-8 24 L-30 34 L-38 20 L-46 32 L-58 14 L-62 34 L0 44 V0 Z",
  ),
  shape(0xd9708f, "M-54 -6 C-30 -60 56 -44 68 14 C56 70 -50 84 -66 28 L-10 28 Z"),
  shape(0xb0527a, "M16 22 L44 14 L38 42 Z").hinged(16, 22, 0.3),
  dots(0xfff6e3, 18, [(-16, -14)]),
  eye(-18, -16),
]
