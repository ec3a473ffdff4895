// What each byway is made of. Its walls are its place's, and its colours and props are its own.
import ../rules/byways { Keepsake }
import ../rules/places { Place }
import ./cutout { Piece, dots, line, shape }
import ./outlook { Palette, palette }

pub table palette_near(keepsake: Keepsake) -> Palette {
  :goggles     => palette(0xb9c777, 0x3f5a35, 0xa9713f, [0x7fd06b, 0xff8a70, 0xe6e06a, 0xf7a8c9])
  :whistle     => palette(0xe79aa0, 0x5c2f4a, 0x7d5140, [0x4fb86b, 0xff6b7f, 0x9fd65a, 0xffd0dd])
  :glass       => palette(0xb9c0d6, 0x3a4266, 0x8f8a9c, [0xe0a838, 0x6fb0f0, 0x8fb843, 0xb57edc])
  :tuning_fork => palette(0xc99a5c, 0x47291f, 0x7c3a3f, [0xe0a838, 0xe86f4c, 0x8fb843, 0xd9b3f0])
  :compass     => palette(0x8fc7b8, 0x24494d, 0x9c6b45, [0xff7f6b, 0xffc04d, 0x53d1b6, 0xf08fc0])
  :mouth_organ => palette(0xb57a58, 0x33202b, 0x5f4a52, [0xff7f6b, 0xd7c9a8, 0x53d1b6, 0x8ca7bf])
  :jam_jar     => palette(0x2f8f7d, 0x0b2630, 0x2c5560, [0xc6ff7a, 0x4ff0d2, 0x7fb2ff, 0xffe27a])
  :music_box   => palette(0xc46bb5, 0x38123f, 0x7d3f86, [0xffd9f0, 0xff7ac8, 0xa9ecff, 0xffe27a])
  :door_key    => palette(0xd9a56b, 0x3d2d47, 0x8a6f6a, [0xf5e6d0, 0xff9a76, 0xffe27a, 0xc3a0f5])
  :conch       => palette(0x6f9fb5, 0x14283a, 0xb5bfc9, [0xf5e6d0, 0xff9fbd, 0x6fd3ea, 0xc3a0f5])
}

pub const tile_size = 280.0

// A square of wall, as the shapes that stand out from it and the seams that run across it.
pub table wall_of(place: Place) -> (Str, Str) {
  :garden   => (trellis_leaves, trellis)
  :chapel   => (lancet, masonry)
  :wreck    => (porthole, planks)
  :lanterns => (facets, cracks)
  :doorstep => (pebbles, "M0 138 Q70 122 140 138 T280 138 M0 278 Q70 294 140 278 T280 278")
}

const trellis = "M0 0 L280 280 M280 0 L0 280 M140 0 L280 140 L140 280 L0 140 Z"
const trellis_leaves = "M70 70 Q70 20 124 24 Q122 72 70 70 Z M210 210 Q160 206 162 156 Q212 158 210 210 Z M70 210 Q30 220 22 180 Q64 170 70 210 Z"

const lancet = "M96 230 V110 Q100 62 140 40 Q180 62 184 110 V230 Z"
const masonry = "M0 0 H280 M0 93 H76 M204 93 H280 M0 186 H76 M204 186 H280 M40 0 V93 M0 93 V186 M240 186 V280 M140 46 V230 M98 130 H182"

const porthole = "M92 140 a48 48 0 1 1 0 1 Z"
const planks = "M0 0 H280 M0 70 H280 M0 140 H80 M200 140 H280 M0 210 H280 M50 0 V70 M220 210 V280 M106 140 a34 34 0 1 1 0 1"

const facets = "M20 40 L110 10 L140 90 L60 130 Z M170 150 L250 110 L266 220 L190 250 Z M40 190 L100 170 L90 256 Z"
const cracks = "M140 0 L160 100 L120 160 L140 280 M160 100 L280 70 M0 70 L30 150 L120 160"

const pebbles = "M8 66 a62 48 0 1 1 0 1 Z M150 76 a58 44 0 1 1 0 1 Z M70 208 a70 48 0 1 1 0 1 Z M226 214 a26 32 0 1 1 0 1 Z M4 214 a26 32 0 1 1 0 1 Z"

// Each stands on the floor at the origin, again and again along the way.
pub table prop_near(keepsake: Keepsake) -> List<Piece> {
  :goggles     => flowerpots
  :whistle     => rhubarb
  :glass       => arcade
  :tuning_fork => pipes
  :compass     => wheel
  :mouth_organ => barrels
  :jam_jar     => glow_worms
  :music_box   => crystals
  :door_key    => porch_lamp
  :conch       => ribs
}

const flowerpots: List<Piece> = [
  line(0x8a5a36, 12, "M120 -60 L150 -330 M128 -336 L172 -330"),
  shape(0xaab6cc, "M92 -100 L156 -92 L146 -10 L112 20 L84 -18 Z"),
  line(0x4fb86b, 8, "M-50 -220 Q-60 -280 -40 -320 M-52 -256 Q-20 -262 -6 -286")
    .hinged(-50, -220, 0.06),
  dots(0xff9fbd, 44, [(-40, -326), (-2, -290)]).hinged(-50, -220, 0.06),
  shape(0xc9663a, "M-140 -110 H40 L14 40 H-114 Z M-104 -216 H4 L-12 -130 H-88 Z"),
  line(0xe88a55, 26, "M-140 -116 H40 M-104 -216 H4"),
]

const rhubarb: List<Piece> = [
  line(0xe8475f, 20, "M0 40 Q-10 -120 -80 -220 M10 40 Q30 -160 60 -320").hinged(0, 40, 0.02),
  shape(
    0x3f9a5a,
    "M-76 -200 C-170 -160 -230 -240 -190 -290 C-180 -360 -90 -370 -60 -330 C0 -310 0 -220 -76 -200 Z",
  ).hinged(0, 40, 0.02),
  shape(
    0x5fbf6b,
    "M56 -296 C-30 -290 -50 -390 0 -420 C30 -490 130 -480 146 -420 C200 -370 150 -280 56 -296 Z",
  ).hinged(0, 40, 0.02),
  line(
    0xff9fbd,
    5,
    "M-80 -220 L-140 -320 M-100 -254 L-170 -250 M-100 -254 L-70 -310 M60 -320 L76 -440 M64 -350 L10 -390 M64 -350 L134 -380",
  ).hinged(0, 40, 0.02),
]

const arcade: List<Piece> = [
  shape(
    0xd6d0c4,
    "M-220 -300 Q-130 -400 0 -450 Q130 -400 220 -300 V40 H186 V-260 Q130 -370 0 -408 Q-130 -370 -186 -260 V40 H-220 Z",
  ),
  line(0x9c968c, 12, "M-226 -250 h48 M178 -250 h48"),
  line(0x3a3556, 4, "M0 -408 V-350"),
  shape(0x4f9bf0, "M0 -356 L34 -306 L0 -256 L-34 -306 Z").hinged(0, -408, 0.08),
  shape(0xffc94d, "M0 -330 L16 -306 L0 -282 L-16 -306 Z").hinged(0, -408, 0.08),
]

const pipes: List<Piece> = [
  line(0xd9b35c, 42, "M-150 0 V-250 M-50 0 V-390 M50 0 V-390 M150 0 V-250"),
  line(0xf0d58a, 42, "M-100 0 V-320 M0 0 V-450 M100 0 V-320"),
  line(
    0x47291f,
    12,
    "M-156 -150 h12 M-106 -170 h12 M-56 -190 h12 M-6 -210 h12 M44 -190 h12 M94 -170 h12 M144 -150 h12",
  ),
  shape(0x7c3a2f, "M-186 40 V-100 H186 V40 Z"),
  line(0xfff6e3, 16, "M-150 -70 H150"),
]

const wheel: List<Piece> = [
  shape(0x6b4a3a, "M-26 -210 H26 L48 40 H-48 Z"),
  line(0xc98a4b, 14, "M-140 -210 H140 M0 -350 V-70 M-99 -309 L99 -111 M99 -309 L-99 -111")
    .hinged(0, -210, 0.2),
  line(0xa8632f, 22, "M-98 -210 a98 98 0 1 1 0 1"),
  dots(0xffa51f, 50, [(0, -210)]),
]

const barrels: List<Piece> = [
  shape(
    0xa8632f,
    "M-140 30 Q-170 -60 -140 -150 H-20 Q10 -60 -20 30 Z M20 30 Q-10 -60 20 -150 H140 Q170 -60 140 30 Z",
  ),
  shape(0xc98a4b, "M-60 -150 Q-90 -240 -60 -330 H60 Q90 -240 60 -150 Z"),
  line(
    0x4a4458,
    9,
    "M-146 -116 H-14 M14 -116 H146 M-150 -30 H-10 M10 -30 H150 M-66 -296 H66 M-66 -184 H66",
  ),
  shape(0xdfe9ee, "M-44 -240 Q-10 -266 24 -244 L42 -256 V-224 L24 -236 Q-10 -214 -44 -240 Z"),
]

const glow_worms: List<Piece> = [
  shape(
    0x3f7a80,
    "M-130 40 L-100 -250 L-130 -420 L-30 -470 L170 -430 L150 -390 L-40 -390 L-40 -200 L-10 40 Z",
  ),
  line(0x8fd6c0, 2, "M0 -392 V-250 M46 -392 V-160 M92 -392 V-290 M138 -392 V-210"),
  dots(0xc6ff7a, 13, [
    (0, -340), (0, -296), (46, -320), (46, -266), (46, -212), (92, -344), (138, -330), (138, -270),
  ]),
  dots(0xf2ffc4, 22, [(0, -250), (46, -160), (92, -290), (138, -210)]).hinged(70, -392, 0.02),
]

const crystals: List<Piece> = [
  shape(
    0x8fd0f0,
    "M-30 40 L-160 -170 L-150 -250 L-80 -210 L30 40 Z M-10 40 L90 -240 L150 -280 L164 -200 L60 40 Z",
  ),
  shape(0xffb3e0, "M-44 40 L-56 -330 L0 -420 L52 -330 L44 40 Z"),
  shape(0xffe3f4, "M0 40 V-420 L52 -330 L44 40 Z"),
  line(0xffffff, 4, "M-110 -330 v40 M-130 -310 h40 M110 -370 v28 M96 -356 h28"),
]

const porch_lamp: List<Piece> = [
  line(0xdfe6f2, 12, "M-220 -120 H220 M-160 -120 V40 M-90 -120 V40 M90 -120 V40 M160 -120 V40"),
  line(0xfffaf0, 26, "M0 40 V-420"),
  line(0x3a3556, 6, "M0 -390 H80 V-360"),
  shape(0xffe27a, "M52 -340 H108 L100 -280 H60 Z").hinged(80, -390, 0.06),
  shape(0x3a3556, "M44 -338 L80 -368 L116 -338 Z M56 -282 H104 V-272 H56 Z").hinged(80, -390, 0.06),
]

const ribs: List<Piece> = [
  shape(0xcfd6e0, "M60 40 C-10 -160 30 -380 190 -470 C80 -350 60 -170 110 40 Z"),
  shape(0xfffaf0, "M-150 40 C-230 -200 -180 -460 10 -560 C-120 -420 -150 -200 -90 40 Z"),
  dots(0xff9fbd, 18, [(-156, -130), (-146, -104), (-150, -300), (66, -90), (60, -240)]),
]
