// The cutouts of the keepsakes. Each fits within 70 of the origin across, and 60 up and down.
import ../rules/byways { Keepsake }
import ./cutout { Piece, dots, line, shape }

pub table keepsake_cutout(keepsake: Keepsake) -> List<Piece> {
  :goggles     => goggles
  :whistle     => whistle
  :glass       => glass
  :tuning_fork => tuning_fork
  :compass     => compass
  :mouth_organ => mouth_organ
  :jam_jar     => jam_jar
  :music_box   => music_box
  :door_key    => door_key
  :conch       => conch
}

const goggles: List<Piece> = [
  line(0xffc94d, 8, "M-56 6 C-76 -56 76 -56 56 6"),
  line(0xe8573f, 8, "M-10 12 Q0 2 10 12"),
  shape(0xe8573f, "M-62 16 a28 25 0 1 1 0 1 Z M6 16 a28 25 0 1 1 0 1 Z"),
  shape(0xbdf3f0, "M-54 16 a20 17 0 1 1 0 1 Z M14 16 a20 17 0 1 1 0 1 Z"),
  line(0xffffff, 4, "M-45 15 Q-43 8 -35 7 M23 15 Q25 8 33 7"),
]

const whistle: List<Piece> = [
  shape(0xaab6cc, "M-24 22 H20 L26 56 H-30 Z"),
  line(0xdfe6f2, 6, "M-27 50 H23"),
  shape(
    0xe8573f,
    "M-66 -36 L-34 -14 C-20 -22 -6 -18 2 -26 C4 -56 44 -54 42 -24 C44 34 -50 48 -66 -36 Z",
  ),
  shape(0xffc94d, "M40 -38 L60 -34 L42 -28 L56 -18 L39 -20 Z"),
  shape(0xffb199, "M-34 -4 Q-6 -16 14 -2 Q-6 26 -34 -4 Z").hinged(12, -2, 0.15),
  dots(0x1f2145, 7, [(27, -34)]),
]

const glass: List<Piece> = [
  shape(0x3a3556, "M-42 56 V-6 Q-40 -42 0 -58 Q40 -42 42 -6 V34 L20 42 L10 56 Z"),
  shape(0x4f9bf0, "M-36 50 V-6 Q-34 -38 0 -51 Q34 -38 36 -6 V30 L16 37 L7 50 Z"),
  shape(0x9fd4ff, "M-36 4 V-6 Q-34 -38 0 -51 V4 Z M0 4 H36 V30 L16 37 L7 50 H0 Z"),
  line(0x3a3556, 4, "M0 -52 V52 M-37 4 H37"),
  shape(0xffc94d, "M-24 4 Q-4 -20 16 0 L28 -10 V18 L16 8 Q-4 28 -24 4 Z"),
  dots(0x1f2145, 5, [(-13, 2)]),
]

const tuning_fork: List<Piece> = [
  line(
    0xc7b2ff,
    4,
    "M-36 -46 Q-46 -28 -36 -10 M36 -46 Q46 -28 36 -10 M-52 -52 Q-66 -28 -52 -4 M52 -52 Q66 -28 52 -4",
  ),
  line(0xdfe6f2, 10, "M-16 -53 V-4 A16 16 0 0 0 16 -4 V-53 M0 14 V46"),
  dots(0xdfe6f2, 18, [(0, 49)]),
  shape(0xff9fbd, "M0 26 L-26 14 V38 Z M0 26 L26 14 V38 Z").hinged(0, 26, 0.12),
  dots(0xe8573f, 10, [(0, 26)]),
]

const compass: List<Piece> = [
  line(0xd99a36, 6, "M-11 -45 a11 11 0 1 1 0 1"),
  shape(0xf0b23e, "M-48 8 a48 48 0 1 1 0 1 Z"),
  shape(0xfff6e3, "M-38 8 a38 38 0 1 1 0 1 Z"),
  line(0x1f2145, 3, "M0 -26 v7 M0 42 v-7 M-34 8 h7 M34 8 h-7"),
  shape(0xe8573f, "M-6 3 L20 -17 L6 13 Z").hinged(0, 8, 0.25),
  shape(0x3569c9, "M-6 3 L-20 33 L6 13 Z").hinged(0, 8, 0.25),
  dots(0x1f2145, 7, [(0, 8)]),
]

const mouth_organ: List<Piece> = [
  shape(0xa8632f, "M-66 4 L58 -14 L62 16 L-62 34 Z"),
  shape(0xdfe6f2, "M-66 6 L-56 -22 L46 -37 L58 -12 Z"),
  line(0x8ca7bf, 3, "M-40 -11 Q-24 -24 -6 -16 T32 -22"),
  line(
    0x1f2145,
    7,
    "M-50 14 l1 8 M-34 12 l1 8 M-18 9 l1 8 M-2 7 l1 8 M14 5 l1 8 M30 2 l1 8 M46 0 l1 8",
  ),
  line(0xffa51f, 5, "M-62 35 L62 17"),
]

const jam_jar: List<Piece> = [
  line(0xd7c9a8, 3, "M-28 -26 C-40 -68 40 -68 28 -26"),
  shape(
    0x7fd8d8,
    "M-26 -24 H26 Q40 -16 40 0 V46 Q40 57 28 57 H-28 Q-40 57 -40 46 V0 Q-40 -16 -26 -24 Z",
  ),
  shape(0xe8573f, "M-30 -36 H30 L40 -14 L20 -19 L10 -12 L0 -19 L-10 -12 L-20 -19 L-40 -14 Z"),
  dots(0xfff6e3, 5, [(-20, -28), (-6, -26), (8, -29), (22, -26)]),
  dots(0xffe27a, 17, [(-18, 10), (16, 20), (-6, 38)]).hinged(0, -20, 0.06),
  dots(0xffffff, 7, [(-18, 10), (16, 20), (-6, 38), (22, 0), (22, 44)]).hinged(0, -20, 0.06),
]

const music_box: List<Piece> = [
  shape(0x9a3f6e, "M-48 12 L-40 -52 H38 L44 12 Z"),
  shape(0xffd9e6, "M-38 8 L-32 -43 H30 L34 8 Z"),
  line(0x3569c9, 5, "M-2 10 V-26 M-16 -30 Q-2 -14 12 -30").hinged(-2, 10, 0.15),
  shape(0x3569c9, "M-18 -2 L-2 -16 L14 -2 Z M-8 -33 a6 6 0 1 1 0 1 Z").hinged(-2, 10, 0.15),
  line(0xffc94d, 6, "M46 32 H62 V18 H66").hinged(46, 32, 0.2),
  shape(0xc9558a, "M-52 10 H48 V54 H-52 Z"),
  line(0xffc94d, 4, "M-50 18 H46 M-2 30 v10"),
]

const door_key: List<Piece> = [
  line(0xff9fbd, 4, "M-44 -4 Q-56 20 -34 30"),
  shape(0xfff6e3, "M-42 30 L-28 20 L18 32 L12 56 L-36 44 Z").hinged(-34, 30, 0.08),
  line(0x5d5870, 2, "M-20 34 q4 -5 7 2 t7 2 t7 2 t7 2").hinged(-34, 30, 0.08),
  line(0xf0b23e, 11, "M-62 -22 a20 20 0 1 1 0 1 M-20 -22 H62 M38 -20 V2 M57 -20 V6"),
  line(0xd99a36, 6, "M-8 -31 V-13"),
]

const conch: List<Piece> = [
  shape(
    0xf5e6d0,
    "M-68 -30 L-42 -34 L-36 -50 L-20 -38 L-4 -56 L6 -38 C44 -36 52 10 68 46 C20 46 -24 48 -38 8 L-54 2 L-50 -10 Z",
  ),
  line(0xd9b48c, 4, "M-42 -32 Q-40 -18 -49 -9 M-20 -36 Q-18 -8 -36 8"),
  shape(0xff9fbd, "M-8 -6 C16 -26 42 2 64 44 C24 44 -20 30 -8 -6 Z"),
  shape(0xc9558a, "M4 2 C20 -4 36 16 48 36 C26 32 2 22 4 2 Z"),
]
