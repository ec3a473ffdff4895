// The diver's paper silhouette, in her body's own coordinates.
import browser
import ../animation { submersion }
import ../scene { Scene }
import ../vector { Vector, at, heading }
import ./colour { Colour, cream, gold, ink, rgb }
import ./paper { Pen, cut, disc, placed, raised, strip, strip_through }

pub const mouth = at(404.0, -36.0)

const suit = rgb(0xe8573f)
const far_suit = rgb(0xb53c38)
const skin = rgb(0xf0bd8e)
const far_skin = rgb(0xcf946c)
const hair_shine = rgb(0x45498a)

const torso =
  "M158 -62 C120 -76 80 -102 10 -103 C-60 -104 -110 -96 -160 -66 C-190 -50 -215 -68 -262 -64"
    + " C-320 -60 -370 -42 -412 -26 A44 44 0 0 0 -412 62 C-370 78 -310 80 -255 74 C-215 70 -195 60 -165 68"
    + " C-110 98 -60 104 10 103 C80 102 130 60 190 24 Z"

const head =
  "M150 -40 C140 -150 190 -228 290 -228 C350 -228 396 -190 402 -138 C404 -124 402 -116 406 -106"
    + " L427 -72 C431 -62 420 -57 408 -55 C409 -50 414 -45 411 -41 L401 -36 L408 -30 C408 -24 400 -20 398 -14"
    + " C402 8 380 22 350 21 C310 19 280 12 240 15 C215 17 200 20 186 25 Z"

const hair =
  "M400 -160 C372 -178 340 -166 300 -162 C262 -160 222 -160 206 -128 C200 -104 206 -80 190 -62"
    + " L150 -56 C128 -100 128 -170 170 -212 C215 -256 320 -258 368 -220 C390 -202 402 -184 400 -160 Z"

const shin =
  "M0 -41 C-50 -50 -100 -26 -138 -16 A16 16 0 0 0 -138 16 C-90 24 -40 38 0 41 A41 41 0 0 0 0 -41 Z"

const fin = "M8 -17 C-40 -22 -80 -44 -128 -42 C-112 -24 -110 -10 -118 2 C-110 14 -112 28 -126 44 C-80 44 -40 24 8 17 Z"

const strands = "M380 -182 Q320 -215 252 -200 M362 -208 Q310 -236 250 -222"
  + " M320 -176 Q280 -186 246 -178 M150 -180 A40 40 0 1 1 216 -186 M168 -196 A19 19 0 1 1 198 -198"

const ear =
  "M260 -118 C246 -140 220 -124 230 -98 C234 -86 244 -74 256 -82" + " M250 -112 Q238 -112 246 -97"

pub fn draw_diver(pen: Pen, scene: Scene) {
  raised(pen, () => {
    draw_far_limbs(pen, scene)
    draw_ribbons(pen, scene.seconds() + scene.animation.stroke)
    draw_top_sheet(pen, scene)
  })

  // Drawing it again hides the shadows that its pieces cast on one another.
  draw_top_sheet(pen, scene)
  raised(pen, () => {
    strip(pen, cream, 10.0, "M160 -58 L190 21 M322 128 V181")
    strip(pen, gold, 16.0, "M-178 -52 Q-170 0 -180 58")
    cut(pen, ink, hair)
    disc(pen, ink, at(182.0, -206.0), 62.0)
  })

  strip(pen, hair_shine, 2.5, strands)
  strip(pen, far_skin, 4.0, ear)
  draw_face(pen, scene.animation.vigour(:eyes) + 1.0 - submersion(scene))
}

fn draw_top_sheet(pen: Pen, scene: Scene) {
  draw_lower_leg(pen, at(-410.0, 18.0), scene.animation.stroke, kick_size(scene), suit, gold)
  cut(pen, skin, head)
  strip(pen, suit, 60.0, "M70 46 L180 150 L312 154")
  draw_her_hand(pen, scene)
  cut(pen, suit, torso)
}

fn kick_size(scene: Scene) -> F64 { 0.25 + 0.75 * scene.animation.vigour(:legs) }

fn draw_far_limbs(pen: Pen, scene: Scene) {
  stroke = scene.animation.stroke + 3.1
  placed(pen, at(-240.0, 8.0), turn: -0.16 + 0.2 * kick_size(scene) * (stroke + 0.8).sin(), () => {
    cut(pen, far_suit, "M0 -60 L-165 -41 V41 L0 60 Z")
    draw_lower_leg(pen, at(-165.0, 0.0), stroke, kick_size(scene), far_suit, rgb(0xd99a36))
  })

  placed(pen, at(50.0, 30.0), turn: 0.07 * (scene.animation.stroke * 0.5).sin(), () => {
    cut(
      pen,
      far_skin,
      "M-170 108 C-200 100 -225 104 -246 116 C-250 124 -226 126 -214 128 C-228 140 -216 146 -196 140 L-170 138 Z",
    )
    strip(pen, far_suit, 40.0, "M0 0 L-62 104 L-160 122")
  })
}

// The fin trails behind the shin, which makes a kick ripple.
fn draw_lower_leg(pen: Pen, knee: Vector, stroke: F64, size: F64, cloth: Colour, rubber: Colour) {
  placed(pen, knee, turn: 0.08 + 0.3 * size * stroke.sin(), () => {
    cut(pen, cloth, shin)
    placed(pen, at(-134.0, 0.0), turn: 0.45 * size * (stroke - 1.1).sin(), () => {
      cut(pen, rubber, fin)
      strip(pen, rubber.toward(cream, 0.5), 2.5, "M-20 -8 L-102 -26 M-20 0 H-100 M-20 9 L-100 28")
    })
  })
}

fn draw_ribbons(pen: Pen, flutter: F64) {
  for i, colour in [suit, gold] {
    points = List.filled_by(18, step => {
      along = F64(step)
      wave = (flutter * 1.1 - along * 0.42 + F64(i)).sin() * along * 0.8
      at(130.0 - along * (7.0 + 2.0 * F64(i)), -190.0 + wave + along * (1.6 - 1.8 * F64(i)))
    })

    strip_through(pen, colour, 9.0, points)
  }
}

fn draw_her_hand(pen: Pen, scene: Scene) {
  palm = at(384.0, 156.0)
  for finger, length in [66.0, 88.0, 95.0, 90.0, 76.0] {
    fidget =
      (scene.seconds() * 9.0 + F64(finger) * 1.7).sin() * 0.12 * scene.animation.vigour(:fingers)
    angle = if finger == 0 { -1.2 } else { F64(finger) * 0.22 - 0.5 }
    knuckle = palm + heading(angle * 1.7) * 30.0
    strip_through(pen, skin, 18.0, [knuckle, palm + heading(angle + fidget) * length])
  }

  cut(
    pen,
    skin,
    "M320 130 C345 128 355 112 384 112 A44 44 0 0 1 384 200 C355 200 345 182 320 180 Z",
  )
}

// Her eye opens as she sees.
fn draw_face(pen: Pen, sight: F64) {
  lid = -104.0 - 26.0 * min(sight, 1.0)
  disc(pen, rgb(0xee9577), at(358.0, -42.0), 17.0)
  cut(pen, far_suit, "M411 -42 L401 -36 L408 -29 Q396 -28 388 -39 Q400 -39 411 -42 Z")
  cut(pen, cream, "M378 -112 Q390 {lid} 401 -113 Q390 -102 378 -112 Z")
  disc(pen, ink, at(393.0, -113.0), 5.5 * min(sight, 1.0))
  strip(pen, ink, 3.0, "M378 -112 Q390 {lid} 401 -113 M378 -136 Q390 -143 400 -137")
}
