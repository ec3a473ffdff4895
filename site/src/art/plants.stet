// What grows on the seabed. Each plant stands at the origin, and is folded shut until she sees it.
import browser
import math { pi }
import ../vector { Vector, at, heading }
import ./colour { Colour, cream, ink }
import ./paper { Pen, cut, disc, placed, polygon, strip, strip_through }

pub type Plant = grass | kelp | fan | frond | coral | lantern

const frond = "M-5 0 C-8 -20 -44 -16 -48 -38 C-46 -52 -22 -36 -12 -42 C-20 -56 -52 -62 -46 -84"
  + " C-38 -94 -24 -70 -12 -78 C-14 -92 -36 -108 -26 -122 C-16 -126 -12 -108 -6 -114"
  + " C-10 -150 16 -152 10 -112 C18 -106 28 -130 38 -118 C42 -102 14 -92 12 -76"
  + " C24 -72 40 -96 50 -80 C52 -60 18 -56 12 -38 C24 -32 42 -50 47 -34 C42 -16 10 -20 5 0 Z"

const coral = "M0 0 V-46 Q-30 -52 -32 -84 V-108 M-31 -76 Q-56 -78 -56 -100 M0 -46 Q6 -80 0 -132"
  + " M3 -92 Q24 -96 24 -120 M0 -26 Q42 -32 44 -64 V-92 M42 -54 Q66 -54 68 -76 M0 -18 Q-44 -18 -50 -48"

// `sway` goes from -1 to 1 with the swell.
pub fn draw_plant(pen: Pen, plant: Plant, colour: Colour, sight: F64, sway: F64) {
  spread = 0.16 + 0.84 * sight
  pen.rotate(sway * 0.05)
  match plant {
    :grass => draw_grass(pen, colour, spread, sway)
    :kelp => draw_kelp(pen, colour, spread, sway)
    :fan => draw_fan(pen, colour, spread)
    :lantern => draw_lanterns(pen, colour, spread)
    :frond => {
      pen.scale(spread, 1)
      cut(pen, colour, frond)
    }
    :coral => {
      pen.scale(spread, 1)
      strip(pen, colour, 12.0, coral)
    }
  }
}

fn draw_grass(pen: Pen, colour: Colour, spread: F64, sway: F64) {
  for blade in -2..=2 {
    turn = F64(blade) * 0.26 * spread + sway * 0.08
    placed(pen, Vector {}, turn: turn, size: 1.0 - 0.13 * F64(blade.abs()), () => {
      cut(
        pen,
        colour.toward(ink, 0.1 * F64(blade.abs())),
        "M-3 0 C-18 -60 10 -100 0 -170 C26 -104 0 -60 4 0 Z",
      )
    })
  }
}

fn draw_kelp(pen: Pen, colour: Colour, spread: F64, sway: F64) {
  stem = List.filled_by(11, joint => {
    at((F64(joint) * 0.6 + sway).sin() * F64(joint) * 1.6, F64(joint) * -44.0)
  })

  strip_through(pen, colour.toward(ink, 0.2), 5.0, stem)
  for joint, spot in stem[1..] {
    side = if joint % 2 == 0 { 1.0 } else { -1.0 }
    placed(pen, spot, turn: side * 0.75 * spread + sway * 0.1, () => {
      pen.scale(side * spread, 1)
      cut(pen, colour, "M0 0 C-26 -30 -6 -62 -8 -92 C22 -62 20 -26 0 0 Z")
    })
  }
}

// A sea fan opens just as a paper one does.
fn draw_fan(pen: Pen, colour: Colour, spread: F64) {
  for pleat in -5..5 {
    angle = F64(pleat) * 0.21 * spread - pi / 2.0
    polygon(pen, if pleat % 2 == 0 { colour } else { colour.toward(cream, 0.28) }, [
      Vector {},
      heading(angle) * 104.0,
      heading(angle + 0.105 * spread) * 114.0,
      heading(angle + 0.21 * spread) * 104.0,
    ])
  }
}

fn draw_lanterns(pen: Pen, colour: Colour, spread: F64) {
  for stalk, height in [90.0, 160.0, 124.0] {
    tip = at(F64(stalk - 1) * 44.0 * spread, -height)
    strip(pen, colour.toward(ink, 0.3), 4.0, "M0 0 Q0 {tip.y * 0.7} {tip.x} {tip.y}")
    disc(pen, colour, tip, 4.0 + 14.0 * spread)
    disc(pen, colour.toward(cream, 0.5), tip, 8.0 * spread)
  }
}
