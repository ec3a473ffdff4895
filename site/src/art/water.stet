// The sky, the sheets of water, and the small things that drift in them.
import browser
import ../vector { Vector, at }
import ./colour { Colour, cream, gold, ink, rgb }
import ./outlook { Outlook, palette_of }
import ./paper { Pen, cut, disc, edge_across, faded, placed, polygon, quirk, raised, strip }

const sheets = 7

const cloud =
  "M-90 0 A24 24 0 0 1 -58 -24 A38 38 0 0 1 12 -36 A28 28 0 0 1 60 -20 A22 22 0 0 1 90 0 Z"

pub fn draw_sky(pen: Pen, look: Outlook) {
  if look.waterline < -30.0 { return }
  (width, sight) = (look.stage.width, look.sight)
  pen.fill_style = rgb(0x6fb0d8).seen(sight).css()
  pen.fill_rect(0, 0, width, look.waterline + 30.0)
  sun = at(0.0, look.waterline)
    + if look.stage.is_tall { at(-20.0, -760.0) } else { at(width * 0.2, -150.0) }
  for ring, hex in [0x9ccbdc, 0xd3e4d3, 0xfeebc4] {
    disc(pen, rgb(hex).seen(sight), sun, 760.0 - 170.0 * F64(ring))
  }

  cloud_place = if look.stage.is_tall { 0.2 } else { 0.55 }
  raised(pen, () => {
    placed(
      pen,
      at(width * cloud_place + 30.0 * (look.seconds * 0.1).sin(), look.waterline - 330.0),
      () => { cut(pen, cream.seen(sight), cloud) },
    )

    placed(pen, at(width * 0.13, look.waterline + 14.0), () => draw_island(pen, sight))
  })
}

// Nana's house is on top of it.
fn draw_island(pen: Pen, sight: F64) {
  cut(pen, rgb(0x8fb08a).seen(sight), "M-20 0 Q90 -74 230 0 Z")
  cut(pen, cream.seen(sight), "M-52 -40 V-78 H-8 V-40 Z")
  cut(pen, rgb(0xe8573f).seen(sight), "M-58 -76 L-46 -94 H-26 V-102 H-19 V-94 H-14 L-2 -76 Z")
  cut(pen, ink.seen(sight), "M-35 -50 V-68 H-25 V-50 Z")
  cut(pen, rgb(0x5c9678).seen(sight), "M-220 0 Q-40 -108 110 0 Z")
}

pub fn draw_water(pen: Pen, look: Outlook) {
  shallows = palette_of(:garden)
  light = shallows.light.toward(look.palette.light, look.submersion)
  dark = shallows.dark.toward(look.palette.dark, look.submersion)
  spacing = (look.stage.height - look.waterline) / F64(sheets)
  for sheet in 0..sheets {
    level = F64(sheet)
    top = look.waterline + spacing * level
    drift =
      look.travelled * (0.1 + 0.04 * level) + look.seconds * (22.0 - 5.0 * level) + level * 410.0
    colour = light.toward(dark, level / F64(sheets - 1)).seen(look.sight)
    draw_sheet(pen, look, colour, top + spacing + 70.0, x => {
      top
        + ((x + drift) / (46.0 + 18.0 * level)).sin() * (7.0 + level)
        + ((x + drift) / 330.0).sin() * 5.0 * level
    })
  }
}

// A sheet right across the stage, from its top edge down to `bottom`.
pub fn draw_sheet(pen: Pen, look: Outlook, colour: Colour, bottom: F64, edge_at: fn(F64) -> F64) {
  width = look.stage.width
  edge = edge_across(width, edge_at)
  shadow =
    edge.map(point => point - at(0.0, 6.0)) + edge.reversed().map(point => point + at(0.0, 1.0))
  faded(pen, 0.1, () => polygon(pen, ink, shadow))
  polygon(pen, colour, edge + [at(width, bottom), at(0.0, bottom)])
}

// Brings something that has drifted off one side of the stage back on at the other.
fn wrapped(x: F64, look: Outlook) -> F64 { x.floor_mod(look.stage.width + 400.0) - 200.0 }

// Each fish is a folded grey sliver until she looks.
pub fn draw_shoals(pen: Pen, look: Outlook) {
  for shoal in 0..5 {
    x = wrapped(
      F64(shoal) * 730.0 - look.travelled * 0.45 - look.seconds * (16.0 + 14.0 * quirk(shoal, 1)),
      look,
    )
    y = max(look.waterline, 0.0) + look.stage.height * (0.14 + 0.125 * F64(shoal))
    for fish in 0..7 {
      number = shoal * 7 + fish
      spot = at(
        x + F64(fish - 3) * 36.0,
        y + (quirk(number, 3) - 0.5) * 96.0 + (look.seconds + F64(number)).sin() * 5.0,
      )
      draw_fish(pen, spot, look.palette.leaves[(shoal + 1) % 4], look.sight_at(spot.x))
    }
  }
}

pub fn draw_fish(pen: Pen, spot: Vector, colour: Colour, sight: F64) {
  placed(pen, spot, () => {
    pen.scale(1, 0.15 + 0.85 * sight)
    raised(
      pen,
      () => cut(pen, colour.seen(sight), "M-17 0 Q-4 -15 11 -2 L20 -9 V9 L11 2 Q-4 15 -17 0 Z"),
    )
    disc(pen, ink, at(-9.0, -1.0), 1.7 * sight)
  })
}

// Specks stream past her, which shows that she's moving even when she can't see.
pub fn draw_specks(pen: Pen, look: Outlook) {
  faded(pen, 0.35, () => {
    for speck in 0..46 {
      nearness = 0.5 + quirk(speck, 1)
      x = wrapped(quirk(speck, 2) * 9000.0 - look.travelled * nearness, look)
      rise = look.travelled * 0.3 * nearness + look.seconds * 7.0 + look.submersion * 900.0
      y = (quirk(speck, 3) * 9000.0 - rise).floor_mod(look.stage.height)
      if y > look.waterline + 20.0 { disc(pen, cream, at(x, y), 2.4 * nearness) }
    }
  })
}
