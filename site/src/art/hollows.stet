// The hollows that are cut down through the diver's layers, and the heart that lies in them.
import browser
import ../herding/body { Hollow, hollow_of }
import ../rules/chambers { Chamber, Depth }
import ../rules/heart { Heart }
import ./colour { Colour, plumage, rgb }
import ./paper { Pen, cut, disc, placed, strip, strip_through }

const layers = [rgb(0xffd9a8), rgb(0xe07a5f), rgb(0xb8434f), rgb(0x7c2f58)]
const chamber_floor = rgb(0x37204f)

// The top layer's opening doesn't fold, so the layers below show more as she goes down. `openness`
// is 0 while she's a plain silhouette, and 1 once she has been opened to the birds.
pub fn draw_hollows(pen: Pen, depth: Depth, openness: F64) {
  for index, colour in layers {
    height = 1.0 - F64(index) / F64(layers.size - 1)
    for hollow in Hollow.all {
      floor = hollow.radius_at(depth)
      rim = hollow.radius + if hollow == :chest { 14.0 } else { 6.0 }
      draw_hollow(pen, colour, hollow, (floor + (rim - floor) * height) * openness)
    }
  }

  for chamber in Chamber.all {
    hollow = hollow_of(chamber)
    draw_hollow(pen, chamber_floor, hollow, hollow.radius_at(depth) * openness)
    placed(pen, hollow.middle(), size: openness * hollow.fold(depth), () => {
      strip(pen, chamber_floor.toward(plumage(chamber), 0.45), 3.0, emblem(chamber))
    })
  }
}

table emblem(chamber: Chamber) -> Str {
  :chest   => ""
  :legs    => "M-34 -15 L-19 0 L-34 15 M-7 -15 L8 0 L-7 15 M20 -15 L35 0 L20 15"
  :fingers => "M-20 12 C20 8 16 -16 0 -16 C-16 -16 -20 8 20 12"
  :eyes    => "M-23 0 Q0 -24 23 0 Q0 24 -23 0 M5 0 A5 5 0 1 0 5 0.1"
  :ears    => "M0 0 A3 3 0 0 1 6 0 A7 7 0 0 1 -8 0 A11 11 0 0 1 14 0 A15 15 0 0 1 -16 0"
  :memory  => "M0 -18 Q2 -2 18 0 Q2 2 0 18 Q-2 2 -18 0 Q-2 -2 0 -18"
}

pub fn draw_hollow(pen: Pen, colour: Colour, hollow: Hollow, radius: F64) {
  if hollow.from == hollow.to {
    disc(pen, colour, hollow.from, radius)
  } else {
    strip_through(pen, colour, radius * 2.0, [hollow.from, hollow.to])
  }
}

pub fn draw_heart(pen: Pen, heart: Heart) {
  throb = (1.0 - heart.phase()).powi(4)
  size = if heart.is_racing() { 1.3 + 0.7 * throb } else { 1.0 + 0.22 * throb }
  placed(pen, Hollow.chest.middle(), size: size, () => {
    cut(pen, rgb(0xff5a5f), "M0 -10 L-11 -21 L-24 -14 L-25 0 L0 24 Z")
    cut(pen, rgb(0xd42f4c), "M0 -10 L11 -21 L24 -14 L25 0 L0 24 Z")
  })
}
