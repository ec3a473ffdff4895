// The colours of the papers.
import ../rules/chambers { Chamber }

pub data Colour { red: F64, green: F64, blue: F64 }

pub fn rgb(hex: Int) -> Colour {
  Colour { red: F64(hex / 0x10000), green: F64(hex / 0x100 % 0x100), blue: F64(hex % 0x100) }
}

pub const cream = rgb(0xfff6e3)
pub const ink = rgb(0x1f2145)
pub const gold = rgb(0xffc94d)

// The colour that's this fraction of the way to `other`.
pub fn Colour.toward(self, other: Colour, fraction: F64) -> Colour {
  Colour {
    red: @red + (other.red - @red) * fraction,
    green: @green + (other.green - @green) * fraction,
    blue: @blue + (other.blue - @blue) * fraction,
  }
}

// How it looks to her, from grey with no sight to itself with full sight.
pub fn Colour.seen(self, sight: F64) -> Colour {
  grey = 34.0 + 0.7 * (0.3 * @red + 0.55 * @green + 0.15 * @blue)
  Colour { red: grey - 3.0, green: grey, blue: grey + 4.0 }.toward(self, sight)
}

pub fn Colour.css(self) -> Text { "rgb({@red.round()},{@green.round()},{@blue.round()})" }

// The colour that birds turn while they work in a chamber. style.css has the same ones.
pub table plumage(chamber: Chamber) -> Colour {
  :chest   => cream
  :legs    => gold
  :fingers => rgb(0xb5e86b)
  :eyes    => rgb(0x6fe6e0)
  :ears    => rgb(0xc7b2ff)
  :memory  => rgb(0xff9fbd)
}
