// Reading the canvas back.
import test_tabs { BrowserTab, css }
import ../vector { Vector }
import ./pages { sea }

pub fn is_grey(tab: BrowserTab, spot: (F64, F64)) -> Bool {
  colour = tab.color_at(css(sea), spot.0, spot.1)
  (colour.r - colour.g).abs() < 12 and (colour.g - colour.b).abs() < 12
}

// Whether a pixel's red, green and blue differ from a colour's by less than `within` in all.
pub fn has_colour(tab: BrowserTab, spot: Vector, hex: Int, within: Int = 15) -> Bool {
  pixel = tab.color_at(css(sea), spot.x, spot.y)
  red = pixel.r - hex / 0x10000
  green = pixel.g - hex / 0x100 % 0x100
  blue = pixel.b - hex % 0x100
  red.abs() + green.abs() + blue.abs() < within
}
