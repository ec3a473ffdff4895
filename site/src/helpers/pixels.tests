// Reading the canvas back.
import test_tabs { BrowserTab, css }
import ./pages { sea }

pub fn is_grey(tab: BrowserTab, spot: (F64, F64)) -> Bool {
  colour = tab.color_at(css(sea), spot.0, spot.1)
  (colour.r - colour.g).abs() < 12 and (colour.g - colour.b).abs() < 12
}
