// Herding on the page by a pointer. The window is 1280 by 800 unless a test resizes it.
import test_tabs { BrowserTab, css, wait }
import ./pages { readings, sea }

// Where each chamber is in that window, as measured on a screenshot.
pub const chest = (560.0, 358.0)
pub const legs = (310.0, 332.0)
pub const fingers = (856.0, 529.0)
pub const eyes = (844.0, 311.0)
pub const ears = (777.0, 303.0)
pub const memory = (741.0, 219.0)

// Where her chest is at 390 by 800.
pub const chest_on_phone = (168.0, 358.0)

pub fn point(tab: BrowserTab, spot: (F64, F64)) { tab.point_at(css(sea), spot.0, spot.1) }

pub fn middle_of(tab: BrowserTab, target: Str) -> (F64, F64) {
  box = tab.bounding_box(target)
  (box.x + box.width / 2.0, box.y + box.height / 2.0)
}

// Drags in steps that are calm in that window even at five frames a second, and expects her heart
// to stay at rest.
pub fn lead_calmly(tab: BrowserTab, from: (F64, F64), to: (F64, F64), move_to: fn((F64, F64))) {
  steps = ((to.0 - from.0).hypot(to.1 - from.1) / 26.0).ceil().to_int_clamped(1, 100)
  for step in 0..=steps {
    part = F64(step) / F64(steps)
    move_to((from.0 + (to.0 - from.0) * part, from.1 + (to.1 - from.1) * part))
    wait(200ms)
    expect readings(tab)[3] == "56"
  }
}

// Gathers a handful and leads it slowly somewhere, without letting go.
pub fn lead(tab: BrowserTab, from: (F64, F64), to: (F64, F64)) {
  point(tab, from)
  tab.pointer_down()
  wait(1s)
  for step in 1..=8 {
    part = F64(step) / 8.0
    point(tab, (from.0 + (to.0 - from.0) * part, from.1 + (to.1 - from.1) * part))
    wait(200ms)
  }
}

pub fn herd(tab: BrowserTab, from: (F64, F64), to: (F64, F64)) {
  lead(tab, from, to)
  tab.pointer_up()
  wait(1s)
}
