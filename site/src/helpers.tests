// What a player does, for the page's tests. The window is 1280 by 800 unless a test resizes it.
import test_tabs { BoundingBox, BrowserTab, becomes_true, css, open_blank_tab, wait }

pub const sea = "canvas"

// Where each chamber is in that window, as measured on a screenshot.
pub const chest = (560.0, 358.0)
pub const legs = (310.0, 332.0)
pub const fingers = (856.0, 529.0)
pub const eyes = (844.0, 311.0)
pub const ears = (777.0, 303.0)
pub const memory = (741.0, 219.0)

// Some phones and tablets, held either way.
pub const windows = screens + screens.map(((short, long)) => (long, short))

const screens = [
  (320, 568), (360, 640), (375, 667), (360, 800), (390, 800), (768, 1024), (800, 1280),
]

pub fn fits(box: BoundingBox, width: Int, height: Int) -> Bool {
  0.0 <= box.x <= F64(width) - box.width and 0.0 <= box.y <= F64(height) - box.height
}

// A low frame rate makes the tests quick, and the game runs at the same speed.
pub fn open_page(browser: Str = "tab") -> BrowserTab {
  tab = open_blank_tab(browser: browser)
  tab.visit("/")
  tab.set_frame_rate(5)
  tab
}

pub fn dive_in(tab: BrowserTab) {
  tab.click("Breathe in")
  wait(6s)
}

pub fn point(tab: BrowserTab, spot: (F64, F64)) { tab.point_at(css(sea), spot.0, spot.1) }

pub fn middle_of(tab: BrowserTab, target: Str) -> (F64, F64) {
  box = tab.bounding_box(target)
  (box.x + box.width / 2.0, box.y + box.height / 2.0)
}

// The count on the hand, if it's cupped.
pub fn in_hand(tab: BrowserTab) -> List<Text> { tab.texts(css(".hand-count")) }

// Drags in steps that are calm in that window even at five frames a second, and expects her heart
// to stay at rest.
pub fn lead_calmly(tab: BrowserTab, from: (F64, F64), to: (F64, F64), move_to: fn((F64, F64))) {
  steps = ((to.0 - from.0).hypot(to.1 - from.1) / 26.0).ceil().to_int_clamped(1, 100)
  for step in 0..=steps {
    part = F64(step) / F64(steps)
    move_to((from.0 + (to.0 - from.0) * part, from.1 + (to.1 - from.1) * part))
    wait(200ms)
    expect readings(tab)[3] == "56"
  }
}

// Gathers a handful and leads it slowly somewhere, without letting go.
pub fn lead(tab: BrowserTab, from: (F64, F64), to: (F64, F64)) {
  point(tab, from)
  tab.pointer_down()
  wait(1s)
  for step in 1..=8 {
    part = F64(step) / 8.0
    point(tab, (from.0 + (to.0 - from.0) * part, from.1 + (to.1 - from.1) * part))
    wait(200ms)
  }
}

pub fn herd(tab: BrowserTab, from: (F64, F64), to: (F64, F64)) {
  lead(tab, from, to)
  tab.pointer_up()
  wait(1s)
}

pub fn type_keys(tab: BrowserTab, typed: Str) {
  for key in typed.words() { tab.press(key) }
}

// Keeps some chambers supplied from the keyboard, until `is_done`.
pub fn supply(tab: BrowserTab, digits: Str, is_done: fn() -> Bool) {
  for _ in 0..20 {
    for digit in digits.words() { type_keys(tab, "1 space {digit} space") }
    if becomes_true(9s, is_done) { break }
  }

  expect is_done()
}

pub fn is_grey(tab: BrowserTab, spot: (F64, F64)) -> Bool {
  colour = tab.color_at(css(sea), spot.0, spot.1)
  (colour.r - colour.g).abs() < 12 and (colour.g - colour.b).abs() < 12
}

// The tags of the chambers where birds are working, as in "Legs 40".
pub fn at_work(tab: BrowserTab) -> List<Text> { tab.texts(css(".tags .done:not(.in-chest)")) }

// The birds, the spare ones, the depth and her pulse.
pub fn readings(tab: BrowserTab) -> List<Text> { tab.texts(css(".gauges dd")) }

pub fn call_nana_in_the_garden(tab: BrowserTab) {
  dive_in(tab)
  swim_to_nana(tab)
}

// Swims to the garden's first byway, and stops there with birds in her memory.
pub fn swim_to_nana(tab: BrowserTab) {
  type_keys(tab, "1 space 2 space h h 1 space 6 space h 2 space 1 space")
  wait(11s)
  expect at_work(tab) == ["Memory 5"]
}

pub fn spare(tab: BrowserTab) -> Int { readings(tab)[1].to_int() else panic("Spare is a number") }

// All that's laid over the sea. The caption is taken to be as wide as the window, and as tall as
// the longest one, which has three lines of advice on an upright phone and at most two elsewhere.
pub fn covers_on(tab: BrowserTab, width: Int, height: Int) -> List<BoundingBox> {
  tallest = if width < 400 { 91.0 } else if width <= 940 or height <= 520 { 71.0 } else { 92.0 }
  caption = tab.bounding_box(css(".caption"))
  expect caption.height <= tallest
  room = BoundingBox {
    x: 0.0,
    y: caption.y + caption.height - tallest,
    width: F64(width),
    height: tallest,
  }

  tab.bounding_boxes(css(".tags li, .gauges, .route, .handful, .tools, .byway-button, .dive-again"))
    + [room]
}
