// The windows that the page has to fit, and what covers the sea in each.
import test_tabs { BoundingBox, BrowserTab, css, wait }
import ../herding/body { hollow_of }
import ../rules/chambers { Chamber }
import ../stage { Stage }
import ../vector { at }

// Some phones and tablets, held either way.
pub const windows = screens + screens.map(((short, long)) => (long, short))

const screens = [
  (320, 568), (360, 640), (375, 667), (360, 800), (390, 800), (768, 1024), (800, 1280),
]

// Gives the tab each of those sizes in turn, and checks it there. `after` gives it time to draw.
pub fn in_each_window(
  tab: BrowserTab,
  check: fn(Int, Int),
  after: Duration = 0s,
  among: [(Int, Int)] = windows,
) {
  for (width, height) in among {
    tab.resize(width, height)
    wait(after)
    check(width, height)
  }
}

pub fn fits(box: BoundingBox, width: Int, height: Int) -> Bool {
  0.0 <= box.x <= F64(width) - box.width and 0.0 <= box.y <= F64(height) - box.height
}

// All that's laid over the sea. The caption is taken to be as wide as the window, and as tall as
// the longest one, which has three lines of advice on an upright phone and at most two elsewhere.
pub fn covers_on(tab: BrowserTab, width: Int, height: Int) -> List<BoundingBox> {
  tallest = if width < 400 { 91.0 } else if width <= 940 or height <= 520 { 71.0 } else { 92.0 }
  caption = tab.bounding_box(css(".caption"))
  expect caption.height <= tallest
  room = BoundingBox {
    x: 0.0,
    y: caption.y + caption.height - tallest,
    width: F64(width),
    height: tallest,
  }

  tab.bounding_boxes(css(".tags li, .gauges, .route, .handful, .tools, .byway-button, .dive-again"))
    + [room]
}

// How near a box comes to a chamber, in her body's units. Her ears' chamber has a radius of 30.
pub fn gap_between(box: BoundingBox, chamber: Chamber, stage: Stage) -> F64 {
  gaps = List.filled_by(81, i => {
    spot = at(box.x + box.width * F64(i % 9) / 8.0, box.y + box.height * F64(i / 9) / 8.0)
    hollow_of(chamber).gap_to(stage.swimming_pose().to_body(spot / stage.scale), 0)
  })

  gaps.min() else panic("there are 81")
}
