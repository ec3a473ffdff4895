import test_tabs { BoundingBox, BrowserTab, becomes_true, css, wait }
import ../helpers { dive_in, open_page, sea, type_keys }
import ../stage { Stage }

fn is_seahorse_yellow(tab: BrowserTab, stage: Stage, spot: Vector) -> Bool {
  pixel = tab.color_at(css(sea), spot.x * stage.scale, spot.y * stage.scale)
  (pixel.r - 0xff).abs() + (pixel.g - 0xb9).abs() + (pixel.b - 0x38).abs() < 12
}

fn grid(corner: Vector, columns: Int, rows: Int, step: F64) -> List<Vector> {
  List.filled_by(columns * rows, i => corner + at(F64(i % columns), F64(i / columns)) * step)
}

test "on a phone, neither the caption nor her hand hides the seahorse" with test_tabs {
  set_time_limit(5m)
  (width, height) = each((390, 800), (568, 320))
  stage = Stage(width, height)
  tab = open_page()
  tab.resize(width, height)
  dive_in(tab)

  // She notices it as it passes under her.
  type_keys(tab, "1 space 2 space")
  wait(9400ms)
  type_keys(tab, "1 space 4 space")
  expect becomes_true(10s, () => tab.is_visible("A seahorse."))

  lower_half = grid(at(0.0, stage.height / 2.0), (stage.width / 30.0).to_int_clamped(), 16, 30.0)
  found =
    lower_half.first_where(spot => is_seahorse_yellow(tab, stage, spot)) else panic("no seahorse")
  heights = grid(found - at(40.0, 130.0), 14, 48, 6.0)
    .filter(spot => is_seahorse_yellow(tab, stage, spot))
    .map(spot => spot.y)
  (top, bottom) = (heights[0], heights[heights.size - 1])

  // Its yellow goes 155 units from head to tail, and the grid can miss six at each end.
  expect bottom - top >= 143.0
  expect bottom * stage.scale < tab.bounding_box(css(".caption")).y
}
