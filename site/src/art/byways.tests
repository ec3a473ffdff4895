import test_tabs { BoundingBox, BrowserTab, becomes_true, wait }
import ../helpers/layouts { covers_on, fits, in_each_window, windows }
import ../helpers/pages { call_nana_in_the_garden, open_page, type_keys }
import ../helpers/pixels { has_colour }
import ../helpers/playing { pass }
import ../helpers/scenes { entering }
import ../herding/body { Hollow }
import ../scene { Gesture }

fn nook_box(stage: Stage) -> BoundingBox {
  corner = (nook(stage) - at(nook_radius, nook_radius)) * stage.scale
  side = 2.0 * nook_radius * stage.scale
  BoundingBox { x: corner.x, y: corner.y, width: side, height: side }
}

// Her face and her fingertips reach nearly 75 units beyond her hollows.
test "a keepsake hangs in the window and clear of her" {
  (width, height) = each(windows)
  stage = Stage(width, height)
  expect fits(nook_box(stage), width, height)
  middle = stage.swimming_pose().to_body(nook(stage))
  expect Hollow.all.all(hollow => hollow.gap_to(middle, 0) > 75.0 + nook_radius)
}

test "no two byways share their colours or their props, and no two keepsakes a cutout" {
  for keepsake in Keepsake.all {
    expect Keepsake.all.count(other => palette_near(other) == palette_near(keepsake)) == 1
    expect Keepsake.all.count(other => prop_near(other) == prop_near(keepsake)) == 1
    expect Keepsake.all.count(other => keepsake_cutout(other) == keepsake_cutout(keepsake)) == 1
  }
}

test "a byway closes around her, and opens again when she leaves it or is carried up" {
  var scene = entering(:compass)
  pass(edit scene, 41)
  expect scene.animation.seclusion == 1.0 and scene.animation.turn == 0.0
  scene.answer(each(Gesture.follow_or_leave, Gesture.turn_back))
  pass(edit scene, 41)
  expect scene.animation.seclusion == 0.0
}

// How many of some points in the keepsake's nook have a colour.
fn count_in_nook(tab: BrowserTab, stage: Stage, hex: Int) -> Int {
  spots =
    List.filled_by(30, i => nook(stage) + at(F64(i % 10) * 11.0 - 50.0, F64(i / 10) * 10.0 + 6.0))
  spots.count(spot => has_colour(tab, spot * stage.scale, hex))
}

test "a byway is somewhere else, and nothing covers its keepsake, tied or free" with test_tabs {
  set_time_limit(10m)
  (floor, sand, soil, lens) = (at(20.0, 795.0), 0xf2d492, 0xa9713f, 0xbdf3f0)
  tab = open_page()
  call_nana_in_the_garden(tab)
  type_keys(tab, "1 space 4 space")
  expect becomes_true(8s, () => has_colour(tab, floor, sand))
  tab.press("f")
  type_keys(tab, "1 space 2 space")
  expect becomes_true(3s, () => has_colour(tab, floor, soil))
  expect becomes_true(20s, () => tab.is_visible("Potting Shed, 0% loosened"))

  // Each stop is paused by the help, so that it stays while the window changes.
  for (keys, line) in [
    ("4 space 1 space 1 space 4 space", "Only pairs can loosen it."),
    ("1 space 3 space", "My first goggles."),
  ] {
    type_keys(tab, keys)
    wait(7s)
    expect becomes_true(20s, () => tab.is_visible(line))
    tab.click("Help")
    in_each_window(tab, after: 400ms, (width, height) => {
      stage = Stage(width, height)
      covers = covers_on(tab, width, height).filter(cover => cover.overlaps(nook_box(stage)))
      expect (width, height, covers) == (width, height, [])
      expect count_in_nook(tab, stage, lens) >= 3
    })

    tab.click("Close")
  }

  type_keys(tab, "1 space 2 space 1 space 4 space")
  expect becomes_true(25s, () => has_colour(tab, floor, sand))
  expect count_in_nook(tab, Stage(1280, 800), lens) == 0
}
