import test_tabs { BoundingBox, becomes_true, css, wait }
import ../helpers/layouts { fits, in_each_window, windows }
import ../helpers/pages { dive_in, open_page, type_keys }
import ../helpers/pixels { has_colour }
import ../helpers/playing { pass }
import ../helpers/scenes { toss_to, under_way }
import ../herding/body { Hollow }
import ../rules/breath { mean_life }
import ../stage { Stage }

fn grid(corner: Vector, columns: Int, rows: Int, step: F64) -> List<Vector> {
  List.filled_by(columns * rows, i => corner + at(F64(i % columns), F64(i / columns)) * step)
}

test "on a phone, neither the caption nor her hand hides the seahorse" with test_tabs {
  set_time_limit(5m)
  (width, height) = each((390, 800), (568, 320))
  (stage, yellow) = (Stage(width, height), 0xffb938)
  tab = open_page()
  tab.resize(width, height)
  dive_in(tab)

  // She notices it as it passes under her.
  type_keys(tab, "1 space 2 space")
  wait(9400ms)
  type_keys(tab, "1 space 4 space")
  expect becomes_true(10s, () => tab.is_visible("A seahorse."))

  lower_half = grid(at(0.0, stage.height / 2.0), (stage.width / 30.0).to_int_clamped(), 16, 30.0)
  found = lower_half.first_where(spot => has_colour(tab, spot * stage.scale, yellow, within: 12))
    else panic("no seahorse")
  heights = grid(found - at(40.0, 130.0), 14, 48, 6.0)
    .filter(spot => has_colour(tab, spot * stage.scale, yellow, within: 12))
    .map(spot => spot.y)
  (top, bottom) = (heights[0], heights[heights.size - 1])

  // Its yellow goes 155 units from head to tail, and the grid can miss six at each end.
  expect bottom - top >= 143.0
  expect bottom * stage.scale < tab.bounding_box(css(".caption")).y
}

// The scene as she notices a wonder, if its sense is filled when it's `lead` birds ahead.
fn noticing(wonder: Wonder, lead: Int) -> Scene {
  var scene = under_way(wonder.place)
  for turn in 0..20_000 {
    if just_noticed(scene) == wonder { break }
    if turn % 240 == 0 {
      needed = scene.game.dive.needs()
      if scene.game.birds_in(needed) < needed.enough { toss_to(edit scene, needed) }
    }

    is_due = wonder.lead(scene.game.dive) <= lead * mean_life
    if is_due and not scene.game.flock.birds.any(bird => bird.home == wonder.sense) {
      toss_to(edit scene, wonder.sense)
    }

    scene.step()
  }

  expect just_noticed(scene) == wonder
  scene
}

// The pixels that a wonder may take up. That's a ring for a song, or the largest of the cutouts.
fn box_of(wonder: Wonder, scene: Scene, stage: Stage) -> BoundingBox {
  half = (if wonder.sense == :eyes { at(120.0, 95.0) } else { at(48.0, 48.0) }) * stage.scale
  corner = spot_of(wonder, scene, Outlook(scene, stage)) * stage.scale - half
  BoundingBox { x: corner.x, y: corner.y, width: half.x * 2.0, height: half.y * 2.0 }
}

// Her face and her fingertips reach nearly 75 units beyond her hollows.
fn is_clear_of_her(box: BoundingBox, stage: Stage) -> Bool {
  grid(Vector {}, 5, 5, 0.25).all(part => {
    spot = at(box.x + box.width * part.x, box.y + box.height * part.y) / stage.scale
    Hollow.all.all(hollow => hollow.gap_to(stage.swimming_pose().to_body(spot), 0) > 75.0)
  })
}

test "however early or late she notices a wonder, it stays in the window and clear of her" {
  set_time_limit(5m)
  wonder = each(Wonder.all)
  var scene = noticing(wonder, each(17, -1))
  while just_noticed(scene) == wonder {
    for (width, height) in windows {
      stage = Stage(width, height)
      box = box_of(wonder, scene, stage)
      expect fits(box, width, height) and is_clear_of_her(box, stage)
    }

    pass(edit scene, 23)
  }
}

test "no tag or panel covers a creature or a song that she has just noticed" with test_tabs {
  set_time_limit(5m)
  tab = open_page()
  dive_in(tab)
  type_keys(tab, "1 space 2 space 1 space 3 space 1 space 4 space")
  expect becomes_true(20s, () => tab.is_visible("A seahorse."))

  // The help stops the dive, so that the caption stays while the window changes.
  tab.click("Help")
  moments = [Wonder.seahorse, :first_song].map(wonder => (wonder, noticing(wonder, 5)))
  in_each_window(tab, after: 200ms, (width, height) => {
    // Other wonders have longer captions, so this one is taken to be as wide as the window.
    caption = BoundingBox { ..tab.bounding_box(css(".caption")), x: 0.0, width: F64(width) }
    covers = tab.bounding_boxes(css(".tags li, .slip, .tools")) + [caption]
    for (wonder, scene) in moments {
      box = box_of(wonder, scene, Stage(width, height))
      expect (width, height, covers.filter(cover => cover.overlaps(box))) == (width, height, [])
    }
  })
}
