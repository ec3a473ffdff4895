import test_tabs { BoundingBox, css, wait }
import ../helpers/layouts { covers_on, fits, in_each_window, windows }
import ../helpers/pages { call_nana_in_the_garden, open_page, type_keys }
import ../helpers/pixels { has_colour }
import ../helpers/playing { pass }
import ../helpers/scenes { entering, skip_to, under_way }
import ../herding/body { Hollow }
import ../rules/places { Place }

// Points all over her face, from her ear to her nose and from her brow to her chin.
fn face_of(scene: Scene, stage: Stage) -> List<Vector> {
  berth = berth_of(scene, stage)
  List.filled_by(25, i => {
    spot =
      at(86.0 + F64(i % 5) * 19.0, -70.0 + F64(i / 5) * 21.0).rotated(stage.swimming_pose().tilt)
    berth.position + at(spot.x * berth.width, spot.y)
  })
}

fn pixel_at(spot: Vector, stage: Stage) -> BoundingBox {
  BoundingBox { x: spot.x * stage.scale, y: spot.y * stage.scale, width: 1.0, height: 1.0 }
}

// The diver's hair and face reach nearly 90 units beyond her hollows.
fn expect_face_in_the_open(scene: Scene) {
  for (width, height) in windows {
    stage = Stage(width, height)
    for spot in face_of(scene, stage) {
      expect fits(pixel_at(spot, stage), width, height)
      in_body = stage.swimming_pose().to_body(spot)
      for hollow in Hollow.all {
        margin = if hollow is :eyes | :ears | :memory { 90.0 } else { 30.0 }
        expect hollow.gap_to(in_body, 0) > margin
      }
    }
  }
}

test "all the way to every place, Nana's face is in the window and clear of the diver" {
  set_time_limit(5m)
  place = each(Place.all)
  var scene = under_way(place)
  for birds in 0..=place.swim {
    skip_to(edit scene, birds)
    pass(edit scene, 9)
    expect_face_in_the_open(scene)
  }
}

test "wherever the diver stops, Nana is soon unfolded" {
  var scene = under_way(:doorstep)
  for birds in [45, 46, 74, 75, 162, 163, 168, 173, 175] {
    skip_to(edit scene, birds)
    pass(edit scene, 41)
    expect berth_of(scene, Stage(1280, 800)).width.abs() == 1.0
  }
}

test "no panel, tag or button covers Nana's face, alongside or ahead, in any window"
    with test_tabs {
  set_time_limit(5m)
  tab = open_page()
  call_nana_in_the_garden(tab)

  // The tags are widest with their counts.
  type_keys(tab, "1 space 4 space 1 space 5 space")
  wait(7s)
  expect tab.count(css(".byway-button")) == 1
  tab.click("Help")
  var moments = List<Scene>()
  for start in [under_way(:garden), entering(:goggles)] {
    var scene = copy start

    // She bobs up and down in a little over six seconds.
    for _ in 0..8 {
      pass(edit scene, 48)
      moments.push(scene)
    }
  }

  in_each_window(tab, after: 200ms, (width, height) => {
    stage = Stage(width, height)
    face = moments.flat_map(scene => face_of(scene, stage).map(spot => pixel_at(spot, stage)))
    covers = covers_on(tab, width, height).filter(cover => face.any(it => cover.overlaps(it)))
    expect (width, height, covers) == (width, height, [])
  })
}

test "her face is drawn where those tests take it to be, as she beckons" with test_tabs {
  set_time_limit(5m)
  var scene = entering(:goggles)
  pass(edit scene, 41)
  tab = open_page()
  call_nana_in_the_garden(tab)
  tab.click("Help")
  in_each_window(tab, after: 400ms, (width, height) => {
    stage = Stage(width, height)
    skin = face_of(scene, stage).count(spot => has_colour(tab, spot * stage.scale, 0xf0bd8e))
    expect skin >= 5
  })
}
