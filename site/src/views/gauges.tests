import test_tabs { BoundingBox, BrowserTab, becomes_true, css, role, wait }
import ../helpers/layouts { covers_on, fits, in_each_window, windows }
import ../helpers/pages {
  at_work, call_nana_in_the_garden, dive_in, in_hand, open_page, open_phone, readings, sea,
  type_keys,
}
import ../helpers/pointers {
  chest, ears, eyes, fingers, herd, lead_calmly, legs, memory, middle_of, point,
}
import ../stage { Stage }

with test_tabs

test "a handful in her legs is forty birds, which take her 40/70 of the way and are gone" {
  set_time_limit(120s)
  tab = open_page()
  dive_in(tab)

  // The swim takes 70 birds and the memory 4.5, and 36 are set aside for the way up.
  expect readings(tab) == ["300", "189", "0 m", "56"]
  herd(tab, chest, legs)
  expect tab.texts(css(".tags li")) == ["Chest 260", "Legs 40", "Fingers", "Eyes", "Ears", "Memory"]
  wait(25s)
  expect readings(tab) == ["260", "189", "3 m", "56"] and at_work(tab) == []
  expect tab.attribute(role(:progressbar), "aria-valuenow") == "57"
}

test "her chest's tag holds steady while the birds in her legs fade" {
  set_time_limit(120s)
  tab = open_page()
  dive_in(tab)
  herd(tab, chest, legs)
  wait(14s)
  for _ in 0..50 {
    wait(200ms)
    expect tab.texts(css(".tags .in-chest")) == ["Chest 260"]
  }

  expect readings(tab)[0] == "260"
}

fn shake_the_mouse(tab: BrowserTab) {
  point(tab, chest)
  tab.pointer_down()
  for spot in [legs, eyes, legs, chest] {
    point(tab, spot)
    wait(200ms)
  }

  tab.pointer_up()
}

test "shaking the flock makes her heart race, and she calms when it stops" {
  set_time_limit(120s)
  tab = open_page()
  dive_in(tab)
  shake_the_mouse(tab)
  expect tab.is_visible("Her heart is racing, and the flock scatters.")
  wait(9s)
  expect readings(tab)[3] == "56"
    and not tab.is_visible("Her heart is racing, and the flock scatters.")
}

test "the way up takes six seconds by the clock, even while her heart races" {
  set_time_limit(120s)
  tab = open_page()
  dive_in(tab)
  herd(tab, chest, legs)
  wait(6s)
  shake_the_mouse(tab)
  expect tab.is_visible("Her heart is racing, and the flock scatters.")
  expect readings(tab)[2] == "1 m"
  tab.click("Go up")
  wait(5600ms)
  expect not tab.is_visible("She turned back. The place will keep.")
  wait(800ms)
  expect tab.is_visible("She turned back. The place will keep.")
}

test "a second finger doesn't steal the hand, and a touch that's interrupted costs no birds" {
  set_time_limit(120s)
  is_interrupted = each(false, true)
  tab = open_page()
  dive_in(tab)
  tab.finger_down(css(sea), chest.0, chest.1)
  tab.finger_down(css(sea), eyes.0, eyes.1, finger: 2)
  tab.finger_up(finger: 2)
  for x in [480.0, 400.0, 320.0] {
    wait(800ms)
    tab.finger_move(css(sea), x, 340.0)
  }

  if is_interrupted { tab.cancel_touch() } else { tab.finger_up() }
  wait(2s)
  expect at_work(tab).join("") == if is_interrupted { "" } else { "Legs 40" }
}

test "with or without its count, each tag shows whole beside its own, in every window" {
  set_time_limit(5m)
  has_counts = each(true, false)
  tab = open_page()
  dive_in(tab)
  if has_counts {
    for chamber in [fingers, eyes, ears, memory, legs] { herd(tab, chest, chamber) }
    expect at_work(tab).size == 5
  }

  // The help stops the dive, so that no bird fades while the window changes.
  tab.click("Help")
  in_each_window(tab, after: 200ms, (width, height) => {
    expect (width, height, misplaced_tags(tab, width, height)) == (width, height, [])
  })
}

// The tags that are partly off the screen, under a panel or another tag, or not by their chambers.
fn misplaced_tags(tab: BrowserTab, width: Int, height: Int) -> List<Text> {
  boxes = tab.bounding_boxes(css(".tags li"))
  panels = tab.bounding_boxes(css(".gauges, .route, .caption, .tools, .handful, .dive-again"))
  expect boxes.size == 6 and panels.size == 6
  expect panels.all(panel => fits(panel, width, height))
  expect panels.all(panel => panels.count(other => other.overlaps(panel)) == 1)
  var misplaced = List<Text>()
  for i, box in boxes {
    is_whole =
      fits(box, width, height) and (boxes + panels).count(other => other.overlaps(box)) == 1
    if not is_whole or not is_beside(box, Chamber.all[i], Stage(width, height)) {
      misplaced.push(Chamber.all[i].label)
    }
  }

  misplaced
}

// How near a box comes to a chamber, in her body's units. Her ears' chamber has a radius of 30.
fn gap_between(box: BoundingBox, chamber: Chamber, stage: Stage) -> F64 {
  gaps = List.filled_by(81, i => {
    spot = at(box.x + box.width * F64(i % 9) / 8.0, box.y + box.height * F64(i / 9) / 8.0)
    hollow_of(chamber).gap_to(stage.swimming_pose().to_body(spot / stage.scale), 0)
  })

  gaps.min() else panic("there are 81")
}

// Whether a tag is close to a chamber without covering it, and further from all the others.
fn is_beside(box: BoundingBox, chamber: Chamber, stage: Stage) -> Bool {
  0.0 <= gap_between(box, chamber, stage) <= 30.0
    and Chamber.all.min_by(other => gap_between(box, other, stage)) == chamber
}

test "on a phone, the tags of her ears and her chest are beside them" {
  set_time_limit(120s)
  tab = open_phone()
  dive_in(tab)
  astray = [Chamber.chest, :ears].filter(chamber => {
    not is_beside(tab.bounding_box(css(".tags .in-{chamber.name}")), chamber, Stage(390, 800))
  })

  expect astray == []
}

test "the byway's button and Dive again are big enough to tap, and clear of all else, in every window" {
  set_time_limit(5m)
  tab = open_page()
  call_nana_in_the_garden(tab)
  type_keys(tab, "1 space 3 space")
  wait(4s)
  tab.click("Help")
  in_each_window(tab, after: 200ms, (width, height) => {
    for target in [css(".byway-button"), css(".dive-again")] {
      button = tab.bounding_box(target)
      expect fits(button, width, height) and min(button.width, button.height) >= 44.0
      expect not tab.overflows_horizontally(target)
      covers = covers_on(tab, width, height).filter(cover => cover.overlaps(button))
      expect (width, height, covers) == (width, height, [button])
      expect Chamber.all.all(chamber => gap_between(button, chamber, Stage(width, height)) > 26.0)
    }
  })
}

test "the route's panel, the tags and the caption follow her through a byway and back" {
  set_time_limit(5m)
  bar = css(".byways [role=progressbar]")
  tab = open_page()
  call_nana_in_the_garden(tab)
  swum = tab.attribute(css(".way"), "aria-valuenow")
  tab.press("f")
  expect tab.is_visible("Potting Shed, 0 of 20 out") and tab.attribute(bar, "aria-valuenow") == "0"

  type_keys(tab, "1 space 2 space 6 space 1 space")
  expect becomes_true(20s, () => tab.is_visible("Potting Shed, 0% loosened"))
  expect tab.attribute(bar, "aria-valuenow") == "40"
  expect tab.texts(css(".tags .wanted")) == ["Fingers", "Eyes"]

  type_keys(tab, "1 space 3 space 1 space 4 space")
  expect becomes_true(25s, () => tab.is_visible("My first goggles."))
  expect tab.has_text(css(".caption"), "I threw them overboard in a temper.")
  expect tab.is_visible("Potting Shed, 20 to swim back")
    and tab.attribute(bar, "aria-valuenow") == "60"
  expect tab.texts(css(".byways .done")) == ["50"] and tab.count(css(".byway-button")) == 0
  expect tab.attribute(css(".way"), "aria-valuenow") == swum

  type_keys(tab, "1 space 2 space")
  expect becomes_true(20s, () => tab.is_visible("The Kitchen Garden, 6 m"))
  expect tab.count(bar) == 0 and tab.texts(css(".byways .done")) == ["50"]
}

fn tag_of(chamber: Chamber) -> Text { css(".tags .in-{chamber.name}") }

test "birds that are led calmly to the tag of her legs go to work there" {
  set_time_limit(120s)
  tab = open_page()
  dive_in(tab)
  point(tab, chest)
  tab.pointer_down()
  wait(1s)
  lead_calmly(tab, chest, middle_of(tab, tag_of(:legs)), spot => point(tab, spot))
  tab.pointer_up()
  wait(2s)
  expect at_work(tab) == ["Legs 40"] and readings(tab)[3] == "56"
}

test "a press on the tag of her chest cups a handful, which goes home from open water" {
  set_time_limit(120s)
  tab = open_page()
  dive_in(tab)
  start = middle_of(tab, tag_of(:chest))
  point(tab, start)
  tab.pointer_down()
  wait(1s)
  expect in_hand(tab) == ["40"]

  // This passes over the tag of her legs.
  passed = middle_of(tab, tag_of(:legs))
  lead_calmly(tab, start, passed, spot => point(tab, spot))
  lead_calmly(tab, passed, (legs.0, 560.0), spot => point(tab, spot))
  expect in_hand(tab) == ["40"]
  tab.pointer_up()
  wait(3s)
  expect at_work(tab) == [] and readings(tab) == ["300", "189", "0 m", "56"]
}

// The middle of a tag, or a spot just inside one of its corners.
fn spot_on(tab: BrowserTab, chamber: Chamber, corner: (F64, F64)) -> (F64, F64) {
  box = tab.bounding_box(tag_of(chamber))
  (box.x + 1.0 + (box.width - 2.0) * corner.0, box.y + 1.0 + (box.height - 2.0) * corner.1)
}

// Gathers a handful on one tag, and lets it go on another before the hand has had time to be rough.
fn toss(tab: BrowserTab, from: Chamber, to: Chamber, corner: (F64, F64), time: Duration) {
  point(tab, spot_on(tab, from, corner))
  tab.pointer_down()
  wait(time)
  point(tab, spot_on(tab, to, corner))
  tab.pointer_up()
}

test "every tag takes birds for its chamber and gives them back, in every window" {
  set_time_limit(10m)
  first = each(0, 5, 10)
  corners = [(0.5, 0.5), (0.0, 0.0), (1.0, 0.0), (0.0, 1.0), (1.0, 1.0)]
  tab = open_page()
  dive_in(tab)
  type_keys(tab, "h h")
  var turn = 0
  in_each_window(
    tab,
    after: 200ms,
    among: windows[first..min(first + 5, windows.size)],
    (width, height) => {
      for i, chamber in Chamber.all[1..] {
        toss(tab, :chest, chamber, corners[(i + turn) % 5], 200ms)
      }

      five_each: List<Text> = ["Legs 5", "Fingers 5", "Eyes 5", "Ears 5", "Memory 5"]
      _ = becomes_true(5s, () => at_work(tab) == five_each)
      expect (width, height, at_work(tab)) == (width, height, five_each)
      for i, chamber in Chamber.all[1..] {
        toss(tab, chamber, :chest, corners[(i + turn) % 5], 200ms)
      }

      expect (width, height, at_work(tab), readings(tab)[3]) == (width, height, [], "56")
      turn += 1
    },
  )
}

test "on a phone, a tag gets as many birds as its chamber has room for, and a press takes them all" {
  set_time_limit(120s)
  tab = open_phone()
  dive_in(tab)
  for chamber in Chamber.all[2..] { toss(tab, :chest, chamber, (0.5, 0.5), 800ms) }
  wait(4s)
  expect at_work(tab) == ["Fingers 28", "Eyes 26", "Ears 18", "Memory 10"]
  for chamber in Chamber.all[2..] { toss(tab, chamber, :chest, (0.5, 0.5), 800ms) }
  expect at_work(tab) == []
}

test "a press that's held where a tag appears counts as a press on it" {
  set_time_limit(120s)
  tab = open_page()
  dive_in(tab)
  spot = middle_of(tab, tag_of(:chest))
  tab.reload()
  tab.click("Breathe in")
  point(tab, spot)
  tab.pointer_down()
  wait(6s)
  expect in_hand(tab) == ["40"]
}
