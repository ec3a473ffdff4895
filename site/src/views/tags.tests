import test_tabs { BoundingBox, BrowserTab, becomes_true, css, wait }
import ../helpers/layouts { fits, gap_between, in_each_window, windows }
import ../helpers/pages { at_work, dive_in, in_hand, open_page, open_phone, readings, type_keys }
import ../helpers/pointers {
  chest, ears, eyes, fingers, herd, lead_calmly, legs, memory, middle_of, point,
}
import ../stage { Stage }

with test_tabs

test "her chest's tag holds steady while the birds in her legs fade" {
  set_time_limit(120s)
  tab = open_page()
  dive_in(tab)
  herd(tab, chest, legs)
  wait(14s)
  for _ in 0..50 {
    wait(200ms)
    expect tab.texts(css(".tags .in-chest")) == ["Chest 260"]
  }

  expect readings(tab)[0] == "260"
}

test "with or without its count, each tag shows whole beside its own, in every window" {
  set_time_limit(5m)
  has_counts = each(true, false)
  tab = open_page()
  dive_in(tab)
  if has_counts {
    for chamber in [fingers, eyes, ears, memory, legs] { herd(tab, chest, chamber) }
    expect at_work(tab).size == 5
  }

  // The help stops the dive, so that no bird fades while the window changes.
  tab.click("Help")
  in_each_window(tab, after: 200ms, (width, height) => {
    expect (width, height, misplaced_tags(tab, width, height)) == (width, height, [])
  })
}

// The tags that are partly off the screen, under a panel or another tag, or not by their chambers.
fn misplaced_tags(tab: BrowserTab, width: Int, height: Int) -> List<Text> {
  boxes = tab.bounding_boxes(css(".tags li"))
  panels = tab.bounding_boxes(css(".gauges, .route, .caption, .tools, .handful, .dive-again"))
  expect boxes.size == 6 and panels.size == 6
  expect panels.all(panel => fits(panel, width, height))
  expect panels.all(panel => panels.count(other => other.overlaps(panel)) == 1)
  var misplaced = List<Text>()
  for i, box in boxes {
    is_whole =
      fits(box, width, height) and (boxes + panels).count(other => other.overlaps(box)) == 1
    if not is_whole or not is_beside(box, Chamber.all[i], Stage(width, height)) {
      misplaced.push(Chamber.all[i].label)
    }
  }

  misplaced
}

// Whether a tag is close to a chamber without covering it, and further from all the others.
fn is_beside(box: BoundingBox, chamber: Chamber, stage: Stage) -> Bool {
  0.0 <= gap_between(box, chamber, stage) <= 30.0
    and Chamber.all.min_by(other => gap_between(box, other, stage)) == chamber
}

test "on a phone, the tags of her ears and her chest are beside them" {
  set_time_limit(120s)
  tab = open_phone()
  dive_in(tab)
  astray = [Chamber.chest, :ears].filter(chamber => {
    not is_beside(tab.bounding_box(css(".tags .in-{chamber.name}")), chamber, Stage(390, 800))
  })

  expect astray == []
}

fn tag_of(chamber: Chamber) -> Text { css(".tags .in-{chamber.name}") }

test "birds that are led calmly to the tag of her legs go to work there" {
  set_time_limit(120s)
  tab = open_page()
  dive_in(tab)
  point(tab, chest)
  tab.pointer_down()
  wait(1s)
  lead_calmly(tab, chest, middle_of(tab, tag_of(:legs)), spot => point(tab, spot))
  tab.pointer_up()
  wait(2s)
  expect at_work(tab) == ["Legs 40"] and readings(tab)[3] == "56"
}

test "a press on the tag of her chest cups a handful, which goes home from open water" {
  set_time_limit(120s)
  tab = open_page()
  dive_in(tab)
  start = middle_of(tab, tag_of(:chest))
  point(tab, start)
  tab.pointer_down()
  wait(1s)
  expect in_hand(tab) == ["40"]

  // This passes over the tag of her legs.
  passed = middle_of(tab, tag_of(:legs))
  lead_calmly(tab, start, passed, spot => point(tab, spot))
  lead_calmly(tab, passed, (legs.0, 560.0), spot => point(tab, spot))
  expect in_hand(tab) == ["40"]
  tab.pointer_up()
  wait(3s)
  expect at_work(tab) == [] and readings(tab) == ["300", "189", "0 m", "56"]
}

// The middle of a tag, or a spot just inside one of its corners.
fn spot_on(tab: BrowserTab, chamber: Chamber, corner: (F64, F64)) -> (F64, F64) {
  box = tab.bounding_box(tag_of(chamber))
  (box.x + 1.0 + (box.width - 2.0) * corner.0, box.y + 1.0 + (box.height - 2.0) * corner.1)
}

// Gathers a handful on one tag, and lets it go on another before the hand has had time to be rough.
fn toss(tab: BrowserTab, from: Chamber, to: Chamber, corner: (F64, F64), time: Duration) {
  point(tab, spot_on(tab, from, corner))
  tab.pointer_down()
  wait(time)
  point(tab, spot_on(tab, to, corner))
  tab.pointer_up()
}

test "every tag takes birds for its chamber and gives them back, in every window" {
  set_time_limit(10m)
  first = each(0, 5, 10)
  corners = [(0.5, 0.5), (0.0, 0.0), (1.0, 0.0), (0.0, 1.0), (1.0, 1.0)]
  tab = open_page()
  dive_in(tab)
  type_keys(tab, "h h")
  var turn = 0
  in_each_window(
    tab,
    after: 200ms,
    among: windows[first..min(first + 5, windows.size)],
    (width, height) => {
      for i, chamber in Chamber.all[1..] {
        toss(tab, :chest, chamber, corners[(i + turn) % 5], 200ms)
      }

      five_each: List<Text> = ["Legs 5", "Fingers 5", "Eyes 5", "Ears 5", "Memory 5"]
      _ = becomes_true(5s, () => at_work(tab) == five_each)
      expect (width, height, at_work(tab)) == (width, height, five_each)
      for i, chamber in Chamber.all[1..] {
        toss(tab, chamber, :chest, corners[(i + turn) % 5], 200ms)
      }

      expect (width, height, at_work(tab), readings(tab)[3]) == (width, height, [], "56")
      turn += 1
    },
  )
}

test "on a phone, a tag gets as many birds as its chamber has room for, and a press takes them all" {
  set_time_limit(120s)
  tab = open_phone()
  dive_in(tab)
  for chamber in Chamber.all[2..] { toss(tab, :chest, chamber, (0.5, 0.5), 800ms) }
  wait(4s)
  expect at_work(tab) == ["Fingers 28", "Eyes 26", "Ears 18", "Memory 10"]
  for chamber in Chamber.all[2..] { toss(tab, chamber, :chest, (0.5, 0.5), 800ms) }
  expect at_work(tab) == []
}

test "a press that's held where a tag appears counts as a press on it" {
  set_time_limit(120s)
  tab = open_page()
  dive_in(tab)
  spot = middle_of(tab, tag_of(:chest))
  tab.reload()
  tab.click("Breathe in")
  point(tab, spot)
  tab.pointer_down()
  wait(6s)
  expect in_hand(tab) == ["40"]
}
