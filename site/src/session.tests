import test_tabs { BrowserTab, becomes_true, css, wait }
import ./helpers/pages {
  at_work, call_nana_in_the_garden, dive_in, go_up, in_hand, open_page, open_with, readings, sea,
  spare, supply, swim_to_nana, type_keys,
}
import ./helpers/pointers { chest, fingers, herd, lead, lead_calmly, legs, point }

with test_tabs

test "a press that begins as she ducks under cups a handful" {
  set_time_limit(120s)
  tab = open_page()
  tab.click("Breathe in")
  wait(4400ms)
  point(tab, chest)
  tab.pointer_down()
  wait(2s)
  lead_calmly(tab, chest, legs, spot => point(tab, spot))
  tab.pointer_up()
  wait(1s)
  expect at_work(tab) == ["Legs 40"]
}

test "an early press counts just if it's still held, wherever and whenever it began" {
  set_time_limit(5m)
  (pressed_after, start, is_held) = each(
    (0s, fingers, true),
    (4s, chest, true),
    (4800ms, (1200.0, 600.0), true),
    (4800ms, chest, false),
  )
  tab = open_page()
  tab.click("Breathe in")
  wait(pressed_after)
  tab.finger_down(css(sea), start.0, start.1)
  if start != chest { tab.finger_move(css(sea), chest.0, chest.1) }
  if not is_held { tab.finger_up() }
  wait(5400ms - pressed_after)
  expect readings(tab)[3] == "56"
  wait(600ms)
  expect in_hand(tab).join("") == if is_held { "40" } else { "" }
  if is_held {
    lead_calmly(tab, chest, legs, spot => tab.finger_move(css(sea), spot.0, spot.1))
    tab.finger_up()
  } else {
    // This closes an open hand, but would let go of any birds in a cupped one.
    type_keys(tab, "2 space")
    wait(2s)
  }

  wait(1s)
  expect at_work(tab).join("") == if is_held { "Legs 40" } else { "" }
}

test "Tab and Space send her up" {
  set_time_limit(120s)
  tab = open_page()
  dive_in(tab)
  tab.press("tab")
  expect tab.is_focused("Go up")
  tab.press("space")
  expect tab.is_visible("Button carries her safely up.")
}

test "Space does just what a click does, on every button in a dive" {
  set_time_limit(5m)
  (clicked, keyed) = (open_page(browser: "mouse"), open_page(browser: "keyboard"))
  clicked.click("Breathe in")
  dive_in(keyed)

  // Go up comes after the others that need her to be herding.
  buttons = ["Sound", "Help", "Handful 40", "Go up", "Dive again"]
  expect keyed.count(css("button")) == buttons.size
  for button in buttons {
    before = keyed.screen()
    clicked.click(button)
    keyed.focus(button)
    keyed.press("space")
    expect keyed.screen() == clicked.screen() and keyed.screen() != before
    if button == "Help" {
      for tab in [clicked, keyed] { tab.click("Close") }
    }
  }
}

test "a digit goes back to herding from the button that has the focus" {
  set_time_limit(120s)
  tab = open_page()
  dive_in(tab)
  tab.click("Help")
  tab.click("Close")
  expect tab.is_focused("Help")
  type_keys(tab, "1 space 2 space")
  wait(4s)
  expect at_work(tab) == ["Legs 40"] and tab.count(css("dialog")) == 0
}

test "Escape forgets the waiting keys, and sends the handful home at no cost" {
  set_time_limit(120s)
  tab = open_page()
  dive_in(tab)
  type_keys(tab, "1 space 2 space 1 space 4 space")
  wait(1600ms)
  tab.press("escape")
  wait(10s)
  expect at_work(tab) == [] and readings(tab)[..2] == ["300", "189"]
}

test "Escape opens the hand under a held pointer, and birds that were let go carry on" {
  set_time_limit(120s)
  tab = open_page()
  dive_in(tab)
  herd(tab, chest, fingers)
  lead(tab, chest, legs)
  tab.press("escape")
  tab.pointer_up()
  wait(1s)
  expect at_work(tab) == ["Fingers 28"]

  tab.click("Help")
  expect tab.count(css("dialog")) == 1
  tab.press("escape")
  expect tab.count(css("dialog")) == 0
}

test "H takes its turn among the keys, and the next dive starts at forty" {
  set_time_limit(5m)
  tab = open_page()
  dive_in(tab)
  type_keys(tab, "1 space 2 space h 1 space 4 space h 1 space 6 space")
  expect tab.is_visible("Handful 40")
  wait(10s)
  expect at_work(tab) == ["Legs 40", "Eyes 15", "Memory 5"] and tab.is_visible("Handful 5")
  tab.click("Go up")
  expect tab.count(css(".handful")) == 0
  wait(7s)
  tab.click("Back to the chart")
  dive_in(tab)
  expect tab.is_visible("Handful 40")
}

test "the button and H set the size for the next press, and H goes back to herding" {
  set_time_limit(120s)
  tab = open_page()
  dive_in(tab)
  tab.click("Handful 40")
  lead(tab, chest, legs)
  tab.press("h")
  expect tab.is_visible("Handful 5")
  tab.pointer_up()
  herd(tab, chest, fingers)
  expect at_work(tab) == ["Legs 15", "Fingers 5"]

  tab.click("Handful 5")
  type_keys(tab, "H space")
  wait(1s)
  expect tab.is_visible("Handful 15") and at_work(tab) == ["Legs 15"]
}

test "the hand shows what it holds, and keeps it when the size changes" {
  set_time_limit(120s)
  tab = open_page()
  dive_in(tab)
  expect tab.has_text(css(".caption"), "Press and hold") and in_hand(tab) == []
  type_keys(tab, "1 space h")
  wait(2s)
  expect in_hand(tab) == ["40"] and tab.is_visible("Handful 15")
  expect not tab.has_text(css(".caption"), "Press and hold")
  type_keys(tab, "2 space")
  wait(3s)
  expect at_work(tab) == ["Legs 40"] and in_hand(tab) == []
  type_keys(tab, "2 space 1 space")
  wait(1s)
  expect in_hand(tab) == ["15"]
  wait(2s)
  expect at_work(tab) == ["Legs 25"]
}

test "Escape takes back an early press too" {
  set_time_limit(120s)
  tab = open_page()
  tab.click("Breathe in")
  point(tab, chest)
  tab.pointer_down()
  tab.press("escape")
  wait(6s)
  expect in_hand(tab) == [] and tab.is_visible("Chest 300")
}

test "F follows Nana at once, even with keys waiting or a pointer held, and then leaves it" {
  set_time_limit(120s)
  is_by_pointer = each(false, true)
  tab = open_page()
  call_nana_in_the_garden(tab)
  if is_by_pointer { lead(tab, chest, legs) } else { type_keys(tab, "1 space 2 space") }
  before = spare(tab)
  tab.press("f")
  expect spare(tab) == before - 50
  tab.press("F")
  expect spare(tab) == before
  if is_by_pointer { tab.pointer_up() }
  wait(4s)
  expect at_work(tab) == ["Legs 40", "Memory 5"]
}

test "the button offers a byway while Nana beckons, and a click or Space follows her and leaves it" {
  set_time_limit(120s)
  tab = open_page()
  call_nana_in_the_garden(tab)
  before = spare(tab)
  tab.click("Follow Nana 50 birds")
  expect spare(tab) == before - 50 and tab.is_focused("Leave it")
  tab.press("space")
  expect spare(tab) == before and tab.is_visible("Follow Nana 50 birds")

  // The button goes with the last bird in her memory, and the keys still work without its focus.
  expect becomes_true(25s, () => tab.count(css(".byway-button")) == 0)
  expect at_work(tab) == [] and tab.has_text(css(".caption"), "byway")
  type_keys(tab, "1 space 6 space")
  expect becomes_true(5s, () => tab.is_visible("Follow Nana 50 birds"))
  tab.click("Go up")
  expect tab.count(css(".byway-button")) == 0
}

test "the button acts once for a tap or a click, even while a finger holds the hand" {
  set_time_limit(120s)
  tab = open_page()
  call_nana_in_the_garden(tab)
  before = spare(tab)
  tab.tap("Follow Nana 50 birds")
  expect spare(tab) == before - 50
  tab.finger_down(css(sea), chest.0, chest.1)
  tab.finger_down("Leave it", 20.0, 20.0, finger: 2)
  tab.finger_up(finger: 2)
  expect spare(tab) == before
  tab.click("Follow Nana 50 birds")
  expect spare(tab) == before - 50
  wait(1s)
  expect in_hand(tab) == ["40"]
}

test "when Spare doesn't cover a byway, the button says how many are lacking, and F does nothing" {
  set_time_limit(5m)
  tab = open_with(`{"remembered":["garden","chapel","wreck"]}`)
  dive_in(tab)

  // Her fingers, eyes and ears waste about seventy of the ninety-eight spare birds.
  type_keys(tab, "1 space 2 space 1 space 3 space 1 space 4 space 1 space 5 space")
  wait(32s)
  type_keys(tab, "1 space 6 space")
  expect becomes_true(5s, () => tab.count(css(".byway-button")) == 1)
  before = spare(tab)
  expect before < 40 and tab.is_disabled("Follow Nana 40 birds, {40 - before} lacking")
  expect not tab.overflows_horizontally(css(".byway-button"))
  tab.press("f")
  expect spare(tab) == before and not tab.is_visible("Leave it")
}

test "F goes back to herding, and does nothing else unless Nana is beckoning" {
  set_time_limit(120s)
  tab = open_page()
  dive_in(tab)
  tab.focus("Go up")
  type_keys(tab, "f space")
  wait(1s)
  expect in_hand(tab).size == 1 and spare(tab) == 189 and tab.is_visible("Go up")
}

test "the help explains the byways and diving again, and lists Space, H, F, Escape and A" {
  tab = open_page()
  tab.click("Help")
  expect tab.is_visible("Follow Nana")
    and tab.is_visible("Leave it")
    and tab.is_visible("Dive again")
  tab.click(css("summary"))
  for label in [
    "Cup the hand, or let go",
    "Change the size of a handful",
    "Follow Nana, or leave it",
    "Take back a gesture",
    "Start this dive again",
  ] {
    expect tab.is_visible(label)
  }
}

const all_memories = `{"remembered":["garden","chapel","wreck","lanterns","doorstep"]}`

fn expect_a_fresh_dive(tab: BrowserTab, title: Str, spare_birds: Int) {
  expect tab.is_visible("Go up") and tab.count(css("dialog")) == 0
  expect tab.texts(css(".route p")) == [title]
  expect readings(tab) == ["300", "{spare_birds}", "0 m", "56"]
  expect tab.is_visible("Handful 40") and tab.is_visible("Chest 300")
}

test "Dive again in a report starts that dive within six seconds, and the keys then herd" {
  set_time_limit(120s)
  tab = open_page()
  dive_in(tab)
  tab.click("Go up")

  // The report would give the focus back to this button.
  tab.focus("Help")
  wait(7s)
  tab.press("tab")
  expect tab.is_focused("Back to the chart")
  tab.click("Dive again")
  expect tab.count(css("dialog, .chart")) == 0
  wait(6s)
  expect_a_fresh_dive(tab, "The Kitchen Garden, 6 m", 189)
  tab.press("space")
  wait(1s)
  expect in_hand(tab).size == 1 and tab.count(css("dialog")) == 0
}

test "A repeats a dive that has just opened the next place, whose memory is kept" {
  set_time_limit(5m)
  is_in_report = each(true, false)
  tab = open_page()
  dive_in(tab)
  supply(tab, "2", () => tab.is_visible("The Kitchen Garden. She’s here."))
  type_keys(tab, "1 space 6 space")
  expect becomes_true(30s, () => not tab.is_visible("Go up"))
  if is_in_report {
    expect becomes_true(7s, () => tab.is_visible("Back to the chart"))
  }

  tab.press("a")
  wait(if is_in_report { 6s } else { 12s })
  expect_a_fresh_dive(tab, "The Kitchen Garden, 6 m", 189)
  go_up(tab)
  tab.click("Back to the chart")
  expect not tab.is_disabled("The Kelp Chapel")
  tab.click("Logbook")
  expect tab.is_visible("1 of 5 memories, 0 of 18 wonders, and 0 of 10 keepsakes.")
}

test "Shift and A repeat the last dive after she has run low, with its net tied again" {
  set_time_limit(10m)
  snagged = "A lost net has snagged her."
  tab = open_with(all_memories)
  tab.set_frame_rate(4)
  tab.click("The Whales’ Doorstep")
  dive_in(tab)
  supply(tab, "2", () => tab.is_visible(snagged))
  supply(tab, "3", () => tab.count(css(".route .in-fingers.done")) == 1)
  supply(tab, "3 4 5", () => spare(tab) == 0)
  type_keys(tab, "escape h h")
  expect tab.is_visible("Handful 5")
  supply(tab, "3 4 5 3 4 5", () => readings(tab)[0] == "30")
  expect becomes_true(7s, () => tab.is_visible("Back to the chart"))
  expect tab.has_text(css(".outcome"), "The flock ran low")
  tab.press("shift+a")
  wait(6s)
  expect_a_fresh_dive(tab, "The Whales’ Doorstep, 40 m", 77)
  expect tab.count(css(".route .done")) == 0
  supply(tab, "2", () => tab.is_visible(snagged))
  expect readings(tab)[2] == "28 m"
}

test "a keepsake can be found again on the next dive, and the logbook keeps it" {
  set_time_limit(5m)
  tab = open_page()
  call_nana_in_the_garden(tab)
  type_keys(tab, "f 1 space 2 space")
  expect becomes_true(20s, () => tab.is_visible("Potting Shed, 0% loosened"))
  supply(tab, "3 4", () => tab.texts(css(".byways .done")) == ["50"])
  go_up(tab)
  expect tab.texts(css(".keepsakes b")) == ["My first goggles"]
  tab.click("Dive again")
  wait(6s)
  swim_to_nana(tab)
  expect tab.is_visible("Follow Nana 50 birds")
  go_up(tab)
  expect tab.count(css(".keepsakes .blank")) == 2
  tab.click("Back to the chart")
  tab.click("Logbook")
  expect tab.has_text(css(".outcome"), "and 1 of 10 keepsakes.")
}

test "three presses of A in a report start one dive, whose own report then stays open" {
  set_time_limit(120s)
  tab = open_page()
  dive_in(tab)
  go_up(tab)
  for _ in 0..3 {
    tab.press("a")
    wait(300ms)
  }

  wait(10s)
  go_up(tab)
  wait(1m)
  expect tab.is_visible("She turned back. The place will keep.")
}

test "A does nothing on the chart, in the logbook or the help, or with Ctrl, Alt or Command" {
  set_time_limit(5m)
  tab = open_page()
  has_dived = each(false, true)
  if has_dived {
    dive_in(tab)
    go_up(tab)
    type_keys(tab, "ctrl+a alt+a meta+a")
    wait(1s)
    tab.click("Back to the chart")
  }

  tab.press("a")
  for book in ["Logbook", "Help"] {
    tab.click(book)
    tab.press("a")
    tab.click("Close")
  }

  wait(1s)
  dive_in(tab)
  type_keys(tab, "h 1 space 2 space")
  wait(30s)
  before = readings(tab)
  expect before[0] == "285" and at_work(tab) == []
  type_keys(tab, "ctrl+a alt+a meta+a")
  tab.click("Help")
  tab.press("a")
  tab.click("Close")
  wait(12s)
  expect readings(tab) == before and tab.is_visible("Go up")
}

test "under water, A acts at once, and she surfaces and sets off with no report or chart" {
  set_time_limit(5m)
  is_by_pointer = each(false, true)
  tab = open_page()
  dive_in(tab)
  type_keys(tab, "1 space 2 space 1 space 4 space h")
  wait(26s)
  if is_by_pointer { lead(tab, chest, legs) } else { type_keys(tab, "1 space 2 space 1 space") }
  always(
    () => tab.count(css("dialog, .chart")) == 0,
    () => {
      tab.press("a")
      expect not tab.is_visible("Go up")
      if is_by_pointer { tab.pointer_up() }
      wait(5600ms)
      expect readings(tab)[0] != "300"
      type_keys(tab, "a escape")
      wait(2s)
      tab.press("a")
      wait(8s)
    },
  )

  expect_a_fresh_dive(tab, "The Kitchen Garden, 6 m", 189)
  expect in_hand(tab) == [] and tab.count(css(".route .done")) == 0
  go_up(tab)
  tab.click("Back to the chart")
  tab.click("Logbook")
  expect tab.is_visible("0 of 5 memories, 1 of 18 wonders, and 0 of 10 keepsakes.")
}

test "an A that's held down asks only once" {
  set_time_limit(120s)
  tab = open_page()
  dive_in(tab)
  tab.key_down("a")
  expect not tab.is_visible("Go up")
  for _ in 0..14 {
    wait(1s)
    tab.key_repeat("a")
  }

  expect tab.is_visible("Go up")
}

test "Dive again is over the sea from when herding begins, and on the way up it skips the report" {
  set_time_limit(120s)
  tab = open_page()
  expect not tab.is_visible("Dive again")
  tab.click("Breathe in")
  wait(4600ms)
  expect not tab.is_visible("Dive again")
  wait(1s)
  box = tab.bounding_box("Dive again")
  tab.click("Go up")
  wait(5s)
  expect tab.bounding_box("Dive again") == box
  tab.click("Dive again")
  expect tab.is_disabled("Dive again") and tab.is_visible("She’ll dive again.")

  // The help holds up the way there, but doesn't take the request back.
  tab.click("Help")
  wait(10s)
  tab.click("Close")
  wait(2s)
  expect not tab.is_visible("Dive again") and tab.count(css("dialog, .chart")) == 0
  wait(5s)
  expect_a_fresh_dive(tab, "The Kitchen Garden, 6 m", 189)
  expect not tab.is_disabled("Dive again")
  go_up(tab)
  tab.click("Back to the chart")
  expect not tab.is_visible("Dive again")
}

test "a second finger presses Dive again, and the first cups the hand if it's held all the while" {
  set_time_limit(120s)
  tab = open_page()
  dive_in(tab)
  tab.press("h")
  tab.finger_down(css(sea), chest.0, chest.1)
  wait(1s)
  expect in_hand(tab) == ["15"]
  tab.finger_down("Dive again", 20.0, 20.0, finger: 2)
  tab.finger_up(finger: 2)
  wait(1s)
  expect tab.is_disabled("Dive again") and in_hand(tab) == []
  wait(12s)
  expect in_hand(tab) == ["40"] and tab.is_visible("Go up")
}

test "A still works in a report after a click outside it" {
  set_time_limit(120s)
  tab = open_page()
  dive_in(tab)
  go_up(tab)
  tab.point_at(css("dialog"), -100.0, 20.0)
  tab.pointer_down()
  tab.pointer_up()
  expect tab.is_visible("Back to the chart")
  tab.press("a")
  wait(6s)
  expect_a_fresh_dive(tab, "The Kitchen Garden, 6 m", 189)
}

const typed_ahead = "1 space 4 space 1 space 2 space 4 space 1 space"

test "keys that were typed ahead carry on after the help or a resize" {
  set_time_limit(5m)
  is_by_help = each(true, false)
  tab = open_page()
  dive_in(tab)
  type_keys(tab, typed_ahead)
  wait(4s)
  if is_by_help {
    tab.click("Help")
    wait(5s)
    tab.press("escape")
  } else {
    tab.resize(1281, 800)
  }

  wait(16s)
  expect at_work(tab) == ["Legs 40"] and 184 <= spare(tab) <= 186
}

type Pause = help_and_close | help_and_escape | resize | leave

fn pause(tab: BrowserTab, kind: Pause) {
  match kind {
    :help_and_close | :help_and_escape => {
      tab.click("Help")
      if kind == :help_and_close { tab.click("Close") } else { tab.press("escape") }
    }
    :resize => for (width, height) in [(390, 800), (1280, 800)] { tab.resize(width, height) }
    :leave => {
      tab.hide()
      tab.show()
    }
  }
}

test "a dive that's paused at every turn does with its keys just what one that's left alone does" {
  set_time_limit(10m)
  kind = each(Pause.all)
  (paused, left_alone) = (open_page(browser: "paused"), open_page(browser: "left alone"))
  paused.click("Breathe in")
  dive_in(left_alone)

  // The last keys leave the hand cupped, with none waiting.
  for tab in [paused, left_alone] { type_keys(tab, "1 space 2 space h 1 space") }
  for _ in 0..12 {
    pause(paused, kind)
    wait(400ms)
    expect paused.screen() == left_alone.screen()
  }

  expect at_work(paused) == ["Legs 40"] and in_hand(paused) == ["15"]
}

test "any pause sends a held pointer's birds home at no cost" {
  set_time_limit(5m)
  tab = open_page()
  dive_in(tab)
  for kind in Pause.all {
    tab.finger_down(css(sea), chest.0, chest.1)
    wait(400ms)
    expect in_hand(tab).size == 1
    tab.finger_move(css(sea), legs.0, legs.1)
    pause(tab, kind)
    wait(200ms)
    expect (kind, in_hand(tab)) == (kind, [])
    tab.finger_up()
  }

  wait(2s)
  expect at_work(tab) == [] and readings(tab) == ["300", "189", "0 m", "56"]
}

test "after a pause, Escape and a press on the sea still take keys back, and none outlives the dive" {
  set_time_limit(5m)
  way = each("escape", "press", "dive again", "go up")
  tab = open_page()
  dive_in(tab)
  type_keys(tab, typed_ahead)
  wait(1s)
  pause(tab, :help_and_escape)
  expect in_hand(tab).size == 1
  match way {
    "escape" => tab.press("escape")
    "press" => {
      point(tab, (1100.0, 600.0))
      tab.pointer_down()
      tab.pointer_up()
    }
    "dive again" => {
      tab.press("a")
      wait(11s)
    }
    else => {
      go_up(tab)
      tab.click("Back to the chart")
      dive_in(tab)
    }
  }

  wait(4s)
  expect_a_fresh_dive(tab, "The Kitchen Garden, 6 m", 189)
  expect in_hand(tab) == []
}

test "a digit and Space do nothing while a pointer holds the hand, then or later" {
  set_time_limit(120s)
  tab = open_page()
  dive_in(tab)
  point(tab, chest)
  tab.pointer_down()
  expect becomes_true(2s, () => in_hand(tab) == ["40"])
  type_keys(tab, "2 space")
  wait(4s)
  expect in_hand(tab) == ["40"] and at_work(tab) == []
  tab.pointer_up()
  wait(4s)
  expect in_hand(tab) == [] and at_work(tab) == [] and readings(tab) == ["300", "189", "0 m", "56"]
}

test "neither a moving mouse nor its right button takes a cupped hand from the keyboard" {
  set_time_limit(120s)
  tab = open_page()
  dive_in(tab)
  type_keys(tab, "1 space 4")
  wait(5s)
  for spot in [legs, (1100.0, 600.0)] {
    point(tab, spot)
    wait(400ms)
  }

  tab.right_click(css(sea))
  tab.press("space")
  always(() => readings(tab)[3] == "56", () => wait(3s))
  expect at_work(tab) == ["Eyes 26"]
}

test "a reload under water abandons the dive, and keeps what she had noticed" {
  set_time_limit(120s)
  tab = open_page()
  dive_in(tab)
  type_keys(tab, "1 space 2 space 1 space 4 space")
  expect becomes_true(20s, () => tab.is_visible("A seahorse."))
  expect tab.count(css(".route .done")) == 1
  tab.reload()
  expect tab.count(css(".chart")) == 1 and tab.count(css("dialog")) == 0
  tab.click("Logbook")
  expect tab.is_visible("0 of 5 memories, 1 of 18 wonders, and 0 of 10 keepsakes.")
  tab.click("Close")
  dive_in(tab)
  expect readings(tab)[..2] == ["300", "189"] and tab.count(css(".route .done")) == 0
}
