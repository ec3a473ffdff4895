import test_tabs { becomes_true, css, wait }
import ../helpers/pages { at_work, dive_in, in_hand, open_page, readings, sea, type_keys }
import ../helpers/pointers { chest, eyes, fingers, herd, lead, lead_calmly, legs, point }

with test_tabs

test "a press that begins as she ducks under cups a handful" {
  set_time_limit(120s)
  tab = open_page()
  tab.click("Breathe in")
  wait(4400ms)
  point(tab, chest)
  tab.pointer_down()
  wait(2s)
  lead_calmly(tab, chest, legs, spot => point(tab, spot))
  tab.pointer_up()
  wait(1s)
  expect at_work(tab) == ["Legs 40"]
}

test "an early press counts just if it's still held, wherever and whenever it began" {
  set_time_limit(5m)
  (pressed_after, start, is_held) = each(
    (0s, fingers, true),
    (4s, chest, true),
    (4800ms, (1200.0, 600.0), true),
    (4800ms, chest, false),
  )
  tab = open_page()
  tab.click("Breathe in")
  wait(pressed_after)
  tab.finger_down(css(sea), start.0, start.1)
  if start != chest { tab.finger_move(css(sea), chest.0, chest.1) }
  if not is_held { tab.finger_up() }
  wait(5400ms - pressed_after)
  expect readings(tab)[3] == "56"
  wait(600ms)
  expect in_hand(tab).join("") == if is_held { "40" } else { "" }
  if is_held {
    lead_calmly(tab, chest, legs, spot => tab.finger_move(css(sea), spot.0, spot.1))
    tab.finger_up()
  } else {
    // This closes an open hand, but would let go of any birds in a cupped one.
    type_keys(tab, "2 space")
    wait(2s)
  }

  wait(1s)
  expect at_work(tab).join("") == if is_held { "Legs 40" } else { "" }
}

test "Escape takes back an early press too" {
  set_time_limit(120s)
  tab = open_page()
  tab.click("Breathe in")
  point(tab, chest)
  tab.pointer_down()
  tab.press("escape")
  wait(6s)
  expect in_hand(tab) == [] and tab.is_visible("Chest 300")
}

test "Escape opens the hand under a held pointer, and birds that were let go carry on" {
  set_time_limit(120s)
  tab = open_page()
  dive_in(tab)
  herd(tab, chest, fingers)
  lead(tab, chest, legs)
  tab.press("escape")
  tab.pointer_up()
  wait(1s)
  expect at_work(tab) == ["Fingers 28"]

  tab.click("Help")
  expect tab.count(css("dialog")) == 1
  tab.press("escape")
  expect tab.count(css("dialog")) == 0
}

test "a digit and Space do nothing while a pointer holds the hand, then or later" {
  set_time_limit(120s)
  tab = open_page()
  dive_in(tab)
  point(tab, chest)
  tab.pointer_down()
  expect becomes_true(2s, () => in_hand(tab) == ["40"])
  type_keys(tab, "2 space")
  wait(4s)
  expect in_hand(tab) == ["40"] and at_work(tab) == []
  tab.pointer_up()
  wait(4s)
  expect in_hand(tab) == [] and at_work(tab) == [] and readings(tab) == ["300", "189", "0 m", "56"]
}

test "neither a moving mouse nor its right button takes a cupped hand from the keyboard" {
  set_time_limit(120s)
  tab = open_page()
  dive_in(tab)
  type_keys(tab, "1 space 4")
  wait(5s)
  for spot in [legs, (1100.0, 600.0)] {
    point(tab, spot)
    wait(400ms)
  }

  tab.right_click(css(sea))
  tab.press("space")
  always(() => readings(tab)[3] == "56", () => wait(3s))
  expect at_work(tab) == ["Eyes 26"]
}

test "a second finger doesn't steal the hand, and a touch that's interrupted costs no birds" {
  set_time_limit(120s)
  is_interrupted = each(false, true)
  tab = open_page()
  dive_in(tab)
  tab.finger_down(css(sea), chest.0, chest.1)
  tab.finger_down(css(sea), eyes.0, eyes.1, finger: 2)
  tab.finger_up(finger: 2)
  for x in [480.0, 400.0, 320.0] {
    wait(800ms)
    tab.finger_move(css(sea), x, 340.0)
  }

  if is_interrupted { tab.cancel_touch() } else { tab.finger_up() }
  wait(2s)
  expect at_work(tab).join("") == if is_interrupted { "" } else { "Legs 40" }
}
