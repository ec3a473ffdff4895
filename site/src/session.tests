import test_tabs { BrowserTab, becomes_true, css, wait }
import ./helpers {
  at_work, call_nana_in_the_garden, chest, dive_in, fingers, herd, lead, legs, open_page, point,
  readings, sea, spare, type_keys,
}

with test_tabs

// The count on the hand, if it's cupped.
fn in_hand(tab: BrowserTab) -> List<Text> { tab.texts(css(".hand-count")) }

// Goes from her chest to her legs, in steps that are calm even at five frames a second.
fn lead_calmly(tab: BrowserTab, move_to: fn((F64, F64))) {
  for step in 0..=10 {
    part = F64(step) / 10.0
    move_to((chest.0 + (legs.0 - chest.0) * part, chest.1 + (legs.1 - chest.1) * part))
    wait(200ms)
    expect readings(tab)[3] == "56"
  }
}

test "a press that begins as she ducks under cups a handful" {
  set_time_limit(120s)
  tab = open_page()
  tab.click("Breathe in")
  wait(4400ms)
  point(tab, chest)
  tab.pointer_down()
  wait(2s)
  lead_calmly(tab, spot => point(tab, spot))
  tab.pointer_up()
  wait(1s)
  expect at_work(tab) == ["Legs 40"]
}

test "an early press counts just if it's still held, wherever and whenever it began" {
  set_time_limit(5m)
  (pressed_after, start, is_held) = each(
    (0s, fingers, true),
    (4s, chest, true),
    (4800ms, (1200.0, 600.0), true),
    (4800ms, chest, false),
  )
  tab = open_page()
  tab.click("Breathe in")
  wait(pressed_after)
  tab.finger_down(css(sea), start.0, start.1)
  if start != chest { tab.finger_move(css(sea), chest.0, chest.1) }
  if not is_held { tab.finger_up() }
  wait(5400ms - pressed_after)
  expect readings(tab)[3] == "56"
  wait(600ms)
  expect in_hand(tab).join("") == if is_held { "40" } else { "" }
  if is_held {
    lead_calmly(tab, spot => tab.finger_move(css(sea), spot.0, spot.1))
    tab.finger_up()
  } else {
    // This closes an open hand, but would let go of any birds in a cupped one.
    type_keys(tab, "2 space")
    wait(2s)
  }

  wait(1s)
  expect at_work(tab).join("") == if is_held { "Legs 40" } else { "" }
}

test "Tab and Space send her up" {
  set_time_limit(120s)
  tab = open_page()
  dive_in(tab)
  tab.press("tab")
  expect tab.is_focused("Go up")
  tab.press("space")
  expect tab.is_visible("Button carries her safely up.")
}

test "Space does just what a click does, on every button in a dive" {
  set_time_limit(5m)
  (clicked, keyed) = (open_page(browser: "mouse"), open_page(browser: "keyboard"))
  clicked.click("Breathe in")
  dive_in(keyed)

  // Go up comes last, since it ends the herding.
  buttons = ["Sound", "Help", "Handful 40", "Go up"]
  expect keyed.count(css("button")) == buttons.size
  for button in buttons {
    before = keyed.screen()
    clicked.click(button)
    keyed.focus(button)
    keyed.press("space")
    expect keyed.screen() == clicked.screen() and keyed.screen() != before
    if button == "Help" {
      for tab in [clicked, keyed] { tab.click("Close") }
    }
  }
}

test "a digit goes back to herding from the button that has the focus" {
  set_time_limit(120s)
  tab = open_page()
  dive_in(tab)
  tab.click("Help")
  tab.click("Close")
  expect tab.is_focused("Help")
  type_keys(tab, "1 space 2 space")
  wait(4s)
  expect at_work(tab) == ["Legs 40"] and tab.count(css("dialog")) == 0
}

test "Escape forgets the waiting keys, and sends the handful home at no cost" {
  set_time_limit(120s)
  tab = open_page()
  dive_in(tab)
  type_keys(tab, "1 space 2 space 1 space 4 space")
  wait(1600ms)
  tab.press("escape")
  wait(10s)
  expect at_work(tab) == [] and readings(tab)[..2] == ["300", "189"]
}

test "Escape opens the hand under a held pointer, and birds that were let go carry on" {
  set_time_limit(120s)
  tab = open_page()
  dive_in(tab)
  herd(tab, chest, fingers)
  lead(tab, chest, legs)
  tab.press("escape")
  tab.pointer_up()
  wait(1s)
  expect at_work(tab) == ["Fingers 28"]

  tab.click("Help")
  expect tab.count(css("dialog")) == 1
  tab.press("escape")
  expect tab.count(css("dialog")) == 0
}

test "H takes its turn among the keys, and the next dive starts at forty" {
  set_time_limit(5m)
  tab = open_page()
  dive_in(tab)
  type_keys(tab, "1 space 2 space h 1 space 4 space h 1 space 6 space")
  expect tab.is_visible("Handful 40")
  wait(10s)
  expect at_work(tab) == ["Legs 40", "Eyes 15", "Memory 5"] and tab.is_visible("Handful 5")
  tab.click("Go up")
  expect tab.count(css(".handful")) == 0
  wait(7s)
  tab.click("Back to the chart")
  dive_in(tab)
  expect tab.is_visible("Handful 40")
}

test "the button and H set the size for the next press, and H goes back to herding" {
  set_time_limit(120s)
  tab = open_page()
  dive_in(tab)
  tab.click("Handful 40")
  lead(tab, chest, legs)
  tab.press("h")
  expect tab.is_visible("Handful 5")
  tab.pointer_up()
  herd(tab, chest, fingers)
  expect at_work(tab) == ["Legs 15", "Fingers 5"]

  tab.click("Handful 5")
  type_keys(tab, "H space")
  wait(1s)
  expect tab.is_visible("Handful 15") and at_work(tab) == ["Legs 15"]
}

test "the hand shows what it holds, and keeps it when the size changes" {
  set_time_limit(120s)
  tab = open_page()
  dive_in(tab)
  expect tab.has_text(css(".caption"), "Press and hold") and in_hand(tab) == []
  type_keys(tab, "1 space h")
  wait(2s)
  expect in_hand(tab) == ["40"] and tab.is_visible("Handful 15")
  expect not tab.has_text(css(".caption"), "Press and hold")
  type_keys(tab, "2 space")
  wait(3s)
  expect at_work(tab) == ["Legs 40"] and in_hand(tab) == []
  type_keys(tab, "2 space 1 space")
  wait(1s)
  expect in_hand(tab) == ["15"]
  wait(2s)
  expect at_work(tab) == ["Legs 25"]
}

test "Escape takes back an early press too" {
  set_time_limit(120s)
  tab = open_page()
  tab.click("Breathe in")
  point(tab, chest)
  tab.pointer_down()
  tab.press("escape")
  wait(6s)
  expect in_hand(tab) == [] and tab.is_visible("Chest 300")
}

test "F follows Nana at once, even with keys waiting or a pointer held, and then leaves it" {
  set_time_limit(120s)
  is_by_pointer = each(false, true)
  tab = open_page()
  call_nana_in_the_garden(tab)
  if is_by_pointer { lead(tab, chest, legs) } else { type_keys(tab, "1 space 2 space") }
  before = spare(tab)
  tab.press("f")
  expect spare(tab) == before - 50
  tab.press("F")
  expect spare(tab) == before
  if is_by_pointer { tab.pointer_up() }
  wait(4s)
  expect at_work(tab) == ["Legs 40", "Memory 5"]
}

test "the button offers a byway while Nana beckons, and a click or Space follows her and leaves it" {
  set_time_limit(120s)
  tab = open_page()
  call_nana_in_the_garden(tab)
  before = spare(tab)
  tab.click("Follow Nana 50 birds")
  expect spare(tab) == before - 50 and tab.is_focused("Leave it")
  tab.press("space")
  expect spare(tab) == before and tab.is_visible("Follow Nana 50 birds")

  // The button goes with the last bird in her memory, and the keys still work without its focus.
  expect becomes_true(25s, () => tab.count(css(".byway-button")) == 0)
  expect at_work(tab) == [] and tab.has_text(css(".caption"), "byway")
  type_keys(tab, "1 space 6 space")
  expect becomes_true(5s, () => tab.is_visible("Follow Nana 50 birds"))
  tab.click("Go up")
  expect tab.count(css(".byway-button")) == 0
}

test "the button acts once for a tap or a click, even while a finger holds the hand" {
  set_time_limit(120s)
  tab = open_page()
  call_nana_in_the_garden(tab)
  before = spare(tab)
  tab.tap("Follow Nana 50 birds")
  expect spare(tab) == before - 50
  tab.finger_down(css(sea), chest.0, chest.1)
  tab.finger_down("Leave it", 20.0, 20.0, finger: 2)
  tab.finger_up(finger: 2)
  expect spare(tab) == before
  tab.click("Follow Nana 50 birds")
  expect spare(tab) == before - 50
  wait(1s)
  expect in_hand(tab) == ["40"]
}

test "when Spare doesn't cover a byway, the button says how many are lacking, and F does nothing" {
  set_time_limit(5m)
  tab = open_page()
  tab.store(:local, "journal", `{"remembered":["garden","chapel","wreck"]}`)
  dive_in(tab)

  // Her fingers, eyes and ears waste about seventy of the ninety-eight spare birds.
  type_keys(tab, "1 space 2 space 1 space 3 space 1 space 4 space 1 space 5 space")
  wait(32s)
  type_keys(tab, "1 space 6 space")
  expect becomes_true(5s, () => tab.count(css(".byway-button")) == 1)
  before = spare(tab)
  expect before < 40 and tab.is_disabled("Follow Nana 40 birds, {40 - before} lacking")
  expect not tab.overflows_horizontally(css(".byway-button"))
  tab.press("f")
  expect spare(tab) == before and not tab.is_visible("Leave it")
}

test "F goes back to herding, and does nothing else unless Nana is beckoning" {
  set_time_limit(120s)
  tab = open_page()
  dive_in(tab)
  tab.focus("Go up")
  type_keys(tab, "f space")
  wait(1s)
  expect in_hand(tab).size == 1 and spare(tab) == 189 and tab.is_visible("Go up")
}

test "the help explains the byways, and lists Space, H, F and Escape" {
  tab = open_page()
  tab.click("Help")
  expect tab.is_visible("Follow Nana") and tab.is_visible("Leave it")
  tab.click(css("summary"))
  for label in [
    "Cup the hand, or let go",
    "Change the size of a handful",
    "Follow Nana, or leave it",
    "Take back a gesture",
  ] {
    expect tab.is_visible(label)
  }
}
