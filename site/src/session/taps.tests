import test_tabs { BrowserTab, css, wait }
import ../helpers/pages { call_nana_in_the_garden, dive_in, in_hand, open_phone, sea }
import ../helpers/pointers { chest_on_phone }

with test_tabs

fn hold_her_chest(tab: BrowserTab) {
  tab.finger_down(css(sea), chest_on_phone.0, chest_on_phone.1)
  wait(1s)
}

fn tap_with_second_finger(tab: BrowserTab, button: Str) {
  tab.finger_down(button, 20.0, 20.0, finger: 2)
  tab.finger_up(finger: 2)
}

test "a second finger chooses the next handful, and the first keeps its birds" {
  set_time_limit(120s)
  tab = open_phone()
  dive_in(tab)
  hold_her_chest(tab)
  tap_with_second_finger(tab, "Handful 40")
  expect tab.is_visible("Handful 15") and in_hand(tab) == ["40"]
  tab.finger_up()
  hold_her_chest(tab)
  expect in_hand(tab) == ["15"]
}

test "a second finger that rests on Dive again and slides off does nothing, and its tap asks" {
  set_time_limit(120s)
  tab = open_phone()
  dive_in(tab)
  hold_her_chest(tab)
  tab.finger_down("Dive again", 20.0, 20.0, finger: 2)
  wait(1s)
  tab.finger_move("Dive again", 20.0, 200.0, finger: 2)
  tab.finger_up(finger: 2)
  wait(200ms)
  expect tab.is_visible("Go up") and in_hand(tab) == ["40"]
  tap_with_second_finger(tab, "Dive again")
  expect tab.is_visible("She’ll dive again.")
}

// Every button, and whether it's on or disabled.
fn buttons_on(tab: BrowserTab) -> List<Text> {
  tab.screen().lines().filter(line => line.contains("[")).map(line => "{line}")
}

// When the finger on the sea is down, compared with the one on the button.
type Other = never_down | down_throughout | lifts_first | lands_second

// Taps a button, and expects nothing to happen until the finger lifts.
fn tap_beside(other: Other, tab: BrowserTab, button: Str) {
  before = buttons_on(tab)
  if other is :down_throughout | :lifts_first {
    tab.finger_down(css(sea), chest_on_phone.0, chest_on_phone.1)
  }

  tab.finger_down(button, 15.0, 20.0, finger: 2)
  if other == :lands_second {
    tab.finger_down(css(sea), chest_on_phone.0, chest_on_phone.1)
  }

  if other == :lifts_first { tab.finger_up() }
  expect (button, buttons_on(tab)) == (button, before)
  tab.finger_up(finger: 2)
  if other is :down_throughout | :lands_second { tab.finger_up() }
}

test "a tap on any button in a dive acts once as it lifts, whatever another finger does" {
  set_time_limit(10m)
  other = each(Other.all)
  tab = open_phone()
  call_nana_in_the_garden(tab)
  expect tab.count(css("button")) == 6
  tap_beside(other, tab, "Sound")
  expect tab.attribute("Sound", "aria-pressed") == "false"
  tap_beside(other, tab, "Handful 40")
  expect tab.is_visible("Handful 15")
  tap_beside(other, tab, "Follow Nana 50 birds")
  tap_beside(other, tab, "Leave it")
  expect tab.is_visible("Follow Nana 50 birds")
  tap_beside(other, tab, "Help")
  tab.click("Close")
  tap_beside(other, tab, "Go up")
  expect tab.is_visible("Button carries her safely up.")
  tap_beside(other, tab, "Dive again")
  expect tab.is_visible("She’ll dive again.")
}

test "a second finger that slides off or onto any button, or is interrupted there, does nothing" {
  set_time_limit(5m)
  tab = open_phone()
  call_nana_in_the_garden(tab)
  hold_her_chest(tab)
  before = buttons_on(tab)
  buttons = ["Sound", "Handful 40", "Follow Nana 50 birds", "Help", "Go up", "Dive again"]
  expect tab.count(css("button")) == buttons.size
  for button in buttons {
    for comes_back in [false, true] {
      tab.finger_down(button, 15.0, 20.0, finger: 2)
      tab.finger_move(button, 15.0, 120.0, finger: 2)
      if comes_back { tab.finger_move(button, 15.0, 20.0, finger: 2) }
      tab.finger_up(finger: 2)
    }

    tab.finger_down(css(sea), 340.0, 250.0, finger: 2)
    tab.finger_move(button, 15.0, 20.0, finger: 2)
    tab.finger_up(finger: 2)
    expect (button, buttons_on(tab), in_hand(tab)) == (button, before, ["40"])
  }

  tab.finger_down("Dive again", 15.0, 20.0, finger: 2)
  tab.cancel_touch()
  expect buttons_on(tab) == before
}

test "the first finger keeps its birds until a button opens the help, which the second can close" {
  set_time_limit(120s)
  tab = open_phone()
  call_nana_in_the_garden(tab)
  hold_her_chest(tab)
  for button in ["Sound", "Handful 40", "Follow Nana 50 birds", "Leave it"] {
    tap_with_second_finger(tab, button)
    wait(200ms)
    expect in_hand(tab) == ["40"]
  }

  tap_with_second_finger(tab, "Help")
  expect tab.count(css("dialog")) == 1 and in_hand(tab) == []
  tap_with_second_finger(tab, "Close")
  expect tab.count(css("dialog")) == 0
}
