import test_tabs { BrowserTab, css, wait }
import ./helpers { dive_in, in_hand, open_page, sea }

with test_tabs

// Where her chest is at 390 by 800.
const chest = (168.0, 358.0)

fn open_phone() -> BrowserTab {
  tab = open_page()
  tab.resize(390, 800)
  tab
}

fn hold_her_chest(tab: BrowserTab) {
  tab.finger_down(css(sea), chest.0, chest.1)
  wait(1s)
}

fn tap_with_second_finger(tab: BrowserTab, button: Str) {
  tab.finger_down(button, 20.0, 20.0, finger: 2)
  tab.finger_up(finger: 2)
}

test "a second finger chooses the next handful, and the first keeps its birds" {
  set_time_limit(120s)
  tab = open_phone()
  dive_in(tab)
  hold_her_chest(tab)
  tap_with_second_finger(tab, "Handful 40")
  expect tab.is_visible("Handful 15") and in_hand(tab) == ["40"]
  tab.finger_up()
  hold_her_chest(tab)
  expect in_hand(tab) == ["15"]
}

test "a second finger that rests on Dive again and slides off does nothing, and its tap asks" {
  set_time_limit(120s)
  tab = open_phone()
  dive_in(tab)
  hold_her_chest(tab)
  tab.finger_down("Dive again", 20.0, 20.0, finger: 2)
  wait(1s)
  tab.finger_move("Dive again", 20.0, 200.0, finger: 2)
  tab.finger_up(finger: 2)
  wait(200ms)
  expect tab.is_visible("Go up") and in_hand(tab) == ["40"]
  tap_with_second_finger(tab, "Dive again")
  expect tab.is_visible("She’ll dive again.")
}
