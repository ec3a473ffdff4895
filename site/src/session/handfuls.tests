// Choosing the size of a handful, by its button or by H.
import test_tabs { css, wait }
import ../helpers/pages { at_work, dive_in, in_hand, open_page, type_keys }
import ../helpers/pointers { chest, fingers, herd, lead, legs }

with test_tabs

test "H takes its turn among the keys, and the next dive starts at forty" {
  set_time_limit(5m)
  tab = open_page()
  dive_in(tab)
  type_keys(tab, "1 space 2 space h 1 space 4 space h 1 space 6 space")
  expect tab.is_visible("Handful 40")
  wait(10s)
  expect at_work(tab) == ["Legs 40", "Eyes 15", "Memory 5"] and tab.is_visible("Handful 5")
  tab.click("Go up")
  expect tab.count(css(".handful")) == 0
  wait(7s)
  tab.click("Back to the chart")
  dive_in(tab)
  expect tab.is_visible("Handful 40")
}

test "the button and H set the size for the next press, and H goes back to herding" {
  set_time_limit(120s)
  tab = open_page()
  dive_in(tab)
  tab.click("Handful 40")
  lead(tab, chest, legs)
  tab.press("h")
  expect tab.is_visible("Handful 5")
  tab.pointer_up()
  herd(tab, chest, fingers)
  expect at_work(tab) == ["Legs 15", "Fingers 5"]

  tab.click("Handful 5")
  type_keys(tab, "H space")
  wait(1s)
  expect tab.is_visible("Handful 15") and at_work(tab) == ["Legs 15"]
}

test "the hand shows what it holds, and keeps it when the size changes" {
  set_time_limit(120s)
  tab = open_page()
  dive_in(tab)
  expect tab.has_text(css(".caption"), "Press and hold") and in_hand(tab) == []
  type_keys(tab, "1 space h")
  wait(2s)
  expect in_hand(tab) == ["40"] and tab.is_visible("Handful 15")
  expect not tab.has_text(css(".caption"), "Press and hold")
  type_keys(tab, "2 space")
  wait(3s)
  expect at_work(tab) == ["Legs 40"] and in_hand(tab) == []
  type_keys(tab, "2 space 1 space")
  wait(1s)
  expect in_hand(tab) == ["15"]
  wait(2s)
  expect at_work(tab) == ["Legs 25"]
}
