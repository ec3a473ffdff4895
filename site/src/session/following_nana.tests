// Following Nana and leaving a byway, by the button or by F.
import test_tabs { becomes_true, css, wait }
import ../helpers/pages {
  at_work, call_nana_in_the_garden, dive_in, in_hand, open_page, open_with, sea, spare, type_keys,
}
import ../helpers/pointers { chest, lead, legs }

with test_tabs

test "F follows Nana at once, even with keys waiting or a pointer held, and then leaves it" {
  set_time_limit(120s)
  is_by_pointer = each(false, true)
  tab = open_page()
  call_nana_in_the_garden(tab)
  if is_by_pointer { lead(tab, chest, legs) } else { type_keys(tab, "1 space 2 space") }
  before = spare(tab)
  tab.press("f")
  expect spare(tab) == before - 50
  tab.press("F")
  expect spare(tab) == before
  if is_by_pointer { tab.pointer_up() }
  wait(4s)
  expect at_work(tab) == ["Legs 40", "Memory 5"]
}

test "F goes back to herding, and does nothing else unless Nana is beckoning" {
  set_time_limit(120s)
  tab = open_page()
  dive_in(tab)
  tab.focus("Go up")
  type_keys(tab, "f space")
  wait(1s)
  expect in_hand(tab).size == 1 and spare(tab) == 189 and tab.is_visible("Go up")
}

test "the button offers a byway while Nana beckons, and a click or Space follows her and leaves it" {
  set_time_limit(120s)
  tab = open_page()
  call_nana_in_the_garden(tab)
  before = spare(tab)
  tab.click("Follow Nana 50 birds")
  expect spare(tab) == before - 50 and tab.is_focused("Leave it")
  tab.press("space")
  expect spare(tab) == before and tab.is_visible("Follow Nana 50 birds")

  // The button goes with the last bird in her memory, and the keys still work without its focus.
  expect becomes_true(25s, () => tab.count(css(".byway-button")) == 0)
  expect at_work(tab) == [] and tab.has_text(css(".caption"), "byway")
  type_keys(tab, "1 space 6 space")
  expect becomes_true(5s, () => tab.is_visible("Follow Nana 50 birds"))
  tab.click("Go up")
  expect tab.count(css(".byway-button")) == 0
}

test "the button acts once for a tap or a click, even while a finger holds the hand" {
  set_time_limit(120s)
  tab = open_page()
  call_nana_in_the_garden(tab)
  before = spare(tab)
  tab.tap("Follow Nana 50 birds")
  expect spare(tab) == before - 50
  tab.finger_down(css(sea), chest.0, chest.1)
  tab.finger_down("Leave it", 20.0, 20.0, finger: 2)
  tab.finger_up(finger: 2)
  expect spare(tab) == before
  tab.click("Follow Nana 50 birds")
  expect spare(tab) == before - 50
  wait(1s)
  expect in_hand(tab) == ["40"]
}

test "when Spare doesn't cover a byway, the button says how many are lacking, and F does nothing" {
  set_time_limit(5m)
  tab = open_with(`{"remembered":["garden","chapel","wreck"]}`)
  dive_in(tab)

  // Her fingers, eyes and ears waste about seventy of the ninety-eight spare birds.
  type_keys(tab, "1 space 2 space 1 space 3 space 1 space 4 space 1 space 5 space")
  wait(32s)
  type_keys(tab, "1 space 6 space")
  expect becomes_true(5s, () => tab.count(css(".byway-button")) == 1)
  before = spare(tab)
  expect before < 40 and tab.is_disabled("Follow Nana 40 birds, {40 - before} lacking")
  expect not tab.overflows_horizontally(css(".byway-button"))
  tab.press("f")
  expect spare(tab) == before and not tab.is_visible("Leave it")
}
