// Diving again, by its buttons or by A.
import test_tabs { becomes_true, css, wait }
import ../helpers/pages {
  at_work, call_nana_in_the_garden, dive_in, expect_a_fresh_dive, go_up, in_hand, open_page,
  open_with, readings, sea, spare, supply, swim_to_nana, type_keys,
}
import ../helpers/pointers { chest, lead, legs }

with test_tabs

test "Dive again in a report starts that dive within six seconds, and the keys then herd" {
  set_time_limit(120s)
  tab = open_page()
  dive_in(tab)
  tab.click("Go up")

  // The report would give the focus back to this button.
  tab.focus("Help")
  wait(7s)
  tab.press("tab")
  expect tab.is_focused("Back to the chart")
  tab.click("Dive again")
  expect tab.count(css("dialog, .chart")) == 0
  wait(6s)
  expect_a_fresh_dive(tab, "The Kitchen Garden, 6 m", 189)
  tab.press("space")
  wait(1s)
  expect in_hand(tab).size == 1 and tab.count(css("dialog")) == 0
}

test "three presses of A in a report start one dive, whose own report then stays open" {
  set_time_limit(120s)
  tab = open_page()
  dive_in(tab)
  go_up(tab)
  for _ in 0..3 {
    tab.press("a")
    wait(300ms)
  }

  wait(10s)
  go_up(tab)
  wait(1m)
  expect tab.is_visible("She turned back. The place will keep.")
}

test "A still works in a report after a click outside it" {
  set_time_limit(120s)
  tab = open_page()
  dive_in(tab)
  go_up(tab)
  tab.point_at(css("dialog"), -100.0, 20.0)
  tab.pointer_down()
  tab.pointer_up()
  expect tab.is_visible("Back to the chart")
  tab.press("a")
  wait(6s)
  expect_a_fresh_dive(tab, "The Kitchen Garden, 6 m", 189)
}

test "A repeats a dive that has just opened the next place, whose memory is kept" {
  set_time_limit(5m)
  is_in_report = each(true, false)
  tab = open_page()
  dive_in(tab)
  supply(tab, "2", () => tab.is_visible("The Kitchen Garden. She’s here."))
  type_keys(tab, "1 space 6 space")
  expect becomes_true(30s, () => not tab.is_visible("Go up"))
  if is_in_report {
    expect becomes_true(7s, () => tab.is_visible("Back to the chart"))
  }

  tab.press("a")
  wait(if is_in_report { 6s } else { 12s })
  expect_a_fresh_dive(tab, "The Kitchen Garden, 6 m", 189)
  go_up(tab)
  tab.click("Back to the chart")
  expect not tab.is_disabled("The Kelp Chapel")
  tab.click("Logbook")
  expect tab.is_visible("1 of 5 memories, 0 of 18 wonders, and 0 of 10 keepsakes.")
}

const all_memories = `{"remembered":["garden","chapel","wreck","lanterns","doorstep"]}`

test "Shift and A repeat the last dive after she has run low, with its net tied again" {
  set_time_limit(10m)
  snagged = "A lost net has snagged her."
  tab = open_with(all_memories)
  tab.set_frame_rate(4)
  tab.click("The Whales’ Doorstep")
  dive_in(tab)
  supply(tab, "2", () => tab.is_visible(snagged))
  supply(tab, "3", () => tab.count(css(".route .in-fingers.done")) == 1)
  supply(tab, "3 4 5", () => spare(tab) == 0)
  type_keys(tab, "escape h h")
  expect tab.is_visible("Handful 5")
  supply(tab, "3 4 5 3 4 5", () => readings(tab)[0] == "30")
  expect becomes_true(7s, () => tab.is_visible("Back to the chart"))
  expect tab.has_text(css(".outcome"), "The flock ran low")
  tab.press("shift+a")
  wait(6s)
  expect_a_fresh_dive(tab, "The Whales’ Doorstep, 40 m", 77)
  expect tab.count(css(".route .done")) == 0
  supply(tab, "2", () => tab.is_visible(snagged))
  expect readings(tab)[2] == "28 m"
}

test "a keepsake can be found again on the next dive, and the logbook keeps it" {
  set_time_limit(5m)
  tab = open_page()
  call_nana_in_the_garden(tab)
  type_keys(tab, "f 1 space 2 space")
  expect becomes_true(20s, () => tab.is_visible("Potting Shed, 0% loosened"))
  supply(tab, "3 4", () => tab.texts(css(".byways .done")) == ["50"])
  go_up(tab)
  expect tab.texts(css(".keepsakes b")) == ["My first goggles"]
  tab.click("Dive again")
  wait(6s)
  swim_to_nana(tab)
  expect tab.is_visible("Follow Nana 50 birds")
  go_up(tab)
  expect tab.count(css(".keepsakes .blank")) == 2
  tab.click("Back to the chart")
  tab.click("Logbook")
  expect tab.has_text(css(".outcome"), "and 1 of 10 keepsakes.")
}

test "under water, A acts at once, and she surfaces and sets off with no report or chart" {
  set_time_limit(5m)
  is_by_pointer = each(false, true)
  tab = open_page()
  dive_in(tab)
  type_keys(tab, "1 space 2 space 1 space 4 space h")
  wait(26s)
  if is_by_pointer { lead(tab, chest, legs) } else { type_keys(tab, "1 space 2 space 1 space") }
  always(
    () => tab.count(css("dialog, .chart")) == 0,
    () => {
      tab.press("a")
      expect not tab.is_visible("Go up")
      if is_by_pointer { tab.pointer_up() }
      wait(5600ms)
      expect readings(tab)[0] != "300"
      type_keys(tab, "a escape")
      wait(2s)
      tab.press("a")
      wait(8s)
    },
  )

  expect_a_fresh_dive(tab, "The Kitchen Garden, 6 m", 189)
  expect in_hand(tab) == [] and tab.count(css(".route .done")) == 0
  go_up(tab)
  tab.click("Back to the chart")
  tab.click("Logbook")
  expect tab.is_visible("0 of 5 memories, 1 of 18 wonders, and 0 of 10 keepsakes.")
}

test "an A that's held down asks only once" {
  set_time_limit(120s)
  tab = open_page()
  dive_in(tab)
  tab.key_down("a")
  expect not tab.is_visible("Go up")
  for _ in 0..14 {
    wait(1s)
    tab.key_repeat("a")
  }

  expect tab.is_visible("Go up")
}

test "Dive again is over the sea from when herding begins, and on the way up it skips the report" {
  set_time_limit(120s)
  tab = open_page()
  expect not tab.is_visible("Dive again")
  tab.click("Breathe in")
  wait(4600ms)
  expect not tab.is_visible("Dive again")
  wait(1s)
  box = tab.bounding_box("Dive again")
  tab.click("Go up")
  wait(5s)
  expect tab.bounding_box("Dive again") == box
  tab.click("Dive again")
  expect tab.is_disabled("Dive again") and tab.is_visible("She’ll dive again.")

  // The help holds up the way there, but doesn't take the request back.
  tab.click("Help")
  wait(10s)
  tab.click("Close")
  wait(2s)
  expect not tab.is_visible("Dive again") and tab.count(css("dialog, .chart")) == 0
  wait(5s)
  expect_a_fresh_dive(tab, "The Kitchen Garden, 6 m", 189)
  expect not tab.is_disabled("Dive again")
  go_up(tab)
  tab.click("Back to the chart")
  expect not tab.is_visible("Dive again")
}

test "a second finger presses Dive again, and the first cups the hand if it's held all the while" {
  set_time_limit(120s)
  tab = open_page()
  dive_in(tab)
  tab.press("h")
  tab.finger_down(css(sea), chest.0, chest.1)
  wait(1s)
  expect in_hand(tab) == ["15"]
  tab.finger_down("Dive again", 20.0, 20.0, finger: 2)
  tab.finger_up(finger: 2)
  wait(1s)
  expect tab.is_disabled("Dive again") and in_hand(tab) == []
  wait(12s)
  expect in_hand(tab) == ["40"] and tab.is_visible("Go up")
}

test "A does nothing on the chart, in the logbook or the help, or with Ctrl, Alt or Command" {
  set_time_limit(5m)
  tab = open_page()
  has_dived = each(false, true)
  if has_dived {
    dive_in(tab)
    go_up(tab)
    type_keys(tab, "ctrl+a alt+a meta+a")
    wait(1s)
    tab.click("Back to the chart")
  }

  tab.press("a")
  for book in ["Logbook", "Help"] {
    tab.click(book)
    tab.press("a")
    tab.click("Close")
  }

  wait(1s)
  dive_in(tab)
  type_keys(tab, "h 1 space 2 space")
  wait(30s)
  before = readings(tab)
  expect before[0] == "285" and at_work(tab) == []
  type_keys(tab, "ctrl+a alt+a meta+a")
  tab.click("Help")
  tab.press("a")
  tab.click("Close")
  wait(12s)
  expect readings(tab) == before and tab.is_visible("Go up")
}
