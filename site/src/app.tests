import test_tabs { css, wait }
import ./helpers/pages { at_work, dive_in, open_page, open_phone, readings, sea, type_keys }
import ./helpers/pixels { is_grey }
import ./helpers/pointers { chest, chest_on_phone, ears, eyes, herd, legs, memory }

with test_tabs

test "the diver is drawn in her red suit" {
  tab = open_page()
  dive_in(tab)
  colour = tab.color_at(css(sea), 380.0, 292.0)
  expect (colour.r, colour.g, colour.b) == (0xe8, 0x57, 0x3f)
}

test "the sea has its colours only while there are birds behind her eyes" {
  set_time_limit(120s)
  water = (1100.0, 420.0)
  sand = (60.0, 780.0)
  tab = open_page()
  dive_in(tab)
  expect is_grey(tab, water) and is_grey(tab, sand)
  herd(tab, chest, eyes)
  wait(2s)
  expect not is_grey(tab, water) and not is_grey(tab, sand)
  herd(tab, eyes, chest)
  wait(2s)
  expect is_grey(tab, water) and is_grey(tab, sand)
}

test "her ears bring the whale, and her memory brings Nana" {
  set_time_limit(120s)
  whale = (1070.0, 182.0)
  nana = (415.0, 196.0)
  tab = open_page()
  dive_in(tab)
  expect is_grey(tab, whale) and is_grey(tab, nana)
  herd(tab, chest, ears)
  expect not is_grey(tab, whale) and is_grey(tab, nana)
  herd(tab, chest, memory)
  expect not is_grey(tab, nana)
}

test "the keyboard herds as well as the pointer, even just after a button was used" {
  set_time_limit(120s)
  tab = open_page()
  dive_in(tab)
  tab.click("Help")
  tab.click("Close")

  // The keys are typed well ahead of the hand, and the mouse is nudged on the way.
  type_keys(tab, "1 space 3 space 1 space 5 space")
  wait(1s)
  tab.point_at(css(sea), 100.0, 700.0)
  wait(6s)
  expect at_work(tab) == ["Fingers 28", "Ears 18"] and readings(tab)[3] == "56"
}

test "no bird fades while the help is open or the tab is hidden" {
  set_time_limit(120s)
  tab = open_page()
  dive_in(tab)
  herd(tab, chest, legs)
  tab.set_frame_rate(4)
  tab.click("Help")
  wait(25s)
  tab.click("Close")
  tab.hide()
  wait(10m)
  tab.show()
  wait(1s)
  expect at_work(tab) == ["Legs 40"] and readings(tab)[0] == "300"
}

test "on a phone she dives head first, and a finger finds her chambers there" {
  set_time_limit(120s)
  tab = open_phone()
  dive_in(tab)
  tab.finger_down(css(sea), chest_on_phone.0, chest_on_phone.1)
  for y in [300.0, 250.0, 210.0] {
    wait(800ms)
    tab.finger_move(css(sea), 168.0 - (358.0 - y) * 0.42, y)
  }

  tab.finger_up()
  wait(2s)
  expect at_work(tab) == ["Legs 40"]
  expect not tab.bounding_box(css(".gauges")).overlaps(tab.bounding_box(css(".tools")))
  expect tab.bounding_boxes(css(".tags li")).all(box => 0.0 <= box.x <= 390.0 - box.width)
}

test "the sound stays off once it has been turned off" {
  tab = open_page()
  expect tab.attribute("Sound", "aria-pressed") == "true"
  tab.click("Sound")
  tab.reload()
  expect tab.attribute("Sound", "aria-pressed") == "false"
}

test "clicking about at random never breaks the page" {
  set_time_limit(5m)
  expect open_page().run_random_steps(30) succeeds
}
