import test_tabs { BrowserTab, css, role, wait }
import ../helpers/pages { at_work, dive_in, open_page, readings }
import ../helpers/pointers { chest, eyes, herd, legs, point }

with test_tabs

test "a handful in her legs is forty birds, which take her 40/70 of the way and are gone" {
  set_time_limit(120s)
  tab = open_page()
  dive_in(tab)

  // The swim takes 70 birds and the memory 4.5, and 36 are set aside for the way up.
  expect readings(tab) == ["300", "189", "0 m", "56"]
  herd(tab, chest, legs)
  expect tab.texts(css(".tags li")) == ["Chest 260", "Legs 40", "Fingers", "Eyes", "Ears", "Memory"]
  wait(25s)
  expect readings(tab) == ["260", "189", "3 m", "56"] and at_work(tab) == []
  expect tab.attribute(role(:progressbar), "aria-valuenow") == "57"
}

fn shake_the_mouse(tab: BrowserTab) {
  point(tab, chest)
  tab.pointer_down()
  for spot in [legs, eyes, legs, chest] {
    point(tab, spot)
    wait(200ms)
  }

  tab.pointer_up()
}

test "shaking the flock makes her heart race, and she calms when it stops" {
  set_time_limit(120s)
  tab = open_page()
  dive_in(tab)
  shake_the_mouse(tab)
  expect tab.is_visible("Her heart is racing, and the flock scatters.")
  wait(9s)
  expect readings(tab)[3] == "56"
    and not tab.is_visible("Her heart is racing, and the flock scatters.")
}

test "the way up takes six seconds by the clock, even while her heart races" {
  set_time_limit(120s)
  tab = open_page()
  dive_in(tab)
  herd(tab, chest, legs)
  wait(6s)
  shake_the_mouse(tab)
  expect tab.is_visible("Her heart is racing, and the flock scatters.")
  expect readings(tab)[2] == "1 m"
  tab.click("Go up")
  wait(5600ms)
  expect not tab.is_visible("She turned back. The place will keep.")
  wait(800ms)
  expect tab.is_visible("She turned back. The place will keep.")
}
