// These read the canvas back, to check that it shows what the rules say is happening.
import test_tabs { BrowserTab, becomes_true, css, wait }
import ../helpers/pages { dive_in, open_page, open_with, readings, type_keys }
import ../helpers/pixels { has_colour }
import ../helpers/pointers { chest, eyes, fingers, herd, legs }

with test_tabs

// Whether a colour shows in the forty pixels to the right of `spot`, which allows for swaying.
fn shows(tab: BrowserTab, hex: Int, spot: (F64, F64)) -> Bool {
  List
    .filled_by(20, step => at(spot.0 + 2.0 * F64(step), spot.1))
    .any(it => has_colour(tab, it, hex))
}

test "a net hangs in her way until her fingers loosen it" {
  set_time_limit(5m)
  float = (982.0, 239.0)
  tab = open_with(`{"remembered":["garden"]}`)
  dive_in(tab)
  herd(tab, chest, legs)
  herd(tab, chest, legs)
  expect not shows(tab, 0xff9a4d, float)
  wait(14s)
  expect tab.is_visible("A lost net has snagged her.") and shows(tab, 0xff9a4d, float)
  herd(tab, legs, chest)
  herd(tab, chest, fingers)
  expect tab.count(css(".route .mark.done")) == 0
  wait(5s)
  expect not shows(tab, 0xff9a4d, float) and tab.count(css(".route .in-fingers.done")) == 1
}

test "when the flock is squandered, Button comes under her and carries her up" {
  set_time_limit(5m)
  under_her = (470.0, 468.0)
  tab = open_page()
  dive_in(tab)
  expect not shows(tab, 0x8ca7bf, under_her)
  for _ in 0..5 {
    for chamber in ["2", "3", "4", "5"] {
      type_keys(tab, "1 space {chamber} space")
      if becomes_true(3s, () => readings(tab)[0] == "30") { break }
    }
  }

  expect becomes_true(40s, () => tab.is_visible("The flock is low, and Button knows it."))
  wait(1200ms)
  expect shows(tab, 0x8ca7bf, under_her) and readings(tab)[..2] == ["30", "0"]
  wait(6s)
  expect tab.has_text(css("dialog"), "The flock ran low, so Button carried her up.")
}

test "a creature is a folded packet until she looks at it" {
  set_time_limit(5m)
  tab = open_page()
  dive_in(tab)

  // Forty birds for eleven seconds bring the seahorse to the middle of the window.
  herd(tab, chest, legs)
  wait(9600ms)
  herd(tab, legs, chest)
  packet = (628.0, 625.0)
  seahorse = (1085.0, 564.0)
  expect shows(tab, 0x6fe6e0, packet) and not shows(tab, 0xffb938, packet)
  expect not shows(tab, 0xffb938, seahorse)
  herd(tab, chest, eyes)
  wait(2s)
  expect shows(tab, 0xffb938, seahorse) and tab.is_visible("A seahorse.")

  // It goes back to its place on the seabed, and stays unfolded.
  wait(7s)
  expect shows(tab, 0xffb938, packet) and not shows(tab, 0xffb938, seahorse)
}
