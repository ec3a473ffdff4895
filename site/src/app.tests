import test_tabs { css, wait }
import ./helpers { chest, dive_in, ears, eyes, herd, is_grey, legs, memory, open_page }

with test_tabs

test "the diver is drawn in her red suit" {
  tab = open_page()
  dive_in(tab)
  colour = tab.color_at(css("canvas"), 380.0, 292.0)
  expect (colour.r, colour.g, colour.b) == (0xe8, 0x57, 0x3f)
}

test "the sea has its colours only while there are birds behind her eyes" {
  set_time_limit(120s)
  water = (1100.0, 420.0)
  sand = (60.0, 780.0)
  tab = open_page()
  dive_in(tab)
  expect is_grey(tab, water) and is_grey(tab, sand)
  herd(tab, chest, eyes)
  wait(2s)
  expect not is_grey(tab, water) and not is_grey(tab, sand)
  herd(tab, eyes, chest)
  wait(2s)
  expect is_grey(tab, water) and is_grey(tab, sand)
}

test "her ears bring the whale, and her memory brings Nana" {
  set_time_limit(120s)
  whale = (1070.0, 182.0)
  nana = (415.0, 196.0)
  tab = open_page()
  dive_in(tab)
  expect is_grey(tab, whale) and is_grey(tab, nana)
  herd(tab, chest, ears)
  expect not is_grey(tab, whale) and is_grey(tab, nana)
  herd(tab, chest, memory)
  expect not is_grey(tab, nana)
}
