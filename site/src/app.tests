import test_tabs { css, open_tab, wait }

with test_tabs

test "the diver is drawn in her red suit" {
  tab = open_tab("/")
  tab.click("Breathe in")
  wait(6s)
  colour = tab.color_at(css("canvas"), 380.0, 292.0)
  expect (colour.r, colour.g, colour.b) == (0xe8, 0x57, 0x3f)
}
