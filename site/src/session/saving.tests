import test_tabs { becomes_true, css }
import ../helpers/pages { dive_in, open_page, readings, type_keys }

with test_tabs

test "a reload under water abandons the dive, and keeps what she had noticed" {
  set_time_limit(120s)
  tab = open_page()
  dive_in(tab)
  type_keys(tab, "1 space 2 space 1 space 4 space")
  expect becomes_true(20s, () => tab.is_visible("A seahorse."))
  expect tab.count(css(".route .done")) == 1
  tab.reload()
  expect tab.count(css(".chart")) == 1 and tab.count(css("dialog")) == 0
  tab.click("Logbook")
  expect tab.is_visible("0 of 5 memories, 1 of 18 wonders, and 0 of 10 keepsakes.")
  tab.click("Close")
  dive_in(tab)
  expect readings(tab)[..2] == ["300", "189"] and tab.count(css(".route .done")) == 0
}
