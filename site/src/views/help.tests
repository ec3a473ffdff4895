import test_tabs { css }
import ../helpers/pages { open_page }

with test_tabs

test "the help explains the byways and diving again, and lists Space, H, F, Escape and A" {
  tab = open_page()
  tab.click("Help")
  expect tab.is_visible("Follow Nana")
    and tab.is_visible("Leave it")
    and tab.is_visible("Dive again")
  tab.click(css("summary"))
  for label in [
    "Cup the hand, or let go",
    "Change the size of a handful",
    "Follow Nana, or leave it",
    "Take back a gesture",
    "Start this dive again",
  ] {
    expect tab.is_visible(label)
  }
}
