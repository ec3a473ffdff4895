import test_tabs { css, wait }
import ../helpers/pages { at_work, dive_in, open_page, readings, type_keys }

with test_tabs

test "Tab and Space send her up" {
  set_time_limit(120s)
  tab = open_page()
  dive_in(tab)
  tab.press("tab")
  expect tab.is_focused("Go up")
  tab.press("space")
  expect tab.is_visible("Button carries her safely up.")
}

test "Space does just what a click does, on every button in a dive" {
  set_time_limit(5m)
  (clicked, keyed) = (open_page(browser: "mouse"), open_page(browser: "keyboard"))
  clicked.click("Breathe in")
  dive_in(keyed)

  // Go up comes after the others that need her to be herding.
  buttons = ["Sound", "Help", "Handful 40", "Go up", "Dive again"]
  expect keyed.count(css("button")) == buttons.size
  for button in buttons {
    before = keyed.screen()
    clicked.click(button)
    keyed.focus(button)
    keyed.press("space")
    expect keyed.screen() == clicked.screen() and keyed.screen() != before
    if button == "Help" {
      for tab in [clicked, keyed] { tab.click("Close") }
    }
  }
}

test "a digit goes back to herding from the button that has the focus" {
  set_time_limit(120s)
  tab = open_page()
  dive_in(tab)
  tab.click("Help")
  tab.click("Close")
  expect tab.is_focused("Help")
  type_keys(tab, "1 space 2 space")
  wait(4s)
  expect at_work(tab) == ["Legs 40"] and tab.count(css("dialog")) == 0
}

test "Escape forgets the waiting keys, and sends the handful home at no cost" {
  set_time_limit(120s)
  tab = open_page()
  dive_in(tab)
  type_keys(tab, "1 space 2 space 1 space 4 space")
  wait(1600ms)
  tab.press("escape")
  wait(10s)
  expect at_work(tab) == [] and readings(tab)[..2] == ["300", "189"]
}
