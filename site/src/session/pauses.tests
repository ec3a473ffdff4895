// What the help, a resize and leaving the window do to the hand and the waiting keys.
import test_tabs { BrowserTab, css, wait }
import ../helpers/pages {
  at_work, dive_in, expect_a_fresh_dive, go_up, in_hand, open_page, readings, sea, spare, type_keys,
}
import ../helpers/pointers { chest, legs, point }

with test_tabs

const typed_ahead = "1 space 4 space 1 space 2 space 4 space 1 space"

test "keys that were typed ahead carry on after the help or a resize" {
  set_time_limit(5m)
  is_by_help = each(true, false)
  tab = open_page()
  dive_in(tab)
  type_keys(tab, typed_ahead)
  wait(4s)
  if is_by_help {
    tab.click("Help")
    wait(5s)
    tab.press("escape")
  } else {
    tab.resize(1281, 800)
  }

  wait(16s)
  expect at_work(tab) == ["Legs 40"] and 184 <= spare(tab) <= 186
}

type Pause = help_and_close | help_and_escape | resize | leave

fn pause(tab: BrowserTab, kind: Pause) {
  match kind {
    :help_and_close | :help_and_escape => {
      tab.click("Help")
      if kind == :help_and_close { tab.click("Close") } else { tab.press("escape") }
    }
    :resize => for (width, height) in [(390, 800), (1280, 800)] { tab.resize(width, height) }
    :leave => {
      tab.hide()
      tab.show()
    }
  }
}

test "a dive that's paused at every turn does with its keys just what one that's left alone does" {
  set_time_limit(10m)
  kind = each(Pause.all)
  (paused, left_alone) = (open_page(browser: "paused"), open_page(browser: "left alone"))
  paused.click("Breathe in")
  dive_in(left_alone)

  // The last keys leave the hand cupped, with none waiting.
  for tab in [paused, left_alone] { type_keys(tab, "1 space 2 space h 1 space") }
  for _ in 0..12 {
    pause(paused, kind)
    wait(400ms)
    expect paused.screen() == left_alone.screen()
  }

  expect at_work(paused) == ["Legs 40"] and in_hand(paused) == ["15"]
}

test "any pause sends a held pointer's birds home at no cost" {
  set_time_limit(5m)
  tab = open_page()
  dive_in(tab)
  for kind in Pause.all {
    tab.finger_down(css(sea), chest.0, chest.1)
    wait(400ms)
    expect in_hand(tab).size == 1
    tab.finger_move(css(sea), legs.0, legs.1)
    pause(tab, kind)
    wait(200ms)
    expect (kind, in_hand(tab)) == (kind, [])
    tab.finger_up()
  }

  wait(2s)
  expect at_work(tab) == [] and readings(tab) == ["300", "189", "0 m", "56"]
}

test "after a pause, Escape and a press on the sea still take keys back, and none outlives the dive" {
  set_time_limit(5m)
  way = each("escape", "press", "dive again", "go up")
  tab = open_page()
  dive_in(tab)
  type_keys(tab, typed_ahead)
  wait(1s)
  pause(tab, :help_and_escape)
  expect in_hand(tab).size == 1
  match way {
    "escape" => tab.press("escape")
    "press" => {
      point(tab, (1100.0, 600.0))
      tab.pointer_down()
      tab.pointer_up()
    }
    "dive again" => {
      tab.press("a")
      wait(11s)
    }
    else => {
      go_up(tab)
      tab.click("Back to the chart")
      dive_in(tab)
    }
  }

  wait(4s)
  expect_a_fresh_dive(tab, "The Kitchen Garden, 6 m", 189)
  expect in_hand(tab) == []
}
