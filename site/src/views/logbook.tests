import test_tabs { BrowserTab, becomes_true, css, wait }
import ../helpers {
  at_work, chest, dive_in, ears, eyes, fingers, herd, legs, memory, open_page, readings,
}

with test_tabs

test "a whole dive fills in the report and the logbook, and opens the next place" {
  set_time_limit(5m)
  tab = open_page()
  dive_in(tab)
  herd(tab, chest, legs)
  herd(tab, chest, eyes)
  expect at_work(tab) == ["Legs 40", "Eyes 26"]
  wait(26s)

  // A metre down, her eyes folded enough to turn one bird out. The other 65 have faded.
  expect readings(tab)[0] == "235"

  // Her eyes have emptied by now, so she swims past the crab without seeing it.
  herd(tab, chest, legs)
  expect at_work(tab) == ["Legs 40"]
  expect becomes_true(30s, () => tab.is_visible("The Kitchen Garden. She’s here."))
  herd(tab, chest, memory)
  expect tab.has_text(css(".caption"), "I was six")
  expect becomes_true(40s, () => tab.is_visible("She comes up with the memory safe."))
  expect tab.texts(css(".finds b")) == ["A seahorse"]

  // Of 300 birds, 80 went to her legs and 25 to her eyes, and 10 spent 18 of their 20 seconds.
  // Lives differ, and those 80 come to a little over 79 average ones.
  expect tab.texts(css(".shares li"))
    == ["Swimming 26%", "Seeing 8%", "Remembering 3%", "Unspent 63%"]
  tab.click("Back to the chart")
  expect tab.texts(css("[aria-pressed=true] .name")) == ["The Kelp Chapel"]
  tab.reload()
  tab.click("Logbook")
  expect tab.is_visible("1 of 5 memories, and 1 of 18 wonders.")
  expect tab.count(css("blockquote")) == 1 and tab.has_text(css("blockquote"), "she poured.")
}

// Keeps her legs supplied until the caption says that she has stopped.
fn swim_until(tab: BrowserTab, caption: Str) {
  for _ in 0..12 {
    herd(tab, chest, legs)
    if becomes_true(6s, () => tab.is_visible(caption)) { break }
  }

  expect tab.is_visible(caption)
}

test "the deepest dive can be finished with a mouse" {
  set_time_limit(10m)
  tab = open_page()
  tab.store(:local, "journal", `{"remembered":["garden","chapel","wreck","lanterns"]}`)
  dive_in(tab)
  swim_until(tab, "A lost net has snagged her.")
  expect readings(tab)[2] == "28 m"
  herd(tab, chest, fingers)
  swim_until(tab, "The Whales’ Doorstep. She’s here.")
  expect readings(tab)[2] == "40 m"
  herd(tab, chest, memory)
  expect becomes_true(40s, () => tab.is_visible("Back to the chart"))
  expect tab.has_text(css(".outcome"), "That was the last place on the chart.")
  tab.click("Back to the chart")
  expect tab.is_visible("She has been everywhere that Nana loved. She can always go back.")
}

test "going up early gives no memory, and the next breath is a whole one" {
  set_time_limit(120s)
  tab = open_page()
  dive_in(tab)
  herd(tab, chest, ears)
  wait(25s)
  tab.click("Go up")
  wait(5s)
  expect readings(tab)[0] == "282"
  wait(2s)
  expect tab.is_visible("She turned back. The place will keep.")
    and tab.count(css("blockquote")) == 0
  expect tab.texts(css(".shares li")) == ["Hearing 6%", "Unspent 94%"]
  tab.press("escape")
  expect tab.is_disabled("The Kelp Chapel")
  tab.click("Breathe in")
  expect readings(tab)[0] == "300"
}
