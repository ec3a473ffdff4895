// The first dive that README.md describes. If this has to change, so does that.
import test_tabs { BrowserTab, becomes_true, css, wait }
import ./helpers/pages { at_work, dive_in, open_page, readings, spare, type_keys }

with test_tabs

fn send(tab: BrowserTab, keys: Str, tag: Str) {
  type_keys(tab, keys)
  expect becomes_true(8s, () => at_work(tab).join("") == tag)
}

fn wait_until_they_fade(tab: BrowserTab, pause: Duration) {
  expect becomes_true(30s, () => at_work(tab) == [])
  wait(pause)
}

test "the first dive goes as README.md says, for a quick player and a slow one" {
  set_time_limit(10m)
  pause = each(0s, 4400ms)
  tab = open_page()
  dive_in(tab)
  wait(pause)
  expect readings(tab) == ["300", "189", "0 m", "56"]

  send(tab, "1 space 2 space", "Legs 40")
  wait_until_they_fade(tab, pause)
  expect readings(tab) == ["260", "189", "3 m", "56"]
  expect tab.is_visible("The water is trembling with a song.")

  send(tab, "1 space 5 space", "Ears 17")
  expect becomes_true(3s, () => tab.is_visible("One long note."))
  wait_until_they_fade(tab, pause)

  // Birds' lives differ, and the player's timing decides which of them hop in.
  expect readings(tab)[0] == "243" and 170 <= spare(tab) <= 174

  send(tab, "1 space 2 space", "Legs 40")
  wait_until_they_fade(tab, pause)
  expect readings(tab)[0] == "203" and readings(tab)[2] == "6 m"
  expect tab.is_visible("The Kitchen Garden. She’s here.")

  send(tab, "1 space 6 space", "Memory 9")
  expect tab.has_text(css(".caption"), "I was six")
  expect becomes_true(30s, () => tab.is_visible("She comes up with the memory safe."))
  tab.click("Back to the chart")
  expect not tab.is_disabled("The Kelp Chapel")
}
