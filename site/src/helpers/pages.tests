// Opening the page, playing it by its keys and buttons, and reading it back.
import test_tabs { BrowserTab, becomes_true, css, open_blank_tab, wait }

pub const sea = "canvas"

// A low frame rate makes the tests quick, and the game runs at the same speed.
pub fn open_page(browser: Str = "tab") -> BrowserTab {
  tab = open_blank_tab(browser: browser)
  tab.visit("/")
  tab.set_frame_rate(5)
  tab
}

pub fn open_phone() -> BrowserTab {
  tab = open_page()
  tab.resize(390, 800)
  tab
}

// Opens the page with this text as its saved logbook.
pub fn open_with(saved: Str) -> BrowserTab {
  tab = open_page()
  tab.store(:local, "journal", saved)
  tab.reload()
  tab
}

pub fn dive_in(tab: BrowserTab) {
  tab.click("Breathe in")
  wait(6s)
}

pub fn go_up(tab: BrowserTab) {
  tab.click("Go up")
  wait(7s)
  expect tab.is_visible("Back to the chart")
}

pub fn type_keys(tab: BrowserTab, typed: Str) {
  for key in typed.words() { tab.press(key) }
}

// Keeps some chambers supplied from the keyboard, until `is_done`.
pub fn supply(tab: BrowserTab, digits: Str, is_done: fn() -> Bool) {
  for _ in 0..20 {
    for digit in digits.words() { type_keys(tab, "1 space {digit} space") }
    if becomes_true(9s, is_done) { break }
  }

  expect is_done()
}

pub fn call_nana_in_the_garden(tab: BrowserTab) {
  dive_in(tab)
  swim_to_nana(tab)
}

// Swims to the garden's first byway, and stops there with birds in her memory.
pub fn swim_to_nana(tab: BrowserTab) {
  type_keys(tab, "1 space 2 space h h 1 space 6 space h 2 space 1 space")
  wait(11s)
  expect at_work(tab) == ["Memory 5"]
}

// The birds, the spare ones, the depth and her pulse.
pub fn readings(tab: BrowserTab) -> List<Text> { tab.texts(css(".gauges dd")) }

pub fn spare(tab: BrowserTab) -> Int { readings(tab)[1].to_int() else panic("Spare is a number") }

// The tags of the chambers where birds are working, as in "Legs 40".
pub fn at_work(tab: BrowserTab) -> List<Text> { tab.texts(css(".tags .done:not(.in-chest)")) }

// The count on the hand, if it's cupped.
pub fn in_hand(tab: BrowserTab) -> List<Text> { tab.texts(css(".hand-count")) }

pub fn expect_a_fresh_dive(tab: BrowserTab, title: Str, spare_birds: Int) {
  expect tab.is_visible("Go up") and tab.count(css("dialog")) == 0
  expect tab.texts(css(".route p")) == [title]
  expect readings(tab) == ["300", "{spare_birds}", "0 m", "56"]
  expect tab.is_visible("Handful 40") and tab.is_visible("Chest 300")
}
