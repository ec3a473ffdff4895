import test_tabs { becomes_true, css }
import ../helpers/layouts { in_each_window }
import ../helpers/pages { call_nana_in_the_garden, open_page, open_with, type_keys }

with test_tabs

test "the route marks each wonder, the net and the memory where she'll meet them" {
  tab = open_with(`{"remembered":["garden","chapel"]}`)
  tab.click("Breathe in")
  way = tab.bounding_box(css(".way"))
  percents = tab.bounding_boxes(css(".stop")).map(stop => {
    ((stop.x + stop.width / 2.0 - way.x) / way.width * 100.0).round()
  })

  // They come after 24, 48, 70, 112, 90 and all of the swim's 130 birds.
  expect percents == [18.0, 36.0, 53.0, 86.0, 69.0, 100.0]
}

test "the route shows each byway's price where she'll meet it, clear of the marks, in every window" {
  set_time_limit(120s)
  tab = open_with(`{"remembered":["garden","chapel"]}`)
  tab.click("Breathe in")
  tab.click("Help")
  expect tab.texts(css(".byways li")) == ["60", "70"]
  in_each_window(tab, (width, height) => {
    way = tab.bounding_box(css(".way"))
    prices = tab.bounding_boxes(css(".byways li"))

    // They come after 36 and 110 of the swim's 130 birds.
    expect prices.map(it => ((it.x + it.width / 2.0 - way.x) / way.width * 100.0).round())
      == [27.0, 84.0]
    expect tab.bounding_boxes(css(".stop"))
      .all(stop => not prices.any(price => price.overlaps(stop)))
  })
}

test "the route's panel, the tags and the caption follow her through a byway and back" {
  set_time_limit(5m)
  bar = css(".byways [role=progressbar]")
  tab = open_page()
  call_nana_in_the_garden(tab)
  swum = tab.attribute(css(".way"), "aria-valuenow")
  tab.press("f")
  expect tab.is_visible("Potting Shed, 0 of 20 out") and tab.attribute(bar, "aria-valuenow") == "0"

  type_keys(tab, "1 space 2 space 6 space 1 space")
  expect becomes_true(20s, () => tab.is_visible("Potting Shed, 0% loosened"))
  expect tab.attribute(bar, "aria-valuenow") == "40"
  expect tab.texts(css(".tags .wanted")) == ["Fingers", "Eyes"]

  type_keys(tab, "1 space 3 space 1 space 4 space")
  expect becomes_true(25s, () => tab.is_visible("My first goggles."))
  expect tab.has_text(css(".caption"), "I threw them overboard in a temper.")
  expect tab.is_visible("Potting Shed, 20 to swim back")
    and tab.attribute(bar, "aria-valuenow") == "60"
  expect tab.texts(css(".byways .done")) == ["50"] and tab.count(css(".byway-button")) == 0
  expect tab.attribute(css(".way"), "aria-valuenow") == swum

  type_keys(tab, "1 space 2 space")
  expect becomes_true(20s, () => tab.is_visible("The Kitchen Garden, 6 m"))
  expect tab.count(bar) == 0 and tab.texts(css(".byways .done")) == ["50"]
}
