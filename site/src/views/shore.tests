import json
import test_tabs { css }
import ../helpers/layouts { fits, in_each_window }
import ../helpers/pages { dive_in, go_up, open_page, open_with, supply }
import ../rules/byways { Keepsake }
import ../rules/journal { Journal }
import ../rules/wonders { Wonder }

with test_tabs

test "at first only the garden is open" {
  tab = open_page()
  expect tab.texts(css(".place:enabled")) == ["6 m The Kitchen Garden"]
  expect tab.count(css(".mark")) == 6 and tab.count(css(".mark.done")) == 0
}

test "the chart offers the next place, and she can still go back to an earlier one" {
  tab = open_page()

  // The page hears this as another tab's save, with no reload.
  tab.store(:local, "journal", `{"remembered":["garden","chapel"],"noticed":["crab"]}`)
  expect tab.texts(css("[aria-pressed=true] .name")) == ["The Marigold"]
  expect tab.is_disabled("The Lantern Room") and tab.count(css(".mark.done")) == 3
  tab.click("The Kelp Chapel")
  tab.click("Breathe in")
  expect tab.texts(css(".route p")) == ["The Kelp Chapel, 14 m"]
}

test "a logbook with no known name starts her at the garden" {
  tab = open_with(`{"remembered":["atlantis"]}`)
  expect tab.texts(css("[aria-pressed=true] .name")) == ["The Kitchen Garden"]
}

test "the last place stays on a small phone that's held sideways" {
  tab = open_with(`{"remembered":["garden","chapel","wreck","lanterns"]}`)
  tab.resize(568, 320)
  last = tab.bounding_box("The Whales’ Doorstep")
  expect last.x + last.width <= 568.0
}

test "the chart, the logbook and the help fit every window, with nothing found or everything" {
  set_time_limit(5m)
  journal = each(
    Journal {},
    Journal { remembered: Place.all, noticed: Wonder.all, keepsakes: Keepsake.all },
  )
  tab = open_with(json.encode(journal))
  in_each_window(tab, (width, height) => {
    expect tab.bounding_boxes(css("hgroup, .chart, button, .mark"))
      .all(box => fits(box, width, height))
    expect not tab.overflows_horizontally(css(".chart, .chart ol, .place"))
    expect not tab.bounding_box(css(".chart")).overlaps(tab.bounding_box(css("hgroup")))
    for book in ["Logbook", "Help"] {
      tab.click(book)
      expect fits(tab.bounding_box("Close"), width, height)
      expect not tab.overflows_horizontally(css("dialog"))
      tab.click("Close")
    }
  })
}

const warning = "The saved logbook couldn’t be read."

test "a logbook with unknown and repeated names keeps each known one, once" {
  tab = open_with(
    `{"remembered":["atlantis","garden","garden"],"noticed":["crab","kraken","crab"]}`
  )
  expect tab.texts(css(".place:enabled .name")) == ["The Kitchen Garden", "The Kelp Chapel"]
  expect not tab.is_visible(warning)
  tab.click("Logbook")
  expect tab.is_visible("1 of 5 memories, 1 of 18 wonders, and 0 of 10 keepsakes.")
}

test "the chart says that a logbook which is cut short couldn't be read, until a find is saved" {
  set_time_limit(120s)
  tab = open_page()
  expect not tab.is_visible(warning)
  tab.store(:local, "journal", `{"remembered":["garden","cha`)
  tab.reload()
  expect tab.texts(css(".place:enabled .name")) == ["The Kitchen Garden"]
    and tab.is_visible(warning)

  // A dive that finds nothing saves nothing.
  for has_found in [false, true] {
    dive_in(tab)
    if has_found {
      supply(tab, "2 4", () => tab.count(css(".route .in-eyes.done")) == 1)
    }

    go_up(tab)
    tab.click("Back to the chart")
    expect tab.is_visible(warning) != has_found
  }

  tab.reload()
  expect not tab.is_visible(warning) and tab.count(css(".mark.in-eyes.done")) == 1
}

test "wherever a logbook is cut short, nothing is guessed, and the chart says so" {
  set_time_limit(120s)
  whole = `{"remembered":["garden"],"noticed":["crab"]}`
  tab = open_page()
  for size in 0..=whole.size {
    tab.store(:local, "journal", whole[..size])
    expect (size, tab.is_visible(warning)) == (size, size < whole.size)
    expect tab.count(css(".mark.done")) == if size < whole.size { 0 } else { 2 }
  }
}

test "that warning and Breathe in show whole in every window, clear of the title" {
  set_time_limit(120s)
  tab = open_with(`{"remembered":["garden","cha`)
  in_each_window(tab, (width, height) => {
    expect tab.bounding_boxes(css(".chart, .warning, button")).all(box => fits(box, width, height))
    expect tab.texts(css(".warning")) == [warning] and not tab.overflows_horizontally(css(".chart"))
    expect (width, tab.bounding_box(css(".chart")).overlaps(tab.bounding_box(css("hgroup"))))
      == (width, false)
  })
}
