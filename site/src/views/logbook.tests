import json
import random
import test_tabs { BrowserTab, becomes_true, css, wait }
import ../helpers/layouts { fits, in_each_window }
import ../helpers/pages {
  at_work, dive_in, go_up, open_page, open_with, readings, supply, type_keys,
}
import ../helpers/pointers { chest, ears, eyes, fingers, herd, legs, memory }

with test_tabs

test "a whole dive fills in the report and the logbook, and opens the next place" {
  set_time_limit(5m)
  tab = open_page()
  dive_in(tab)
  herd(tab, chest, legs)
  herd(tab, chest, eyes)
  expect at_work(tab) == ["Legs 40", "Eyes 26"]
  wait(26s)

  // A metre down, her eyes folded enough to turn one bird out. The other 65 have faded.
  expect readings(tab)[0] == "235"

  // Her eyes have emptied by now, so she swims past the crab without seeing it.
  herd(tab, chest, legs)
  expect at_work(tab) == ["Legs 40"]
  expect becomes_true(30s, () => tab.is_visible("The Kitchen Garden. She’s here."))
  herd(tab, chest, memory)
  expect tab.has_text(css(".caption"), "I was six")
  expect becomes_true(40s, () => tab.is_visible("She comes up with the memory safe."))
  expect tab.texts(css(".finds b")) == ["A seahorse"]

  // Of 300 birds, 80 went to her legs and 25 to her eyes, and 10 spent 18 of their 20 seconds.
  // Lives differ, and those 80 come to a little over 79 average ones.
  expect tab.texts(css(".shares li"))
    == ["Swimming 26%", "Seeing 8%", "Remembering 3%", "Unspent 63%"]
  tab.click("Back to the chart")
  expect tab.texts(css("[aria-pressed=true] .name")) == ["The Kelp Chapel"]
  tab.reload()
  tab.click("Logbook")
  expect tab.is_visible("1 of 5 memories, 1 of 18 wonders, and 0 of 10 keepsakes.")
  expect tab.count(css("blockquote")) == 1 and tab.has_text(css("blockquote"), "she poured.")
}

// Keeps her legs supplied until the caption says that she has stopped.
fn swim_until(tab: BrowserTab, caption: Str) {
  for _ in 0..12 {
    herd(tab, chest, legs)
    if becomes_true(6s, () => tab.is_visible(caption)) { break }
  }

  expect tab.is_visible(caption)
}

test "the deepest dive can be finished with a mouse" {
  set_time_limit(10m)
  tab = open_with(`{"remembered":["garden","chapel","wreck","lanterns"]}`)
  dive_in(tab)
  swim_until(tab, "A lost net has snagged her.")
  expect readings(tab)[2] == "28 m"
  herd(tab, chest, fingers)
  swim_until(tab, "The Whales’ Doorstep. She’s here.")
  expect readings(tab)[2] == "40 m"
  herd(tab, chest, memory)
  expect becomes_true(40s, () => tab.is_visible("Back to the chart"))
  expect tab.has_text(css(".outcome"), "That was the last place on the chart.")
  tab.click("Back to the chart")
  expect tab.is_visible("She has been everywhere that Nana loved. She can always go back.")
}

test "going up early gives no memory, and the next breath is a whole one" {
  set_time_limit(120s)
  tab = open_page()
  dive_in(tab)
  herd(tab, chest, ears)
  wait(25s)
  tab.click("Go up")
  wait(5s)
  expect readings(tab)[0] == "282"
  wait(2s)
  expect tab.is_visible("She turned back. The place will keep.")
    and tab.count(css("blockquote")) == 0
  expect tab.texts(css(".shares li")) == ["Hearing 6%", "Unspent 94%"]
  tab.press("escape")
  expect tab.is_disabled("The Kelp Chapel")
  tab.click("Breathe in")
  expect readings(tab)[0] == "300"
}

test "a logbook from before the byways opens with all that it had, and no keepsakes" {
  tab = open_with(
    `{"remembered":["garden","chapel","wreck","lanterns","doorstep"],"noticed":["crab","eel","manta"]}`
  )
  tab.click("Logbook")
  expect tab.is_visible("5 of 5 memories, 3 of 18 wonders, and 0 of 10 keepsakes.")
  expect tab.texts(css(".finds b")) == ["A red crab", "A ribbon eel", "A manta ray"]
  expect tab.count(css("blockquote")) == 5 and tab.count(css(".keepsakes .blank")) == 10
}

test "the chart and the logbook show each keepsake that's found, and the letter takes all ten" {
  count = each(9, 10)
  keepsakes = List.filled_by(count, i => Keepsake.all[9 - i])
  tab = open_with(json.encode(Journal { remembered: Place.all, keepsakes }))
  expect tab.count(css(".chart .parcel.done")) == count
  expect tab.count(css("li:first-child .parcel.in-eyes.done")) == count - 9
  tab.click("Logbook")
  expect tab.is_visible("5 of 5 memories, 0 of 18 wonders, and {count} of 10 keepsakes.")
  expect Set.of(tab.texts(css(".keepsakes b"))).size == count
  expect Set.of(tab.texts(css(".keepsakes b + p"))).size == count
  expect tab.count(css(".keepsakes .portrait")) == count
  expect tab.is_visible("A letter from Nana") == (count == 10)
  expect tab.is_visible("All my love, Nana") == (count == 10)
}

test "a keepsake is saved as it comes free, and is kept when the flock runs low" {
  set_time_limit(10m)
  tab = open_with(`{"remembered":["garden","chapel","wreck","lanterns"]}`)
  tab.set_frame_rate(4)
  dive_in(tab)
  supply(tab, "2", () => tab.is_visible("A lost net has snagged her."))
  type_keys(tab, "2 space 3 space")
  supply(tab, "2", () => readings(tab)[2] == "32 m")
  type_keys(tab, "1 space 6 space")
  expect becomes_true(15s, () => tab.count(css(".in-memory.done")) == 1)
  tab.press("f")
  supply(tab, "2", () => tab.count(css(".tags .in-ears.wanted")) == 1)
  type_keys(tab, "2 space 1 space")
  supply(tab, "3 5", () => (tab.stored(:local, "journal") else "").contains("conch"))
  expect tab.is_visible("Go up")

  supply(tab, "3 4 5", () => readings(tab)[0] == "30")
  wait(6s)
  expect tab.has_text(css("dialog"), "The flock ran low, so Button carried her up.")
  expect tab.texts(css(".keepsakes b")) == ["A pink conch"]
  expect tab.has_text(css(".keepsakes"), "Other shells have the sea in them.")
  tab.reload()
  tab.click("Logbook")
  expect tab.is_visible("4 of 5 memories, 0 of 18 wonders, and 1 of 10 keepsakes.")
  expect tab.texts(css(".keepsakes b")) == ["A pink conch"]
}

test "both of a report's buttons show whole in every window" {
  set_time_limit(120s)
  tab = open_page()
  dive_in(tab)
  go_up(tab)
  in_each_window(tab, (width, height) => {
    (again, back) = (tab.bounding_box("Dive again"), tab.bounding_box("Back to the chart"))
    book = tab.bounding_box(css("dialog"))
    expect fits(book, width, height)
    expect book.x <= again.x and again.x + again.width < back.x <= book.x + book.width - back.width
    expect again.y == back.y and book.y <= back.y <= book.y + book.height - back.height
    expect not tab.overflows_horizontally(css("dialog, dialog button"))
  })
}

// Things that a list of names shouldn't hold. The last three are names, but only in one list.
const flaws: List<Text> = [
  `"atlantis"`,
  `"Garden"`,
  `""`,
  "7",
  "null",
  `["garden"]`,
  `{"crab":true}`,
  `"wreck"`,
  `"eel"`,
  `"conch"`,
]

// A JSON list of these names, each up to three times, and some flaws, in any order.
fn flawed_list(edit rng: random.Rng, names: [Text], all_names: [Text]) -> Text {
  var items =
    flaws.filter(flaw => rng.below(3) == 0 and all_names.all(name => flaw != `"` + name + `"`))
  for name in names {
    for _ in 0..=rng.below(3) { items.push(json.quote(name)) }
  }

  rng.shuffle(edit items)
  "[{items.join(",")}]"
}

test "the logbook shows each known find once, whatever else was saved, even at a place that's locked" {
  set_time_limit(5m)
  var rng = random.new(1)
  tab = open_page()
  tab.click("Logbook")
  for _ in 0..30 {
    places = Place.all.filter(_ => rng.below(4) == 0)
    wonders = Wonder.all.filter(_ => rng.below(4) == 0)
    keepsakes = Keepsake.all.filter(_ => rng.below(4) == 0)
    lists = [
      flawed_list(edit rng, places.map(it => "{it.name}"), Place.all.map(it => "{it.name}")),
      flawed_list(edit rng, wonders.map(it => "{it.name}"), Wonder.all.map(it => "{it.name}")),
      flawed_list(edit rng, keepsakes.map(it => "{it.name}"), Keepsake.all.map(it => "{it.name}")),
    ]

    tab.store(
      :local,
      "journal",
      "\{\"remembered\":{lists[0]},\"noticed\":{lists[1]},\"keepsakes\":{lists[2]}}",
    )
    expect tab.texts(css(".outcome")) == [
      "{places.size} of 5 memories, {wonders.size} of 18 wonders, and {keepsakes.size} of 10 keepsakes.",
    ]
    expect tab.texts(css("blockquote")) == places.map(place => story.memory_of(place).join(" "))
    expect tab.texts(css(".finds:not(.keepsakes) b")) == wonders.map(it => "{story.name_of(it)}")
    expect tab.texts(css(".keepsakes b")) == keepsakes.map(it => "{story.keepsake_name(it)}")
  }
}
