// What she keeps from one dive to the next.
import json { Json }
import ./byways { Keepsake }
import ./places { Place }
import ./wonders { Wonder }

pub data Journal {
  remembered: List<Place> = [],
  noticed: List<Wonder> = [],
  keepsakes: List<Keepsake> = [],
}

pub Journal is Json { is_saved = true }

pub spec fn Journal.has_no_repeats(self) -> Bool {
  (every place: Place { @remembered.count(it => it == place) <= 1 })
    and (every wonder: Wonder { @noticed.count(it => it == wonder) <= 1 })
    and (every keepsake: Keepsake { @keepsakes.count(it => it == keepsake) <= 1 })
}

// The finds in a saved logbook, each once, or none if its text can't be read at all.
pub fn read_journal(text: Str) -> Journal? {
  claim if result is some(journal) { journal.has_no_repeats() }

  saved = try (json.try_decode<Journal>(text) else salvage(text))
  Journal {
    remembered: once_each(saved.remembered),
    noticed: once_each(saved.noticed),
    keepsakes: once_each(saved.keepsakes),
  }
}

// Keeps each name that's known, and passes over whatever else was saved.
fn salvage(text: Str) -> Journal? {
  options = json.Options { allow_duplicates: true, keep_deeper_raw: true }
  saved = json.parse_with(text, options) catch _ { return none }
  lists = (try saved.root().as_object()).list().filter(member => member.value.as_list() is not none)
  if lists.is_empty() { return none }
  Journal {
    remembered: known_in<Place>(lists, "remembered"),
    noticed: known_in<Wonder>(lists, "noticed"),
    keepsakes: known_in<Keepsake>(lists, "keepsakes"),
  }
}

fn known_in<T: Json + Owned>(lists: [json.Member], name: Str) -> List<T> {
  var known = List<T>()
  for list in lists {
    if list.name != name { continue }
    for item in list.value.as_list() else json.no_items {
      // Reading it by try_decode, and not by Node.decode, keeps the page's download small.
      written = json.quote(item.as_text() else continue)
      if json.try_decode<T>(written) is some(find) { known.push(find) }
    }
  }

  known
}

fn once_each<T: Equal + Copy>(finds: [T]) -> List<T> {
  claim every find: T { result.count(it => it == find) == Int(finds.has(find)) }

  var kept = List<T>()
  for find in finds {
    if not kept.has(find) { kept.push(find) }
  }

  kept
}

// Each memory leads her to the next place.
pub fn Journal.is_open(self, place: Place) -> Bool {
  place == :garden or @remembered.any(known => known == place or known.next() == place)
}

// A flawed save may have lost the memory that led to a place, and kept what she found there.
pub fn Journal.has_page_for(self, place: Place) -> Bool {
  // No find is left out of the logbook.
  claim if @remembered.has(place) { result }
  claim every wonder in @noticed { wonder.place != place or result }
  claim every keepsake in @keepsakes { keepsake.place != place or result }

  @is_open(place)
    or @noticed.any(wonder => wonder.place == place)
    or @keepsakes.any(keepsake => keepsake.place == place)
}

// The first place whose memory she hasn't found.
pub fn Journal.next_place(self) -> Place? {
  // She's never locked out of the rest of the chart.
  claim (result is none) == every place: Place { @remembered.has(place) }
  claim if result is some(place) { @is_open(place) }

  Place.all.first_where(place => not @remembered.has(place))
}

pub fn Journal.has_letter(self) -> Bool {
  claim result == every keepsake: Keepsake { @keepsakes.has(keepsake) }

  Keepsake.all.all(keepsake => @keepsakes.has(keepsake))
}

pub fn Journal.record(edit self, memory: Place?, wonders: [Wonder], freed: [Keepsake]) {
  // It gains just what the dive found, and a poor dive never costs her what a better one did.
  claim every place: Place {
    @remembered.has(place) == (old @remembered.has(place) or memory == place)
  }

  claim every wonder: Wonder {
    @noticed.has(wonder) == (old @noticed.has(wonder) or wonders.has(wonder))
  }

  claim every keepsake: Keepsake {
    @keepsakes.has(keepsake) == (old @keepsakes.has(keepsake) or freed.has(keepsake))
  }

  claim if (old self).has_no_repeats() { @has_no_repeats() }

  if memory is some(place) and not @remembered.has(place) { @remembered.push(place) }
  for wonder in wonders {
    if not @noticed.has(wonder) { @noticed.push(wonder) }
  }

  for keepsake in freed {
    if not @keepsakes.has(keepsake) { @keepsakes.push(keepsake) }
  }
}

test "a memory opens the next place and no other, and nothing is written down twice" {
  var journal = Journal {}
  journal.record(none, [:crab], [:whistle])
  expect Place.all.filter(place => journal.is_open(place)) == [:garden]
  journal.record(:garden, [:seahorse, :crab], [:goggles, :whistle])
  journal.record(:garden, [], [])
  expect Place.all.filter(place => journal.is_open(place)) == [:garden, :chapel]
  expect journal == Journal {
    remembered: [:garden],
    noticed: [:crab, :seahorse],
    keepsakes: [:whistle, :goggles],
  }

  expect journal.next_place() == Place.chapel
}

test "whatever the page saves, it reads back with the same finds" (saved: Journal) {
  journal = read_journal(json.encode(saved)) else panic("it can be read")
  expect Set.of(journal.remembered) == Set.of(saved.remembered)
  expect Set.of(journal.noticed) == Set.of(saved.noticed)
  expect Set.of(journal.keepsakes) == Set.of(saved.keepsakes)
}

test "a list that's missing, isn't a list or comes twice costs the others nothing" {
  rest = each("", `,"noticed":null`, `,"noticed":"crab"`, `,"remembered":[]`, `,"sea":["crab"]`)
  expect read_journal(`{"remembered":["garden"]` + rest + "}") == Journal { remembered: [:garden] }
}

test "text with no logbook in it isn't taken for an empty one" {
  expect read_journal(each("", "null", "7", `["garden"]`, `{"remembered":"garden"}`)) is none
  expect read_journal(each(`{}`, `{"remembered":null}`, `{"remembered":["atlantis"]}`))
    == Journal {}
}
