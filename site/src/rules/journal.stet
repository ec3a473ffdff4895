// What she keeps from one dive to the next.
import json { Json }
import ./byways { Keepsake }
import ./places { Place }
import ./wonders { Wonder }

pub data Journal {
  remembered: List<Place> = [],
  noticed: List<Wonder> = [],
  keepsakes: List<Keepsake> = [],
}

pub Journal is Json

// Each memory leads her to the next place.
pub fn Journal.is_open(self, place: Place) -> Bool {
  place == :garden or @remembered.any(known => known == place or known.next() == place)
}

// The first place whose memory she hasn't found.
pub fn Journal.next_place(self) -> Place? {
  // She's never locked out of the rest of the chart.
  claim (result is none) == every place: Place { @remembered.has(place) }
  claim if result is some(place) { @is_open(place) }

  Place.all.first_where(place => not @remembered.has(place))
}

pub fn Journal.has_letter(self) -> Bool {
  claim result == every keepsake: Keepsake { @keepsakes.has(keepsake) }

  Keepsake.all.all(keepsake => @keepsakes.has(keepsake))
}

pub fn Journal.record(edit self, memory: Place?, wonders: [Wonder], freed: [Keepsake]) {
  // It gains just what the dive found, and a poor dive never costs her what a better one did.
  claim every place: Place {
    @remembered.has(place) == (old @remembered.has(place) or memory == place)
  }

  claim every wonder: Wonder {
    @noticed.has(wonder) == (old @noticed.has(wonder) or wonders.has(wonder))
  }

  claim every keepsake: Keepsake {
    @keepsakes.has(keepsake) == (old @keepsakes.has(keepsake) or freed.has(keepsake))
  }

  if memory is some(place) and not @remembered.has(place) { @remembered.push(place) }
  for wonder in wonders {
    if not @noticed.has(wonder) { @noticed.push(wonder) }
  }

  for keepsake in freed {
    if not @keepsakes.has(keepsake) { @keepsakes.push(keepsake) }
  }
}

test "a memory opens the next place and no other, and nothing is written down twice" {
  var journal = Journal {}
  journal.record(none, [:crab], [:whistle])
  expect Place.all.filter(place => journal.is_open(place)) == [:garden]
  journal.record(:garden, [:seahorse, :crab], [:goggles, :whistle])
  journal.record(:garden, [], [])
  expect Place.all.filter(place => journal.is_open(place)) == [:garden, :chapel]
  expect journal == Journal {
    remembered: [:garden],
    noticed: [:crab, :seahorse],
    keepsakes: [:whistle, :goggles],
  }

  expect journal.next_place() == Place.chapel
}
