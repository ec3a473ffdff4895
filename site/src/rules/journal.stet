// What she keeps from one dive to the next.
import json { Json }
import ./places { Place }
import ./wonders { Wonder }

pub data Journal { remembered: List<Place> = [], noticed: List<Wonder> = [] }
pub Journal is Json

// Each memory leads her to the next place.
pub fn Journal.is_open(self, place: Place) -> Bool {
  place == :garden or @remembered.any(known => known == place or known.next() == place)
}

// The first place whose memory she hasn't found.
pub fn Journal.next_place(self) -> Place? {
  // She's never locked out of the rest of the chart.
  claim (result is none) == every place: Place { @remembered.has(place) }
  claim if result is some(place) { @is_open(place) }

  Place.all.first_where(place => not @remembered.has(place))
}

pub fn Journal.record(edit self, memory: Place?, wonders: [Wonder]) {
  // It gains just what the dive found, and a poor dive never costs her what a better one did.
  claim every place: Place {
    @remembered.has(place) == (old @remembered.has(place) or memory == place)
  }

  claim every wonder: Wonder {
    @noticed.has(wonder) == (old @noticed.has(wonder) or wonders.has(wonder))
  }

  if memory is some(place) and not @remembered.has(place) { @remembered.push(place) }
  for wonder in wonders {
    if not @noticed.has(wonder) { @noticed.push(wonder) }
  }
}

test "a memory opens the next place and no other, and nothing is written down twice" {
  var journal = Journal {}
  journal.record(none, [:crab])
  expect Place.all.filter(place => journal.is_open(place)) == [:garden]
  journal.record(:garden, [:seahorse, :crab])
  journal.record(:garden, [])
  expect Place.all.filter(place => journal.is_open(place)) == [:garden, :chapel]
  expect journal == Journal { remembered: [:garden], noticed: [:crab, :seahorse] }
  expect journal.next_place() == Place.chapel
}
