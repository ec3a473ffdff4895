import ../helpers/dives { keep_working }

test "thirty-five birds in her legs take her halfway to the garden in twenty seconds" {
  var dive = Dive(:garden)
  keep_working(edit dive, :legs, 35, 20)
  expect dive.depth() == 300 and not dive.has_arrived()
  keep_working(edit dive, :legs, 35, 21)
  expect dive.depth() == 600 and dive.needs() == :memory
}

test "a net holds her until her fingers have loosened it, and more than enough birds are no quicker" {
  var dive = Dive(:chapel)
  keep_working(edit dive, :legs, 60, 17)
  expect dive.is_snagged() and dive.swum == 50_400
  keep_working(edit dive, :fingers, 25, 4)
  expect dive.needs() == :fingers
  keep_working(edit dive, :fingers, 16, 1)
  expect dive.needs() == :legs
}

test "the memory only comes at its place, and takes eighteen seconds" {
  var dive = Dive(:garden)
  keep_working(edit dive, :memory, 5, 2)
  expect dive.recalled == 0
  keep_working(edit dive, :legs, 140, 10)
  keep_working(edit dive, :memory, 8, 17)
  expect dive.ending is none
  keep_working(edit dive, :memory, 8, 1)
  dive.turn_back()
  expect dive.ending == Ending.remembered
}

test "she's carried up out of a net when the flock runs low" {
  var dive = Dive(:chapel)
  keep_working(edit dive, :legs, 300, 24)
  expect dive.is_snagged() and dive.ending == Ending.ran_low and dive.depth() > 0
  keep_working(edit dive, :legs, 300, 6)
  expect dive.has_surfaced() and dive.depth() == 0 and dive.breath.birds == 30
}

test "looking comes out of the spare birds, and swimming doesn't" {
  var dive = Dive(:doorstep)
  keep_working(edit dive, :legs, 40, 10)
  expect dive.spare_birds() == 77
  keep_working(edit dive, :eyes, 20, 10)
  expect dive.spare_birds() == 67
}

test "the five dives start with 189, 155, 124, 98 and 77 birds to spare" {
  expect Place.all.map(place => Dive(place).spare_birds()) == [189, 155, 124, 98, 77]
}
