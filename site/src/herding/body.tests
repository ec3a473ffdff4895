test "every hollow opens into its parent, at every depth" (hollow: Hollow, depth: Depth) {
  expect hollow.parent.gap_to(hollow.from, depth) < 0.0
    or hollow.gap_to(hollow.parent.to, depth) < 0.0
}

test "the way from her fingers to her eyes is through her chest" {
  var way: List<Hollow> = [:fingers]
  for i in 0..7 { way.push(way[i].next_toward(:eyes)) }
  expect way == [:fingers, :forearm, :upper_arm, :chest, :neck, :throat, :cheek, :eyes]
}

test "a hand finds the chamber that it's over" (chamber: Chamber, depth: Depth) {
  expect chamber_under(hollow_of(chamber).middle(), depth) == chamber
}

expect chamber_under(Hollow.forearm.middle(), 0) is none
expect Hollow.waist.radius_at(4000) == 11.0 and Hollow.chest.radius_at(4000) == 57.0

test "inside a chamber's walls that chamber wins, and just outside them any tag does" (
  chamber: Chamber,
  tag: Chamber,
  depth: Depth,
) {
  hollow = hollow_of(chamber)
  (inside, outside) = (hollow.radius_at(depth) - 1.0, hollow.radius_at(depth) + 1.0)
  expect chamber_under(hollow.to - at(0.0, inside), depth, tag: tag) == chamber
  expect chamber_under(hollow.to - at(0.0, outside), depth, tag: tag) == tag
  expect chamber_under(hollow.to - at(0.0, outside), depth) == chamber
}
