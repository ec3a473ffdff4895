test "each working bird gives a tick of its life to its own chamber" {
  var breath = Breath()
  posts = List.filled_by(flock_size, i => if i < 7 {
    Chamber.legs
  } else if i < 10 {
    :ears
  } else {
    :chest
  })

  expect breath.spend(posts) == Work { legs: 7, ears: 3 }
  expect breath.strength() == 360_000 - 10
}

test "a handful fades a few at a time, between sixteen and twenty-four seconds" {
  var breath = Breath()
  posts = List.filled_by(flock_size, i => if i < 40 { Chamber.eyes } else { :chest })
  var left = List<Int>()
  for _ in 0..6 {
    for _ in 0..4 * ticks_per_second { _ = breath.spend(posts) }
    left.push(breath.birds)
  }

  expect left[3] == 300 and 270 < left[4] < 290 and left[5] == 260
}

test "thirty birds are left even if the whole flock works at once" {
  var breath = Breath()
  posts = List.filled(flock_size, Chamber.legs)
  for _ in 0..2 * longest_life { _ = breath.spend(posts) }
  expect breath.birds == 30 and breath.is_low()
}
