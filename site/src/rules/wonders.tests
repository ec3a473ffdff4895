import ../helpers/dives { keep_working, work_a_tick, work_in }

fn attend(edit attention: Attention, edit dive: Dive, sense: Chamber, birds: Int, ticks: Int) {
  for _ in 0..ticks {
    work_a_tick(edit dive, work_in(sense, birds))
    attention.step(dive)
  }
}

// A dive to the garden, after this many birds' worth of swimming.
fn after_swimming(birds: Int) -> Dive {
  var dive = Dive(:garden)
  keep_working(edit dive, :legs, 20, birds)
  dive
}

test "noticing takes two seconds with enough birds or more, and longer with fewer" {
  (birds, ticks) = each((26, 120), (14, 120), (7, 240))
  var dive = after_swimming(22), attention = Attention()
  attend(edit attention, edit dive, :eyes, birds, ticks / 2)
  expect attention.progress(:seahorse) == 0.5
  attend(edit attention, edit dive, :eyes, birds, ticks / 2 - 1)
  expect attention.noticed == []
  attend(edit attention, edit dive, :eyes, birds, 1)
  expect attention.noticed == [:seahorse]
  attend(edit attention, edit dive, :eyes, birds, ticks)
  expect attention.noticed == [:seahorse] and attention.progress(:seahorse) == 1.0
}

test "a glance still counts after she has stopped to listen" {
  var dive = after_swimming(30), attention = Attention()
  attend(edit attention, edit dive, :eyes, 14, 60)
  attend(edit attention, edit dive, :ears, 10, 120)
  expect attention.noticed == [:first_song]
  attend(edit attention, edit dive, :eyes, 14, 60)
  expect attention.noticed == [:first_song, :seahorse]
}
