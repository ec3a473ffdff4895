import ../helpers/dives { call_nana, enter, swim_to, work_a_tick, work_exactly, work_for }
import ./dive { Dive, Ending }
import ./wonders { Attention, Wonder }

// Kicks for this many birds' worth.
fn kick(edit dive: Dive, birds: Int) { work_for(edit dive, Work { legs: 30 }, birds * 40) }

fn finish(edit dive: Dive) {
  while dive.ending is none { work_exactly(edit dive) }
}

fn fetch(edit dive: Dive, keepsake: Keepsake) {
  enter(edit dive, keepsake)
  while dive.detour is not none { work_exactly(edit dive) }
}

fn in_the_first_byway() -> Dive {
  var dive = Dive(:garden)
  kick(edit dive, 28)
  expect dive.spare_birds() == 189 and dive.offer() is none
  call_nana(edit dive)
  expect dive.offer()?.price == 50
  dive.follow_or_leave()
  expect dive.spare_birds() == 139
  dive
}

test "each dive has a byway for her eyes and then one for her ears, at these distances and prices" {
  expect Place.all.map(place => keepsakes_of(place).map(it => (it.after, it.price, it.sense))) == [
    [(18, 50, :eyes), (50, 70, :ears)],
    [(22, 50, :eyes), (72, 70, :ears)],
    [(36, 60, :eyes), (110, 70, :ears)],
    [(30, 40, :eyes), (120, 60, :ears)],
    [(60, 40, :eyes), (150, 40, :ears)],
  ]
}

test "she swims out, frees a keepsake and swims back, for just its price" {
  var dive = in_the_first_byway(), attention = Attention()
  kick(edit dive, 19)
  expect dive.needs() == :legs
  kick(edit dive, 1)
  expect Chamber.all.filter(chamber => dive.is_needed(chamber)) == [:fingers, :eyes]
  expect dive.depth() / 100 == 2
  for _ in 0..600 {
    expect dive.keepsakes == []
    work_a_tick(edit dive, Work { fingers: 10, eyes: 10 })
    attention.step(dive)
  }

  expect dive.keepsakes == [:goggles] and attention.paid_to(:seahorse) == 0
  kick(edit dive, 19)
  expect dive.detour is not none and not dive.can_leave_it()
  kick(edit dive, 1)
  expect dive.detour is none and dive.swum == 28 * mean_life and dive.spare_birds() == 139
  for _ in 0..120 {
    work_a_tick(edit dive, Work { eyes: 14 })
    attention.step(dive)
  }

  expect attention.noticed == [Wonder.seahorse]
  call_nana(edit dive)
  expect dive.offer() is none
}

test "only pairs loosen a keepsake, and the other birds there fade for nothing" {
  var dive = in_the_first_byway()
  kick(edit dive, 20)
  work_for(edit dive, Work { fingers: 16 }, 5 * 60)
  expect dive.detour?.loosened == 0 and dive.spare_birds() == 135
  work_for(edit dive, Work { fingers: 16, eyes: 5 }, 20 * 60 - 1)
  expect dive.keepsakes == []
  work_a_tick(edit dive, Work { fingers: 16, eyes: 5 })
  expect dive.keepsakes == [:goggles] and dive.spare_birds() == 124
}

test "kicks, the wrong sense and an eleventh pair do nothing for a keepsake" {
  (work, loosened, spare) = each(
    (Work { legs: 20 }, 0, 134),
    (Work { fingers: 10, ears: 10 }, 0, 134),
    (Work { fingers: 14, eyes: 14 }, 3000, 137),
  )
  var dive = in_the_first_byway()
  kick(edit dive, 20)
  work_for(edit dive, work, 5 * 60)
  expect dive.detour?.loosened == loosened and dive.spare_birds() == spare
  expect dive.swum == 28 * mean_life and dive.needs() == :fingers
}

test "leaving it gives back what she no longer has to spend, and she can follow again" {
  var dive = in_the_first_byway()
  kick(edit dive, 8)
  expect dive.spare_birds() == 139
  dive.follow_or_leave()
  expect dive.spare_birds() == 173

  // A second press doesn't turn her round again.
  dive.follow_or_leave()
  kick(edit dive, 8)
  expect dive.detour is none and dive.swum == 28 * mean_life and dive.spare_birds() == 173
  call_nana(edit dive)
  expect dive.offer()?.price == 50
}

test "a keepsake that was left half loosened is tied fast again, at the full price" {
  var dive = in_the_first_byway()
  kick(edit dive, 20)
  work_for(edit dive, Work { fingers: 10, eyes: 10 }, 300)
  dive.follow_or_leave()
  expect dive.spare_birds() == 144
  work_for(edit dive, Work { legs: 40, fingers: 10, eyes: 10 }, 600)
  expect dive.keepsakes == [] and dive.detour is none and dive.spare_birds() == 134
  call_nana(edit dive)
  dive.follow_or_leave()
  expect dive.detour == Detour(:goggles) and dive.spare_birds() == 84
}

test "leaving it before the first kick puts her straight back on her route" {
  var dive = in_the_first_byway()
  dive.follow_or_leave()
  expect dive.detour is none and dive.spare_birds() == 189
}

test "one bird calls Nana from fourteen before a byway to fourteen after, and no further" {
  (swum, is_offered) = each((4799, false), (4800, true), (38_400, true), (38_401, false))
  var dive = Dive(:garden)
  while dive.swum < swum {
    work_a_tick(edit dive, Work { legs: min(swum - dive.swum, 50) })
  }

  work_a_tick(edit dive, Work { memory: 1 })
  expect (dive.offer() == Keepsake.goggles) == is_offered
  work_a_tick(edit dive, Work {})
  expect dive.offer() is none
}

test "the chapel has breath for both its keepsakes and its memory" {
  var dive = Dive(:chapel)
  fetch(edit dive, :glass)
  fetch(edit dive, :tuning_fork)
  finish(edit dive)
  expect dive.keepsakes == [:glass, :tuning_fork] and dive.ending == Ending.remembered
  expect dive.spare_birds() == 35
}

test "after the Marigold's first keepsake, six birds are lacking for its second" {
  var dive = Dive(:wreck)
  fetch(edit dive, :compass)
  swim_to(edit dive, 110)
  call_nana(edit dive)
  expect dive.spare_birds() == 64 and dive.offer() == Keepsake.mouth_organ
  expect dive.birds_lacking_for(:mouth_organ) == 6
  before = copy dive
  dive.follow_or_leave()
  expect dive == before
}

test "with just its price to spare, she has a keepsake and the memory" {
  var dive = Dive(:wreck)
  swim_to(edit dive, 110)
  work_for(edit dive, Work { eyes: 15 }, 4340)
  call_nana(edit dive)
  expect dive.spare_birds() == 70 and dive.surplus() == 70 * mean_life

  var poorer = copy dive
  work_a_tick(edit poorer, Work { memory: 1 })
  poorer.follow_or_leave()
  expect poorer.detour is none and poorer.birds_lacking_for(:mouth_organ) == 1

  dive.follow_or_leave()
  expect dive.spare_birds() == 0
  finish(edit dive)
  expect dive.keepsakes == [:mouth_organ] and dive.ending == Ending.remembered
}

test "waste that took Spare below nothing in a byway is made up first when she leaves it" {
  var dive = Dive(:wreck)
  swim_to(edit dive, 110)
  work_for(edit dive, Work { eyes: 15 }, 4340)
  call_nana(edit dive)
  expect dive.surplus() == 70 * mean_life
  dive.follow_or_leave()
  expect dive.quest() == Keepsake.mouth_organ and dive.spare_birds() == 0
  work_for(edit dive, Work { eyes: 10 }, 20 * 60)
  expect dive.spare_birds() == 0
  dive.follow_or_leave()
  expect dive.detour is none and dive.spare_birds() == 60
}

test "Button carries her up out of a byway, with the keepsake that she has freed" {
  var dive = Dive(:doorstep)
  enter(edit dive, :conch)
  while dive.keepsakes == [] { work_exactly(edit dive) }
  while dive.breath.birds > 30 { work_a_tick(edit dive, Work { eyes: 15 }) }
  work_for(edit dive, Work { eyes: 15 }, 6 * 60)
  expect dive.has_surfaced() and dive.keepsakes == [:conch] and dive.memory() is none
}

test "on the way up she can neither follow Nana nor leave a keepsake" {
  var dive = in_the_first_byway()
  if each(true, false) { dive.follow_or_leave() }
  dive.turn_back()
  before = copy dive
  dive.follow_or_leave()
  expect dive == before
}
