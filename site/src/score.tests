import ./helpers/scenes { freeing, send_handful, under_way }
import ./rules/chambers { Chamber }

test "whales sing only for her ears, and Nana's tune plays only for her memory" {
  chamber = each(Chamber.fingers, Chamber.ears, Chamber.memory)
  var scene = under_way(:garden), heard = List<Tone>()
  send_handful(edit scene, chamber)
  for _ in 0..900 {
    scene.step()
    heard.extend(tones_for(scene))
  }

  expect heard.any(tone => tone.pitches.size == 3) == (chamber == :ears)
  expect heard.any(tone => tone.pitches.size == 1) == (chamber == :memory)

  // That was a quarter of a minute, at 56 beats a minute.
  expect heard.count(tone => tone.pitches.size == 2) == 14
}

test "a keepsake chimes as it comes free" {
  var scene = freeing(:goggles)
  expect tones_for(scene).count(tone => tone.pitches.size == 1) == 3
  scene.step()
  expect tones_for(scene).count(tone => tone.pitches.size == 1) == 0
}
