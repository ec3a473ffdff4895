import ./rules/chambers { Chamber }
import ./rules/places { Place }
import ./scene { send_handful, under_way }

test "someone who does only what the captions say is told every line of the memory, in order" {
  place = each(Place.garden, Place.chapel)
  var scene = under_way(place), told = List<Text>()
  while scene.is_herding() {
    caption = caption_for(scene)
    if caption.is_memory and not told.has(caption.line) { told.push(caption.line) }
    named = Chamber.all.first_where(chamber => caption.advice.contains("to her {chamber.name}"))
    if named is some(chamber) and scene.game.dive.working.at(chamber) == 0 {
      send_handful(edit scene, chamber)
    }

    scene.step()
  }

  expect told == story.memory_of(place).map(line => Text(line))
  expect scene.game.attention.noticed == wonders_of(place)
}
