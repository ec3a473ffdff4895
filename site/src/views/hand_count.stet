// How many birds a cupped hand holds.
import ../present
import ../session/viewport

pub view HandCount() {
  live game = present.now.game
  live spot = viewport.layout.swimming_pose().to_stage(@game.hand.position) * viewport.layout.scale

  <p class="hand-count" style.--x="{@spot.x}px" style.--y="{@spot.y}px">"{@game.flock.held()}"</p>
}
