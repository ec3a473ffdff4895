// The four readings at the top left of a dive.
import ../present

pub view Gauges() {
  live dive = present.now.game.dive
  live heart = present.now.game.heart

  <dl class="gauges slip">
    <div><dt>"Birds"</dt><dd>"{@dive.breath.birds}"</dd></div>
    <div class.alarming={@dive.spare_birds() < 10}>
      <dt>"Spare"</dt><dd>"{@dive.spare_birds()}"</dd>
    </div>
    <div><dt>"Depth"</dt><dd>"{@dive.depth() / 100} m"</dd></div>
    <div class.alarming={@heart.is_racing()}>
      <dt>"Heart"</dt><dd>"{@heart.beats_a_minute()}"</dd>
    </div>
  </dl>
}
