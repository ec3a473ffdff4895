// The way to the place, with what lies along it, so that the player can plan what to spend.
import icons { Icon }
import ../present
import ../rules/breath { mean_life }
import ../rules/byways { Detour, Keepsake, keepsakes_of, knot_work }
import ../rules/wonders { wonders_of }
import ../story
import ./mark { Mark }

pub view Route() {
  live game = present.now.game
  live place = @game.dive.place
  live percent = @game.dive.swum * 100 / @place.swim_work()

  <div class="route slip">
    <p>
      if @game.dive.detour is some(detour) {
        "{story.byway_to(detour.keepsake)}, {progress_of(detour)}"
      } else {
        "{story.title_of(@place)}, {@place.depth / 100} m"
      }
    </p>
    <div class="way" role="progressbar" aria-label="The way there" aria-valuenow={@percent}>
      <span class="swum" style.width="{@percent}%"></span>
      for wonder in wonders_of(@place) {
        <span class="stop" style.left="{wonder.after * 100 / @place.swim}%">
          <Mark chamber={wonder.sense} is_done={@game.attention.noticed.has(wonder)}/>
        </span>
      }
      if @place.knots > 0 {
        <span class="stop" style.left="{@place.net_after * 100 / @place.swim}%">
          <Mark chamber={:fingers} is_done={@game.dive.loosened == @place.net_work()}/>
        </span>
      }
      <span class="stop" style.left="100%">
        <Mark chamber={:memory} is_done={@game.dive.memory() is not none}/>
      </span>
    </div>
    <ul class="byways" aria-label="The byways, and their prices">
      for keepsake in keepsakes_of(@place) { <Byway keepsake={keepsake}/> }
    </ul>
  </div>
}

fn progress_of(detour: Detour) -> Text {
  if detour.has_turned {
    "{detour.to_do().ceil_div(mean_life)} to swim back"
  } else if detour.is_at_keepsake() {
    "{detour.loosened * 100 / knot_work}% loosened"
  } else {
    "{detour.swum_out / mean_life} of {detour.keepsake.way_out() / mean_life} out"
  }
}

// A byway's price hangs under the way. While she's in it, that opens out into a bar.
view Byway(keepsake: Keepsake) {
  live dive = present.now.game.dive
  live percent = if @dive.detour?.keepsake == keepsake {
    @dive.detour?.percent_done()
  } else {
    none
  }

  <li
    class="in-{keepsake.sense.name}"
    class.done={@dive.keepsakes.has(keepsake)}
    class.entered={@percent is not none}
    style.left="{keepsake.after * 100 / keepsake.place.swim}%"
  >
    if @percent is some(percent) {
      <span
        role="progressbar"
        aria-label="The byway"
        aria-valuenow={percent}
        style.width="{percent}%"
      ></span>
    }
    <Icon name={icons.gift}/><b>"{keepsake.price}"</b>
  </li>
}
