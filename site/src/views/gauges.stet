// What's laid over the sea during a dive.
import icons { Icon }
import ../captions { caption_for }
import ../herding/body { hollow_of }
import ../present
import ../rules/breath { mean_life }
import ../rules/byways { Detour, Keepsake, keepsakes_of, knot_work }
import ../rules/chambers { Chamber }
import ../rules/wonders { wonders_of }
import ../session
import ../session/viewport
import ../story
import ../vector { Vector, at }
import ./mark { Mark }

pub view Gauges() {
  live dive = present.now.game.dive
  live heart = present.now.game.heart

  <dl class="gauges slip">
    <div><dt>"Birds"</dt><dd>"{@dive.breath.birds}"</dd></div>
    <div class.alarming={@dive.spare_birds() < 10}>
      <dt>"Spare"</dt><dd>"{@dive.spare_birds()}"</dd>
    </div>
    <div><dt>"Depth"</dt><dd>"{@dive.depth() / 100} m"</dd></div>
    <div class.alarming={@heart.is_racing()}>
      <dt>"Heart"</dt><dd>"{@heart.beats_a_minute()}"</dd>
    </div>
  </dl>
}

pub view HandfulButton() {
  <button
    class="handful slip"
    title="Change the size of a handful (H)"
    on.click={session.change_handful()}
  >
    <small>"Handful "</small>
    <span><Icon name={icons.hand}/>"{present.now.game.handful.birds}"</span>
  </button>
}

// It stays on the way up, and is greyed once it has been pressed.
pub view DiveAgainButton() {
  <button
    class="dive-again slip"
    title="Start this dive again (A)"
    disabled={not present.now.can_dive_again()}
    on.click={session.dive_again()}
  >
    <Icon name={icons.rotate_ccw}/><span>"Dive again"</span>
  </button>
}

// It offers the byway that Nana is beckoning to, and then lets her give it up.
pub view BywayButton() {
  live dive = present.now.game.dive
  live lacking = @dive.offer().map(keepsake => @dive.birds_lacking_for(keepsake)) else 0
  live spot = viewport.layout.spot(at(-170.0, 176.0), at(-280.0, 423.0)) * viewport.layout.scale

  <button
    class="byway-button"
    class.beckoning={@dive.offer() is not none}
    title="Follow Nana, or leave it (F)"
    disabled={@lacking > 0}
    style.--x="{@spot.x}px"
    style.top="{@spot.y}px"
    on.click={session.follow_or_leave()}
  >
    if @dive.offer() is some(keepsake) {
      <span>"Follow Nana "</span>
      <small>
        "{keepsake.price} birds"
        if @lacking > 0 { ", {@lacking} lacking" }
      </small>
    } else {
      <span>"Leave it"</span>
    }
  </button>
}

// The way to the place, with what lies along it, so that the player can plan what to spend.
pub view Route() {
  live game = present.now.game
  live place = @game.dive.place
  live percent = @game.dive.swum * 100 / @place.swim_work()

  <div class="route slip">
    <p>
      if @game.dive.detour is some(detour) {
        "{story.byway_to(detour.keepsake)}, {progress_of(detour)}"
      } else {
        "{story.title_of(@place)}, {@place.depth / 100} m"
      }
    </p>
    <div class="way" role="progressbar" aria-label="The way there" aria-valuenow={@percent}>
      <span class="swum" style.width="{@percent}%"></span>
      for wonder in wonders_of(@place) {
        <span class="stop" style.left="{wonder.after * 100 / @place.swim}%">
          <Mark chamber={wonder.sense} is_done={@game.attention.noticed.has(wonder)}/>
        </span>
      }
      if @place.knots > 0 {
        <span class="stop" style.left="{@place.net_after * 100 / @place.swim}%">
          <Mark chamber={:fingers} is_done={@game.dive.loosened == @place.net_work()}/>
        </span>
      }
      <span class="stop" style.left="100%">
        <Mark chamber={:memory} is_done={@game.dive.memory() is not none}/>
      </span>
    </div>
    <ul class="byways" aria-label="The byways, and their prices">
      for keepsake in keepsakes_of(@place) { <Byway keepsake={keepsake}/> }
    </ul>
  </div>
}

fn progress_of(detour: Detour) -> Text {
  if detour.has_turned {
    "{detour.to_do().ceil_div(mean_life)} to swim back"
  } else if detour.is_at_keepsake() {
    "{detour.loosened * 100 / knot_work}% loosened"
  } else {
    "{detour.swum_out / mean_life} of {detour.keepsake.way_out() / mean_life} out"
  }
}

// A byway's price hangs under the way. While she's in it, that opens out into a bar.
view Byway(keepsake: Keepsake) {
  live dive = present.now.game.dive
  live percent = if @dive.detour?.keepsake == keepsake {
    @dive.detour?.percent_done()
  } else {
    none
  }

  <li
    class="in-{keepsake.sense.name}"
    class.done={@dive.keepsakes.has(keepsake)}
    class.entered={@percent is not none}
    style.left="{keepsake.after * 100 / keepsake.place.swim}%"
  >
    if @percent is some(percent) {
      <span
        role="progressbar"
        aria-label="The byway"
        aria-valuenow={percent}
        style.width="{percent}%"
      ></span>
    }
    <Icon name={icons.gift}/><b>"{keepsake.price}"</b>
  </li>
}

// Where a chamber's tag hangs, measured from the chamber's middle, and what percentage of its width
// is to the left of there. Tags stop shrinking before she does, so a small diver's head is crowded.
table tag_anchor(chamber: Chamber, is_tall: Bool, is_small: Bool) -> (Vector, Int) {
  :chest   | false | _     => (at(-30.0, 110.0), 50)
  :legs    | false | _     => (at(0.0, 78.0), 50)
  :fingers | false | _     => (at(0.0, 68.0), 50)
  :eyes    | false | false => (at(30.0, -66.0), 50)
  :eyes    | false | true  => (at(30.0, -66.0), 0)
  :ears    | false | false => (at(16.0, -50.0), 50)
  :ears    | false | true  => (at(-33.0, -29.0), 100)
  :memory  | false | _     => (at(0.0, -66.0), 50)
  :chest   | true  | _     => (at(88.0, -24.0), 0)
  :legs    | true  | _     => (at(58.0, -12.0), 0)
  :fingers | true  | _     => (at(-46.0, 0.0), 100)
  :eyes    | true  | _     => (at(44.0, 18.0), 0)
  :ears    | true  | _     => (at(33.0, -8.0), 0)
  :memory  | true  | _     => (at(20.0, -62.0), 50)
}

// Each chamber's name, and how many birds are working there.
pub view Tags() {
  <ul class="tags" aria-label="Where the birds are">
    for chamber in Chamber.all {
      middle = viewport.layout.swimming_pose().to_stage(hollow_of(chamber).middle())
      (offset, percent) = tag_anchor(chamber, viewport.layout.is_tall, viewport.layout.scale < 0.66)
      spot = (middle + offset) * viewport.layout.scale
      count = present.now.game.birds_in(chamber)
      <li
        class="in-{chamber.name}"
        class.done={count > 0}
        class.wanted={count == 0 and present.now.game.dive.is_needed(chamber)}
        style.--x="{spot.x}px"
        style.--shift="{-percent}%"
        style.top="{spot.y}px"
      >
        {chamber.label}
        if count > 0 { <b>" {count}"</b> }
      </li>
    }
  </ul>
}

// How many birds a cupped hand holds.
pub view HandCount() {
  live game = present.now.game
  live spot = viewport.layout.swimming_pose().to_stage(@game.hand.position) * viewport.layout.scale

  <p class="hand-count" style.--x="{@spot.x}px" style.--y="{@spot.y}px">"{@game.flock.held()}"</p>
}

pub view Captions() {
  live caption = caption_for(present.now)

  <div class="caption slip" class.recalling={@caption.is_memory} role="status">
    <p class="line">{@caption.line}</p>
    if not @caption.advice.is_empty() { <p class="advice">{@caption.advice}</p> }
  </div>
}
