// What's laid over the sea during a dive.
import icons { Icon }
import ../captions { caption_for }
import ../herding/body { hollow_of }
import ../present
import ../rules/chambers { Chamber }
import ../rules/wonders { wonders_of }
import ../session
import ../story
import ../vector { Vector, at }
import ./mark { Mark }

pub view Gauges() {
  live dive = present.now.game.dive
  live heart = present.now.game.heart

  <dl class="gauges slip">
    <div><dt>"Birds"</dt><dd>"{@dive.breath.birds}"</dd></div>
    <div class.alarming={@dive.spare_birds() < 10}>
      <dt>"Spare"</dt><dd>"{@dive.spare_birds()}"</dd>
    </div>
    <div><dt>"Depth"</dt><dd>"{@dive.depth() / 100} m"</dd></div>
    <div class.alarming={@heart.is_racing()}>
      <dt>"Heart"</dt><dd>"{@heart.beats_a_minute()}"</dd>
    </div>
  </dl>
}

pub view HandfulButton() {
  <button
    class="handful slip"
    title="Change the size of a handful (H)"
    on.click={session.change_handful()}
  >
    <small>"Handful "</small>
    <span><Icon name={icons.hand}/>"{present.now.game.handful.birds}"</span>
  </button>
}

// The way to the place, with what lies along it, so that the player can plan what to spend.
pub view Route() {
  live game = present.now.game
  live place = @game.dive.place
  live percent = @game.dive.swum * 100 / @place.swim_work()

  <div class="route slip">
    <p>"{story.title_of(@place)}, {@place.depth / 100} m"</p>
    <div class="way" role="progressbar" aria-label="The way there" aria-valuenow={@percent}>
      <span class="swum" style.width="{@percent}%"></span>
      for wonder in wonders_of(@place) {
        <span class="stop" style.left="{wonder.after * 100 / @place.swim}%">
          <Mark chamber={wonder.sense} is_done={@game.attention.noticed.has(wonder)}/>
        </span>
      }
      if @place.knots > 0 {
        <span class="stop" style.left="{@place.net_after * 100 / @place.swim}%">
          <Mark chamber={:fingers} is_done={@game.dive.loosened == @place.net_work()}/>
        </span>
      }
      <span class="stop" style.left="100%">
        <Mark chamber={:memory} is_done={@game.dive.memory() is not none}/>
      </span>
    </div>
  </div>
}

// Where a chamber's tag hangs, measured from the chamber's middle.
table tag_offset(chamber: Chamber, is_tall: Bool) -> Vector {
  :chest   | false => at(-30.0, 106.0)
  :legs    | false => at(0.0, 78.0)
  :fingers | false => at(0.0, 68.0)
  :eyes    | false => at(30.0, -66.0)
  :ears    | false => at(18.0, -58.0)
  :memory  | false => at(0.0, -66.0)
  :chest   | true  => at(165.0, -70.0)
  :legs    | true  => at(130.0, -20.0)
  :fingers | true  => at(-125.0, 0.0)
  :eyes    | true  => at(145.0, 30.0)
  :ears    | true  => at(104.0, 26.0)
  :memory  | true  => at(30.0, -68.0)
}

// Each chamber's name, and how many birds are working there.
pub view Tags() {
  <ul class="tags" aria-label="Where the birds are">
    for chamber in Chamber.all {
      middle = session.layout.swimming_pose().to_stage(hollow_of(chamber).middle())
      spot = (middle + tag_offset(chamber, session.layout.is_tall)) * session.layout.scale
      count = present.now.game.birds_in(chamber)
      <li
        class="in-{chamber.name}"
        class.done={count > 0}
        class.wanted={count == 0 and present.now.game.dive.needs() == chamber}
        style.--x="{spot.x}px"
        style.top="{spot.y}px"
      >
        {chamber.label}
        if count > 0 { <b>" {count}"</b> }
      </li>
    }
  </ul>
}

// How many birds a cupped hand holds.
pub view HandCount() {
  live game = present.now.game
  live spot = session.layout.swimming_pose().to_stage(@game.hand.position) * session.layout.scale

  <p class="hand-count" style.--x="{@spot.x}px" style.--y="{@spot.y}px">"{@game.flock.held()}"</p>
}

pub view Captions() {
  live caption = caption_for(present.now)

  <div class="caption slip" class.recalling={@caption.is_memory} role="status">
    <p class="line">{@caption.line}</p>
    if not @caption.advice.is_empty() { <p class="advice">{@caption.advice}</p> }
  </div>
}
