// The buttons that lie over the sea in a dive. "Go up", Sound and Help are in app.stet.
import icons { Icon }
import ../present
import ../session
import ../session/viewport
import ../vector { at }

pub view HandfulButton() {
  <button
    class="handful slip"
    title="Change the size of a handful (H)"
    on.click={session.change_handful()}
  >
    <small>"Handful "</small>
    <span><Icon name={icons.hand}/>"{present.now.game.handful.birds}"</span>
  </button>
}

// It stays on the way up, and is greyed once it has been pressed.
pub view DiveAgainButton() {
  <button
    class="dive-again slip"
    title="Start this dive again (A)"
    disabled={not present.now.can_dive_again()}
    on.click={session.dive_again()}
  >
    <Icon name={icons.rotate_ccw}/><span>"Dive again"</span>
  </button>
}

// It offers the byway that Nana is beckoning to, and then lets her give it up.
pub view BywayButton() {
  live dive = present.now.game.dive
  live lacking = @dive.offer().map(keepsake => @dive.birds_lacking_for(keepsake)) else 0
  live spot = viewport.layout.spot(at(-170.0, 176.0), at(-280.0, 423.0)) * viewport.layout.scale

  <button
    class="byway-button"
    class.beckoning={@dive.offer() is not none}
    title="Follow Nana, or leave it (F)"
    disabled={@lacking > 0}
    style.--x="{@spot.x}px"
    style.top="{@spot.y}px"
    on.click={session.follow_or_leave()}
  >
    if @dive.offer() is some(keepsake) {
      <span>"Follow Nana "</span>
      <small>
        "{keepsake.price} birds"
        if @lacking > 0 { ", {@lacking} lacking" }
      </small>
    } else {
      <span>"Leave it"</span>
    }
  </button>
}
