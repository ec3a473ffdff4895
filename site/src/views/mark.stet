// A small round badge for something that a chamber can do, which is filled in once it's done.
import icons { Icon }
import ../rules/chambers { Chamber }

pub view Mark(chamber: Chamber, is_done: Bool) {
  <span class="mark in-{chamber.name}" class.done={is_done}>
    match chamber {
      :eyes => <Icon name={icons.eye}/>
      :ears => <Icon name={icons.music}/>
      :fingers => <Icon name={icons.hash}/>
      else => <Icon name={icons.sparkle}/>
    }
  </span>
}
