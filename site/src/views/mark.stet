// A small round badge for something that a chamber can do, which is filled in once it's done.
import icons { Icon }
import ../rules/byways { Keepsake }
import ../rules/chambers { Chamber }

pub view Mark(chamber: Chamber, is_done: Bool) {
  <span class="mark in-{chamber.name}" class.done={is_done}>
    match chamber {
      :eyes => <Icon name={icons.eye}/>
      :ears => <Icon name={icons.music}/>
      :fingers => <Icon name={icons.hash}/>
      else => <Icon name={icons.sparkle}/>
    }
  </span>
}

// A keepsake's badge is square, in the colour of the sense that it takes.
pub view KeepsakeMark(keepsake: Keepsake, is_done: Bool) {
  <span class="mark parcel in-{keepsake.sense.name}" class.done={is_done}>
    <Icon name={icons.gift}/>
  </span>
}
