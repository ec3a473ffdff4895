// The keys of a dive: a digit for each chamber, Space, H, F, Escape and A.
import widgets/shortcuts { Command }
import ../game { Order }
import ../present
import ../rules/chambers { Chamber }
import ../scene { Gesture }
import ../session
import ./pointer

pub type Key = give(Order) | follow_or_leave | take_back | dive_again

pub const commands: List<Command<Key>> = Chamber.all.map(reach_for) + [
  Command { id: Key.give(:cup_or_let_go), label: "Cup the hand, or let go", keys: "space" },
  Command { id: Key.give(:change_handful), label: "Change the size of a handful", keys: "h" },
  Command { id: Key.follow_or_leave, label: "Follow Nana, or leave it", keys: "f" },
  Command { id: Key.take_back, label: "Take back a gesture", keys: "escape" },
  Command { id: Key.dive_again, label: "Start this dive again", keys: "a" },
]

// The help shows a capital H, F and A, so those work too.
const accepted = commands + [
  Command { id: Key.give(:change_handful), label: "", keys: "shift+h" },
  Command { id: Key.follow_or_leave, label: "", keys: "shift+f" },
  Command { id: Key.dive_again, label: "", keys: "shift+a" },
]

// A report leaves the other keys to its dialog.
const in_report = accepted.filter(command => command.id == :dive_again)

fn reach_for(chamber: Chamber) -> Command<Key> {
  Command {
    id: Key.give(:reach_for(chamber)),
    label: "Move the hand to her {chamber.name}",
    keys: "{Int(chamber) + 1}",
  }
}

var listener = shortcuts.Listener()

pub fn press(event: KeyEvent) {
  is_reading = session.overlay == :help or session.overlay == :logbook
  if is_reading or event.repeat or is_for_a_button(event) { return }
  listened_for = if session.overlay == :report { in_report } else { accepted }
  key = @listener.press(event, listened_for) else return
  match key {
    :give(order) => give(order)
    :follow_or_leave => answer_key(:follow_or_leave)
    :take_back => pointer.take_back()
    :dive_again => session.dive_again()
  }
}

fn is_for_a_button(event: KeyEvent) -> Bool {
  event.key == " " and Window.find("button", "").any(((_, has_focus)) => has_focus)
}

fn give(order: Order) {
  // A pointer that's held keeps the hand to itself.
  if not pointer.is_held() or order == :change_handful { answer_key(:key(order)) }
}

fn answer_key(gesture: Gesture) {
  if not present.now.is_herding() { return }

  // Otherwise the next Space would press whichever button was used last.
  Window.focus("sea")
  present.answer(gesture)
}
