// The keys of a dive: a digit for each chamber, Space, H, F, Escape and A.
import widgets/shortcuts { Command }
import ./game { Order }
import ./rules/chambers { Chamber }

pub type Key = give(Order) | follow_or_leave | take_back | dive_again

pub const commands: List<Command<Key>> = Chamber.all.map(reach_for) + [
  Command { id: Key.give(:cup_or_let_go), label: "Cup the hand, or let go", keys: "space" },
  Command { id: Key.give(:change_handful), label: "Change the size of a handful", keys: "h" },
  Command { id: Key.follow_or_leave, label: "Follow Nana, or leave it", keys: "f" },
  Command { id: Key.take_back, label: "Take back a gesture", keys: "escape" },
  Command { id: Key.dive_again, label: "Start this dive again", keys: "a" },
]

// The help shows a capital H, F and A, so those work too.
pub const accepted = commands + [
  Command { id: Key.give(:change_handful), label: "", keys: "shift+h" },
  Command { id: Key.follow_or_leave, label: "", keys: "shift+f" },
  Command { id: Key.dive_again, label: "", keys: "shift+a" },
]

// A report leaves the other keys to its dialog.
pub const in_report = accepted.filter(command => command.id == :dive_again)

fn reach_for(chamber: Chamber) -> Command<Key> {
  Command {
    id: Key.give(:reach_for(chamber)),
    label: "Move the hand to her {chamber.name}",
    keys: "{Int(chamber) + 1}",
  }
}
