// The keys that herd: a digit for each chamber, Space and Escape.
import widgets/shortcuts { Command }
import ./game { Order }
import ./rules/chambers { Chamber }

pub type Key = give(Order) | take_back

pub const commands: List<Command<Key>> = Chamber.all.map(reach_for) + [
  Command { id: Key.give(:cup_or_open), label: "Cup the hand, or let go", keys: "space" },
  Command { id: Key.take_back, label: "Take back a gesture", keys: "escape" },
]

fn reach_for(chamber: Chamber) -> Command<Key> {
  Command {
    id: Key.give(:reach_for(chamber)),
    label: "Move the hand to her {chamber.name}",
    keys: "{Int(chamber) + 1}",
  }
}
