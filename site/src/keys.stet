// The keys that herd: a digit for each chamber, and Space.
import widgets/shortcuts { Command }
import ./game { Order }
import ./rules/chambers { Chamber }

pub const commands: List<Command<Order>> = Chamber.all.map(reach_for) + [cup_or_open]

const cup_or_open = Command {
  id: Order.cup_or_open,
  label: "Cup the hand, or let go",
  keys: "space",
}

fn reach_for(chamber: Chamber) -> Command<Order> {
  Command {
    id: Order.reach_for(chamber),
    label: "Move the hand to her {chamber.name}",
    keys: "{Int(chamber) + 1}",
  }
}
