// The desk's commands, which feed its keys, its buttons, its palette and its help.
import widgets/shortcuts { Command, Keys }
import ../../share/gear { Condition }
import ../../share/moves { Move }

// The states that the grid can be narrowed to. A view's key is its place in this table.
pub table View | title: Str {
  everything   | "All"
  out          | "Out"
  dirty        | "Dirty"
  drying       | "Drying"
  warm         | "Warm"
  chilling     | "Chilling"
  ready        | "Ready"
  aside        | "Set aside"
}

pub fn View.includes(self, condition: Condition) -> Bool {
  self is :everything or @name == condition.name or (self is :out and condition is :overdue)
}

pub type Action =
  | move(Move)
  | hand_over
  | running_late
  | show(View)
  | search
  | attention
  | to_grid
  | palette
  | help

// These act on the rows that are chosen, and have a button each.
pub fn row_commands() -> List<Command<Action>> {
  Move.all.map(move => command(:move(move), move.label, move.key))
    + [command(:hand_over, "Hand over", "h"), command(:running_late, "Running late", "l")]
}

pub fn all_commands() -> List<Command<Action>> {
  row_commands()
    + View.all.map(view => command(:show(view), "Show {view.title.lower_ascii()}", "{Int(view)}"))
    + [
      command(:search, "Find a tag, an item or a pantry", "/"),
      command(:attention, "Go to what needs attention", "a"),
      command(:to_grid, "Go to the grid", "g"),
      command(:palette, "Find a command", "mod+k"),
      command(:help, "List the keys", "?"),
    ]
}

fn command(id: Action, label: Str, keys: Str) -> Command<Action> {
  Command { id, label, keys: Keys.of(Text(keys)) else panic("that isn't a shortcut") }
}
