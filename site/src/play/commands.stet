// What the keys do.
import widgets/shortcuts { Command }
import ../rules/grid { Direction }

// What the player asks for by pressing a key.
pub type Request = move(Direction) | undo | redo | restart | hint

const move_keys: List<Command<Request>> = [
  Command { id: :move(:up), label: "Move up", keys: "up" },
  Command { id: :move(:down), label: "Move down", keys: "down" },
  Command { id: :move(:left), label: "Move left", keys: "left" },
  Command { id: :move(:right), label: "Move right", keys: "right" },
  Command { id: :move(:up), label: "Move up", keys: "w" },
  Command { id: :move(:down), label: "Move down", keys: "s" },
  Command { id: :move(:left), label: "Move left", keys: "a" },
  Command { id: :move(:right), label: "Move right", keys: "d" },
]

pub const tool_keys: List<Command<Request>> = [
  Command { id: :undo, label: "Undo", keys: "z" },
  Command { id: :redo, label: "Redo", keys: "y" },
  Command { id: :restart, label: "Restart", keys: "r" },
  Command { id: :hint, label: "Hint", keys: "h" },
]

// These are what people try out of habit.
const habitual_keys: List<Command<Request>> = [
  Command { id: :undo, label: "Undo", keys: "mod+z" },
  Command { id: :redo, label: "Redo", keys: "mod+shift+z" },
]

pub const all_keys: List<Command<Request>> = move_keys + tool_keys + habitual_keys

// The workshop has these too.
pub const history_keys: List<Command<Request>> =
  all_keys.filter(command => command.id is :undo | :redo)
