// The keyboard's shortcuts.
import widgets/shortcuts { Command, Keys }
import ./shape { Shape, Side }

pub type Action = bring_down(Side) | rotate(notches: Int) | undo | dip_again | hint | gallery | help

pub const common_commands: List<Command<Action>> = [
  Command { id: :rotate(-1), label: "Turn counterclockwise", keys: "left" },
  Command { id: :rotate(1), label: "Turn clockwise", keys: "right" },
  Command { id: :undo, label: "Undo", keys: "z" },
  Command { id: :dip_again, label: "Dip again", keys: "r" },
  Command { id: :hint, label: "Hint", keys: "h" },
  Command { id: :gallery, label: "Choose a film", keys: "g" },
  Command { id: :help, label: "How to play", keys: "?" },
]

pub fn commands_for(shape: Shape) -> List<Command<Action>> {
  common_commands + shape.sides().map(side => command_for(side))
}

fn command_for(side: Side) -> Command<Action> {
  Command { id: :bring_down(side), label: "Turn {side.letter} down", keys: side.name }
}
