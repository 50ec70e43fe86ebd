// What the keyboard can do.
import widgets/shortcuts { Command }
import ./hints
import ./session

pub type Action = wait | undo | show_move | solve

pub const all_commands: List<Command<Action>> = [
  Command { id: :wait, label: "Wait", keys: "w" },
  Command { id: :undo, label: "Undo", keys: "u" },
  Command { id: :show_move, label: "Show the move", keys: "m" },
  Command { id: :solve, label: "Solve it exactly", keys: "s" },
]

pub fn run(chosen: Action) {
  match chosen {
    :wait => session.play(:wait)
    :undo => session.undo()
    :show_move => hints.show_move()
    :solve => hints.solve()
  }
}
