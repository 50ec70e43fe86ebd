// The game's keys, and what each of them does.
import widgets/shortcuts { Command }
import ./focus_scrolling
import ./session
import ./shown_advice
import ./turns

pub type Action = wait | undo | show_move | solve

pub const all_commands: List<Command<Action>> = [
  Command { id: :wait, label: "Wait", keys: "w" },
  Command { id: :undo, label: "Undo", keys: "u" },
  Command { id: :show_move, label: "Show the move", keys: "m" },
  Command { id: :solve, label: "Solve it exactly", keys: "s" },
]

var listener = shortcuts.Listener()

pub fn press(event: KeyEvent) {
  // There's no redo, so a key that's held mustn't run through the whole game.
  if event.repeat { return }
  chosen = @listener.press(event, all_commands)

  // Other keys, such as those that scroll or zoom, aren't playing.
  if chosen is not none or event.key is "Tab" | "Enter" | " " { focus_scrolling.note_key() }
  run(chosen else return)
}

fn run(chosen: Action) {
  match chosen {
    :wait => turns.play(:wait)
    :undo => session.undo()
    :show_move => shown_advice.show_move()
    :solve => shown_advice.solve()
  }
}
