// The buttons for your moves in one line. Each stands under the person or the shop that it acts on.
import browser
import icons { Icon }
import ../line { Line, Move }
import ../words { move_label }

// Each of these can be on one button at a time. A finger is only on one until it lifts.
pub type Pointer = mouse | finger | keyboard

// `on.point` says that a pointer has come to a move's button, and `on.leave` that it has left.
pub view Moves(
  line: Line,
  suggested: Move?,
  taken: Move?,
  is_enabled: Bool,
  on.play: Move,
  on.point: (Pointer, Move),
  on.leave: Pointer,
) {
  <div class="moves">
    for column in 0..=line.people.size - line.served {
      <div>
        for move in moves_in_column(line, column) key move.number() {
          <MoveButton
            line={line}
            move={move}
            is_suggested={move == suggested}
            is_taken={move == taken}
            is_enabled={is_enabled}
            on.play={on.play(value)}
            on.point={on.point((value, move))}
            on.leave={on.leave(value)}
          />
        }
      </div>
    }
  </div>
}

// The first column is the shop's, and the others are the places of those who are waiting.
fn moves_in_column(line: Line, column: Int) -> List<Move> {
  place = line.served + column - 1
  moves: List<Move> = if column == 0 { [:advance] } else { [:swap(place), :bag(place)] }
  moves.filter(move => line.after(:you, move) is not none)
}

// A button lasts for as long as its move is allowed and stays in the same column.
pub fn keeps_button(before: Line, now: Line, move: Move) -> Bool {
  now.after(:you, move) is not none and (move is :advance or now.served == before.served)
}

view MoveButton(
  line: Line,
  move: Move,
  is_suggested: Bool,
  is_taken: Bool,
  is_enabled: Bool,
  on.play: Move,
  on.point: Pointer,
  on.leave: Pointer,
) {
  // A tap or a click gives a button the focus too, but that doesn't put the keyboard on it.
  var has_focus_by_click = false

  // A disabled button would drop the keyboard's focus each time that the rival is thinking.
  <button
    type="button"
    class="plain move"
    class.suggested={is_suggested}
    class.taken={is_taken}
    aria-label={move_label(line, move)}
    aria-disabled={not is_enabled}
    data-tip={move_label(line, move)}
    on.click={
      is_by_key = event.click_count == 0
      if is_by_key {
        @has_focus_by_click = false
        on.point(:keyboard)
      }

      on.play(move)
    }
    on.pointerenter={on.point(if event.touch { :finger } else { :mouse })}
    on.pointerleave={on.leave(if event.touch { :finger } else { :mouse })}
    on.mousedown={
      @has_focus_by_click = true
      on.leave(:keyboard)
    }
    on.focus={if not @has_focus_by_click { on.point(:keyboard) }}
    on.blur={
      // If it's the window that has lost the focus, this button will get it back as it was.
      if document.has_focus() { @has_focus_by_click = false }
      on.leave(:keyboard)
    }
  >
    match move {
      :advance => { <Icon name={icons.bell_ring}/> "Advance" }
      :swap(_) => <Icon name={icons.arrow_left_right}/>
      :bag(_) => <Icon name={icons.briefcase}/>
    }
  </button>
}
