// The buttons for your moves in one line. Each stands under the person or the shop that it acts on.
import icons { Icon }
import ../line { Line, Move }
import ../words { move_label }

// `on.point` sends the move that's under the pointer or has the focus, so that it can be previewed.
pub view Moves(
  line: Line,
  suggested: Move?,
  taken: Move?,
  is_enabled: Bool,
  on.play: Move,
  on.point: Move?,
) {
  <div class="moves">
    for column in 0..=line.people.size - line.served {
      <div>
        for move in moves_in_column(line, column) key move.number() {
          <MoveButton
            line={line}
            move={move}
            is_suggested={move == suggested}
            is_taken={move == taken}
            is_enabled={is_enabled}
            on.play={on.play(value)}
            on.point={on.point(value)}
          />
        }
      </div>
    }
  </div>
}

// The first column is the shop's, and the others are the places of those who are waiting.
fn moves_in_column(line: Line, column: Int) -> List<Move> {
  place = line.served + column - 1
  moves: List<Move> = if column == 0 { [:advance] } else { [:swap(place), :bag(place)] }
  moves.filter(move => line.after(:you, move) is not none)
}

view MoveButton(
  line: Line,
  move: Move,
  is_suggested: Bool,
  is_taken: Bool,
  is_enabled: Bool,
  on.play: Move,
  on.point: Move?,
) {
  // A disabled button would drop the keyboard's focus each time that the rival is thinking.
  <button
    type="button"
    class="plain move"
    class.suggested={is_suggested}
    class.taken={is_taken}
    aria-label={move_label(line, move)}
    aria-disabled={not is_enabled}
    data-tip={move_label(line, move)}
    on.click={on.play(move)}
    on.pointerenter={on.point(move)}
    on.pointerleave={on.point(none)}
    on.focus={on.point(move)}
    on.blur={on.point(none)}
  >
    match move {
      :advance => { <Icon name={icons.bell_ring}/> "Advance" }
      :swap(_) => <Icon name={icons.arrow_left_right}/>
      :bag(_) => <Icon name={icons.briefcase}/>
    }
  </button>
}
