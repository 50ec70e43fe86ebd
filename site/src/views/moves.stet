// The buttons for your moves in one line. Each stands under the person or the shop that it acts on.
import icons { Icon }
import ../line { Line, Move }
import ../previewing { PreviewButton, line_preview }
import ../words { move_label }

pub view Moves(
  line: Line,
  suggested: Move?,
  taken: Move?,
  is_enabled: Bool,
  preview: line_preview,
  on.play: Move,
) {
  <div class="moves">
    for column in 0..=line.people.size - line.served {
      <div>
        for move in moves_in_column(line, column) key move.number() {
          // A disabled button would drop the keyboard's focus each time that the rival is thinking.
          <PreviewButton
            preview={preview}
            move={move}
            type="button"
            class="plain move"
            class.suggested={move == suggested}
            class.taken={move == taken}
            aria-label={move_label(line, move)}
            aria-disabled={not is_enabled}
            data-tip={move_label(line, move)}
            on.click={on.play(move)}
          >
            match move {
              :advance => { <Icon name={icons.bell_ring}/> "Advance" }
              :swap(_) => <Icon name={icons.arrow_left_right}/>
              :bag(_) => <Icon name={icons.briefcase}/>
            }
          </PreviewButton>
        }
      </div>
    }
  </div>
}

// The first column is the shop's, and the others are the places of those who are waiting.
fn moves_in_column(line: Line, column: Int) -> List<Move> {
  place = line.served + column - 1
  moves: List<Move> = if column == 0 { [:advance] } else { [:swap(place), :bag(place)] }
  moves.filter(move => line.after(:you, move) is not none)
}
