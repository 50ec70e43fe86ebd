// A game together with the solutions of its lines.
import ./game { Game, Turn }
import ./line { Line, Move }
import ./side { Side }
import ./solved { Solved, solve }

// The solutions are always those of the lines as they now stand, so no quoted result is stale.
pub type Position { pub readonly game: Game, pub readonly parts: List<Frozen<Solved>> }
  claim lines_of(@parts) == @game.lines

pub spec fn lines_of(parts: [Frozen<Solved>]) -> [Line] { parts.map(part => part.line) }

pub fn Position.new(take game: Game) -> Position {
  claim result.game == game

  Position { parts: game.lines.map(solve), game }
}

// The position after the mover's turn, or none if the turn isn't allowed.
pub fn Position.after(self, turn: Turn) -> Position? {
  claim result?.game == @game.after(turn)

  // A gauge is drawn from its line's solution, which only a move there or closing time changes.
  claim if result is some(next) and not (turn is :wait and @game.other_waited) {
    every at, part in @parts { turn.is_in(at) or identical(next.parts[at], part) }
  }

  game = try @game.after(turn)
  :act(at, move) = turn
    else return if game.is_over() { Position(game) } else { Position { game, parts: @parts } }
  var parts = @parts
  parts[at] = part_after(@parts[at], @game.mover, move)
  Position { game, parts }
}

fn part_after(part: Solved, side: Side, move: Move) -> Frozen<Solved> {
  claim part.line.after(side, move) == result.line

  found = part.choices.of_side(side).first_where(choice => choice.move == move)
  (found else panic("every legal move is listed")).next
}

// The indexes of the lines, from the most urgent down, which is how the coach goes through them.
// Settled lines all tie. The page's "Most urgent first" switch ranks those too, by `switch_order`.
pub fn urgency_order(parts: [Frozen<Solved>]) -> List<Size> {
  claim every at in result { at < parts.size }
  claim every at in 0..parts.size { result.has(at) }
  claim every later in 0..result.size {
    every earlier in 0..later {
      parts[result[earlier]].heat.urgency() >= parts[result[later]].heat.urgency()
    }
  }

  var order: List<Size> = List.filled_by(parts.size, at => at)
  order.sort_by(at => -parts[at].heat.urgency())
  order
}
