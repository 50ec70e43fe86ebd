// What perfect play is once every line is settled, which is when the coach says to collect.
import ./game { Game }
import ./line { Line, Move }
import ./perfect_play {
  best_lead_in, falls_short, first_lead, is_best_turn, lead_after_move, lead_at_closing,
  moving_never_hurts, turn_is_counted,
}
import ./side { Side }
import ./splitting { at_most_first_everywhere, at_most_first_in_both }

// Each line ends the same way whoever moves first there.
pub spec fn are_settled(lines: [Line]) -> Bool {
  every line in lines { first_lead([line], :you) == -first_lead([line], :rival) }
}

// A side would get less than the line is worth to it, if the line closed as it stands.
pub spec fn owes(line: Line, side: Side) -> Bool { line.lead(side) < first_lead([line], side) }

// Where it matters who moves first, both sides have a move.
pub proof fn is_settled_or_has_a_move(line: Line, side: Side) {
  claim are_settled([line]) or any move: Move { line.after(side, move) is not none }

  moving_never_hurts([line], side.other())
  is_best_turn([line], side, false, first_lead([line], side))
}

// Either waiting is a best turn, or a move in a line that owes the mover something is.
pub proof fn waits_or_collects(game: Game) {
  require are_settled(game.lines)
  claim game.is_over() or not falls_short(game, :wait) or any at, line in game.lines {
    owes(line, game.mover) and any move: Move { not falls_short(game, :act(at, move)) }
  }

  if game.is_over() { return }
  (lines, side) = (game.lines, game.mover)
  results_add_up(lines, side)
  moving_never_hurts(lines, side)
  moving_never_hurts(lines, side.other())
  turn_is_counted(game, :wait)
  if lead_at_closing(lines, side) >= first_lead(lines, side) { return }
  if lines.find_where(line => owes(line, side)) is some(at) { collecting_is_best(game, at) }
}

proof fn collecting_is_best(game: Game, at: Size) {
  require are_settled(game.lines) and not game.is_over()
  require at < game.lines.size and owes(game.lines[at], game.mover)
  require best_lead_in(game) == first_lead(game.lines, game.mover)
  claim any move: Move { not falls_short(game, :act(at, move)) }

  (lines, side) = (game.lines, game.mover)
  worth = first_lead([lines[at]], side)
  moving_never_hurts([lines[at]], side.other())
  is_best_turn([lines[at]], side, false, worth)
  results_add_up(lines.without(at), side)

  // The line's own best move is a best one in the whole game.
  prove every move: Move {
    if lines[at].after(side, move) is some(next)
        and lead_after_move([lines[at]], side, 0, next) >= worth {
      not falls_short(game, :act(at, move))
    }
  } by {
    next = lines[at].after(side, move) else lines[at]
    at_most_first_in_both(lines.with_item_at(at, next), at, side.other())
  }
}

proof fn results_add_up(lines: [Line], side: Side) {
  require are_settled(lines)
  claim first_lead(lines, side) == lines.sum(line => first_lead([line], side))
  claim first_lead(lines, side.other()) == -first_lead(lines, side)

  at_most_first_everywhere(lines, side)
  at_most_first_everywhere(lines, side.other())
  moving_never_hurts(lines, side)
}
