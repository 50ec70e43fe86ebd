// Milnor's inequalities, which say what the lines' own results imply about the combined game. The
// idea is that a side can always answer in the part where the other has just moved. The search
// relies on them to leave out settled lines, and to stop early.
import ./line { Line, Move }
import ./perfect_play {
  first_lead, is_best_turn, lead_after_move, move_reaches, moves_left, moving_never_hurts,
}
import ./side { Side }

// Moving first is worth no more than moving first in every line.
pub proof fn at_most_first_everywhere(lines: [Line], side: Side) {
  decreases lines.size
  claim first_lead(lines, side) <= lines.sum(line => first_lead([line], side))

  if not lines.is_empty() {
    at_most_first_in_both(lines, lines.size - 1, side)
    at_most_first_everywhere(lines.without(lines.size - 1), side)
  }
}

// Here and below, the two parts are the line at `at` and all the rest.
pub proof fn at_most_first_in_both(lines: [Line], at: Int, side: Side) {
  require 0 <= at < lines.size
  decreases (moves_left(lines), 1)

  spec in_line = first_lead([lines[at]], side)
  spec in_rest = first_lead(lines.without(at), side)
  claim first_lead(lines, side) <= in_line + in_rest

  // No move does better, since the other side can answer it.
  prove every moved in 0..lines.size {
    every move: Move {
      if lines[moved].after(side, move) is some(next) {
        lead_after_move(lines, side, moved, next) <= in_line + in_rest
      }
    }
  } by {
    move_is_answered(lines, at, side, moved, move)
  }

  // Nor does waiting, since the other side either has a good move in one part or is glad to close.
  other = side.other()
  is_best_turn([lines[at]], side, false, in_line + 1)
  is_best_turn(lines.without(at), side, false, in_rest + 1)
  is_best_turn([lines[at]], other, true, -in_line)
  is_best_turn(lines.without(at), other, true, -in_rest)
  line_move_carries(lines, at, other, -in_line)
  rest_move_carries(lines, at, other, -in_rest)
  is_best_turn(lines, other, true, -in_line - in_rest)
  is_best_turn(lines, side, false, in_line + in_rest + 1)
}

// A side can start in either part, and answer in the other.
pub proof fn at_least_first_in_one(lines: [Line], at: Int, side: Side) {
  require 0 <= at < lines.size
  decreases (moves_left(lines), 2)

  spec line = [lines[at]]
  spec rest = lines.without(at)
  claim first_lead(lines, side) >= first_lead(line, side) - first_lead(rest, side.other())
  claim first_lead(lines, side) >= first_lead(rest, side) - first_lead(line, side.other())

  is_best_turn(line, side, false, first_lead(line, side))
  is_best_turn(rest, side, false, first_lead(rest, side))

  // If the best start in a part is a move, it's made in the whole game.
  line_move_carries(lines, at, side, first_lead(line, side))
  rest_move_carries(lines, at, side, first_lead(rest, side))

  // If it's to wait, then moving second in both parts is enough.
  moving_never_hurts(line, side.other())
  moving_never_hurts(rest, side.other())
  moving_never_hurts(lines, side)
  at_most_first_in_both(lines, at, side.other())
}

proof fn move_is_answered(lines: [Line], at: Int, side: Side, moved: Int, move: Move) {
  require 0 <= at < lines.size and 0 <= moved < lines.size
  decreases (moves_left(lines), 0)

  spec rest = lines.without(at)
  claim if lines[moved].after(side, move) is some(next) {
    lead_after_move(lines, side, moved, next)
      <= first_lead([lines[at]], side) + first_lead(rest, side)
  }

  next = lines[moved].after(side, move) else return
  changed = lines.with_item_at(moved, next)
  at_least_first_in_one(changed, at, side.other())
  if moved == at {
    is_best_turn([lines[at]], side, false, lead_after_move([lines[at]], side, 0, next))
  } else {
    within = if moved < at { moved } else { moved - 1 }
    is_best_turn(rest, side, false, lead_after_move(rest, side, within, next))
  }
}

proof fn line_move_carries(lines: [Line], at: Int, side: Side, target: Int) {
  require 0 <= at < lines.size
  decreases (moves_left(lines), 0)

  spec in_whole = target - first_lead(lines.without(at), side.other())
  claim if move_reaches([lines[at]], side, target) { move_reaches(lines, side, in_whole) }

  prove every move: Move {
    if lines[at].after(side, move) is some(next)
        and lead_after_move([lines[at]], side, 0, next) >= target {
      lead_after_move(lines, side, at, next) >= in_whole
    }
  } by {
    next = lines[at].after(side, move) else lines[at]
    at_most_first_in_both(lines.with_item_at(at, next), at, side.other())
  }
}

proof fn rest_move_carries(lines: [Line], at: Int, side: Side, target: Int) {
  require 0 <= at < lines.size
  decreases (moves_left(lines), 0)

  spec rest = lines.without(at)
  spec in_whole = target - first_lead([lines[at]], side.other())
  claim if move_reaches(rest, side, target) { move_reaches(lines, side, in_whole) }

  prove every within in 0..rest.size {
    every move: Move {
      if rest[within].after(side, move) is some(next)
          and lead_after_move(rest, side, within, next) >= target {
        move_reaches(lines, side, in_whole)
      }
    }
  } by {
    next = rest[within].after(side, move) else rest[within]
    moved = if within < at { within } else { within + 1 }
    prove lines[moved] == rest[within]
    at_most_first_in_both(lines.with_item_at(moved, next), at, side.other())
  }
}
