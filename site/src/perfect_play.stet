// What "exact" means on this page: plain minimax over every turn that the rules allow. Nothing here
// runs. The solvers are proved to agree with it.
import ./game { Game, Turn }
import ./line { Line, Move, move_count, move_numbered }
import ./side { Side }

// How far ahead the mover finishes if both sides play perfectly.
pub spec fn best_lead(lines: [Line], mover: Side, other_waited: Bool) -> Int {
  decreases (moves_left(lines), if other_waited { 1 } else { 2 }, 0)

  waiting = if other_waited {
    lead_at_closing(lines, mover)
  } else {
    -best_lead(lines, mover.other(), true)
  }

  best_of_moves(lines, mover, waiting, lines.size * move_count)
}

// The best of waiting and the first `count` moves, which are counted line by line.
spec fn best_of_moves(lines: [Line], mover: Side, waiting: Int, count: Int) -> Int {
  require 0 <= count <= lines.size * move_count
  decreases (moves_left(lines), 0, count)

  if count == 0 { return waiting }
  earlier = best_of_moves(lines, mover, waiting, count - 1)
  at = (count - 1) / move_count
  next = lines[at].after(mover, move_numbered((count - 1) % move_count)) else return earlier
  max(earlier, -best_lead(lines.with_item_at(at, next), mover.other(), false))
}

pub spec fn best_lead_in(game: Game) -> Int { best_lead(game.lines, game.mover, game.other_waited) }

// Whether a turn ends worse for the mover than a best one does, or isn't allowed at all.
pub spec fn falls_short(game: Game, turn: Turn) -> Bool {
  if game.after(turn) is some(next) { -best_lead_in(next) < best_lead_in(game) } else { true }
}

// The best lead for a side that moves first, when nobody has just waited.
pub spec fn first_lead(lines: [Line], side: Side) -> Int { best_lead(lines, side, false) }

pub spec fn lead_at_closing(lines: [Line], side: Side) -> Int { lines.sum(line => line.lead(side)) }

pub spec fn moves_left(lines: [Line]) -> Int {
  claim result >= 0

  lines.sum(line => line.moves_left())
}

// How far ahead the mover finishes after a move that turns the line at `at` into `next`.
pub spec fn lead_after_move(lines: [Line], mover: Side, at: Int, next: Line) -> Int {
  require 0 <= at < lines.size

  -best_lead(lines.with_item_at(at, next), mover.other(), false)
}

pub spec fn lead_after_wait(lines: [Line], mover: Side, other_waited: Bool) -> Int {
  if other_waited { lead_at_closing(lines, mover) } else { -best_lead(lines, mover.other(), true) }
}

// Whether some move lets the mover finish at least `target` ahead.
pub spec fn move_reaches(lines: [Line], mover: Side, target: Int) -> Bool {
  any at in 0..lines.size {
    any move: Move {
      lines[at].after(mover, move) is some(next)
        and lead_after_move(lines, mover, at, next) >= target
    }
  }
}

// The best lead is the greatest that waiting or some move can reach.
pub proof fn is_best_turn(lines: [Line], mover: Side, other_waited: Bool, target: Int) {
  claim (best_lead(lines, mover, other_waited) >= target)
    == (lead_after_wait(lines, mover, other_waited) >= target or move_reaches(lines, mover, target))

  waiting = lead_after_wait(lines, mover, other_waited)
  count = lines.size * move_count
  is_some_move(lines, mover, waiting, count, target)
  prove every at in 0..lines.size {
    every move: Move {
      if lines[at].after(mover, move) is some(next) {
        best_of_moves(lines, mover, waiting, count) >= lead_after_move(lines, mover, at, next)
      }
    }
  } by {
    misses_no_move(lines, mover, waiting, count, at, move)
  }
}

proof fn is_some_move(lines: [Line], mover: Side, waiting: Int, count: Int, target: Int) {
  require 0 <= count <= lines.size * move_count
  decreases count

  spec best = best_of_moves(lines, mover, waiting, count)
  claim best >= waiting
  claim if waiting < target <= best { move_reaches(lines, mover, target) }

  if count > 0 { is_some_move(lines, mover, waiting, count - 1, target) }
}

proof fn misses_no_move(lines: [Line], mover: Side, waiting: Int, count: Int, at: Int, move: Move) {
  require 0 <= at and at * move_count + move.number() < count <= lines.size * move_count
  decreases count
  claim if lines[at].after(mover, move) is some(next) {
    best_of_moves(lines, mover, waiting, count) >= lead_after_move(lines, mover, at, next)
  }

  if at * move_count + move.number() < count - 1 {
    misses_no_move(lines, mover, waiting, count - 1, at, move)
  }
}

proof fn leads_are_opposite(lines: [Line], side: Side) {
  claim lead_at_closing(lines, side.other()) == -lead_at_closing(lines, side)
}

// A side may always wait, so moving first is never worse than moving second.
pub proof fn moving_never_hurts(lines: [Line], side: Side) {
  claim first_lead(lines, side) >= -first_lead(lines, side.other())
  claim best_lead(lines, side, true) == max(first_lead(lines, side), lead_at_closing(lines, side))

  is_best_turn(lines, side, true, best_lead(lines, side, true))
  is_best_turn(lines, side, false, first_lead(lines, side))
  is_best_turn(lines, side, true, lead_at_closing(lines, side))
  is_best_turn(lines, side.other(), true, lead_at_closing(lines, side.other()))
  is_best_turn(lines, side, false, lead_after_wait(lines, side, false))
  is_best_turn(lines, side.other(), false, lead_after_wait(lines, side.other(), false))
}

// The definition above is about the very game that the page plays. At the end the best lead is the
// difference in the scores, which says who has won, and before that it's the most that any legal
// turn leads to.
pub proof fn matches_the_game(game: Game) {
  spec best = best_lead_in(game)
  claim if game.is_over() {
    best == game.score(game.mover) - game.score(game.mover.other())
      and game.your_lead() == if game.mover is :you { best } else { -best }
  }

  claim every turn: Turn {
    if game.after(turn) is some(next) { -best_lead_in(next) <= best }
  }

  claim game.is_over() or any turn: Turn {
    game.after(turn) is some(next) and -best_lead_in(next) == best
  }

  if game.is_over() {
    ends_as_it_stands(game.lines, game.mover, game.other_waited)
    return
  }

  prove every turn: Turn {
    if game.after(turn) is some(next) { -best_lead_in(next) <= best }
  } by {
    turn_is_counted(game, turn)
  }

  is_best_turn(game.lines, game.mover, game.other_waited, best)
  turn_is_counted(game, :wait)
  prove every at in 0..game.lines.size {
    every move: Move {
      if game.lines[at].after(game.mover, move) is some(line) {
        game.after(:act(at, move)) is some(next)
          and -best_lead_in(next) == lead_after_move(game.lines, game.mover, at, line)
      }
    }
  }
}

pub proof fn turn_is_counted(game: Game, turn: Turn) {
  claim if game.after(turn) is some(next) {
    -best_lead_in(next) <= best_lead_in(game)
      and if turn is :wait {
        -best_lead_in(next) == lead_after_wait(game.lines, game.mover, game.other_waited)
      }
  }

  next = game.after(turn) else return
  is_best_turn(game.lines, game.mover, game.other_waited, -best_lead_in(next))
  if turn is :wait and game.other_waited {
    ends_as_it_stands(next.lines, next.mover, true)
    leads_are_opposite(next.lines, game.mover)
  }
}

proof fn ends_as_it_stands(lines: [Line], side: Side, other_waited: Bool) {
  require every line in lines { line.is_closed() }
  decreases if other_waited { 0 } else { 1 }
  claim best_lead(lines, side, other_waited) == lead_at_closing(lines, side)

  if not other_waited { ends_as_it_stands(lines, side.other(), true) }
  is_best_turn(lines, side, other_waited, lead_at_closing(lines, side))
  is_best_turn(lines, side, other_waited, lead_at_closing(lines, side) + 1)
}
