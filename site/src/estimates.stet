// Judges the combined game by the lines' urgencies alone. That's quick, and usually right.
import ./game { Turn }
import ./heat { ticks_per_coin }
import ./line { Move, move_count }
import ./perfect_play { first_lead }
import ./position { Position, urgency_order }
import ./solved { Choice, lists_the_moves }

// The greatest urgency among all the lines but one, in ticks.
pub fn urgency_elsewhere(position: Position, skipped: Size) -> Size {
  claim every at, part in position.parts { at == skipped or part.heat.urgency() <= result }
  claim result == 0
    or any at, part in position.parts { at != skipped and part.heat.urgency() == result }

  var greatest: Size = 0
  for at, part in position.parts {
    if at != skipped { greatest = max(greatest, part.heat.urgency()) }
  }

  greatest
}

// Guesses how far ahead the mover will finish, in ticks. The most urgent line is played out against
// the second, and the others count at their fair values. Having the turn after that is worth about
// half of the third.
pub fn estimated_lead(position: Position) -> Int {
  // It's never more than the mover would get by going first in every line.
  claim result
    <= position.game.lines.sum(line => first_lead([line], position.game.mover)) * ticks_per_coin

  side = position.game.mover
  urgencies = urgency_order(position.parts).map(at => position.parts[at].heat.urgency())
  (second, third) = (urgencies.get(1) else 0, urgencies.get(2) else 0)
  guess = position.parts.sum(part => part.heat.lead(side, side, second)) + third / 2

  // A fair value already counts on any forcing move, so the bonus for the turn can overshoot.
  min(guess, position.parts.sum(part => part.moving_first(side)) * ticks_per_coin)
}

// Every turn that the mover may take, with the most promising first.
pub fn ranked_turns(position: Position) -> List<Turn> {
  claim every turn: Turn { result.has(turn) == (position.game.after(turn) is not none) }
  claim is_in_order(position, result)

  if position.game.is_over() { return [] }
  side = position.game.mover
  var useful = List<Turn>(), idle = List<Turn>()
  order = urgency_order(position.parts)
  for done, at in order {
    invariant every turn: Turn {
      (useful.has(turn) or idle.has(turn))
        == (turn is :act(line, _)
          and order[..done].has(line)
          and position.game.after(turn) is not none)
    }

    invariant every turn in useful { turn is :act(_, _) and not is_idle_move(position, turn) }
    invariant every turn in idle { is_idle_move(position, turn) }
    invariant is_in_order(position, useful)
    invariant every turn in useful {
      turn is :act(line, _) and every later in order[done..] {
        urgency_at(position, line) >= urgency_at(position, later)
      }
    }

    part = position.parts[at]
    turns = turns_in(position, at)

    // A settled line may still need a move to bring in what it's worth.
    is_idle = part.is_settled() and part.line.lead(side) >= part.moving_first(side)
    if is_idle { idle.append(turns) } else { useful.append(turns) }
  }

  wait: List<Turn> = [:wait]
  if gains_by_closing(position) { wait + useful + idle } else { useful + wait + idle }
}

spec fn is_in_order(position: Position, turns: [Turn]) -> Bool {
  every later in 0..turns.size {
    every earlier in 0..later { not outranks(position, turns[later], turns[earlier]) }
  }
}

// Moves in more urgent lines come first, and idle moves come last.
pub spec fn outranks(position: Position, one: Turn, other: Turn) -> Bool {
  (is_idle_move(position, other) and not is_idle_move(position, one))
    or (one is :act(first, _)
      and other is :act(second, _)
      and urgency_at(position, first) > urgency_at(position, second))
}

pub spec fn urgency_at(position: Position, at: Int) -> Int {
  if 0 <= at < position.parts.size { position.parts[at].heat.urgency() } else { 0 }
}

// A move in a settled line that already gives the mover all that it can.
pub spec fn is_idle_move(position: Position, turn: Turn) -> Bool {
  side = position.game.mover
  turn is :act(at, _)
    and position.parts.get(at) is some(part)
    and part.first.you == -part.first.rival
    and part.line.lead(side) >= part.first.of_side(side)
}

fn turns_in(position: Position, at: Size) -> List<Turn> {
  require at < position.parts.size
  claim every turn in result { turn.is_in(at) and position.game.after(turn) is not none }
  claim every move: Move {
    if position.game.after(:act(at, move)) is not none { result.has(:act(at, move)) }
  }

  ranked_choices(position, at).map(choice => Turn.act(at, choice.move))
}

// The mover's moves in one line, best first, given how urgent the other lines are.
pub fn ranked_choices(position: Position, at: Size) -> List<Choice> {
  require at < position.parts.size
  claim lists_the_moves(result, position.game.lines[at], position.game.mover, move_count)

  (part, side) = (position.parts[at], position.game.mover)
  fee = min(urgency_elsewhere(position, at), max(part.heat.urgency() - 1, 0))
  part.choices.of_side(side).sorted_by(choice => {
    next = choice.next
    (-next.heat.lead(side, side.other(), fee), -next.moving_second(side), -next.line.lead(side))
  })
}

fn gains_by_closing(position: Position) -> Bool {
  game = position.game
  game.other_waited and game.closing_lead(game.mover) * ticks_per_coin > estimated_lead(position)
}
