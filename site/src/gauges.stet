// Judges the combined game by the lines' urgencies alone. That's quick, and usually right.
import ./game { Turn }
import ./heat { ticks_per_coin }
import ./position { Position, most_urgent_first }
import ./solved { Choice }

// The greatest urgency among all the lines but one, in ticks.
pub fn urgency_elsewhere(position: Position, skipped: Size) -> Size {
  var greatest: Size = 0
  for at, part in position.parts {
    if at != skipped { greatest = max(greatest, part.heat.urgency()) }
  }

  greatest
}

// Guesses how far ahead the mover will finish, in ticks. The most urgent line is played out against
// the second, and the others count at their fair values. Having the turn after that is worth about
// half of the third.
pub fn estimated_lead(position: Position) -> Int {
  side = position.game.mover
  urgencies = most_urgent_first(position.parts).map(at => position.parts[at].heat.urgency())
  (second, third) = (urgencies.get(1) else 0, urgencies.get(2) else 0)
  position.parts.sum(part => part.heat.lead(side, side, second)) + third / 2
}

// Every turn that the mover may take, with the most promising first.
pub fn ranked_turns(position: Position) -> List<Turn> {
  if position.game.is_over() { return [] }
  side = position.game.mover
  var useful = List<Turn>(), idle = List<Turn>()
  for at in most_urgent_first(position.parts) {
    part = position.parts[at]
    turns = ranked_choices(position, at).map(choice => Turn.act(at, choice.move))

    // A settled line may still need a move to bring in what it's worth.
    is_idle = part.is_settled() and part.line.lead(side) >= part.moving_first(side)
    if is_idle { idle.append(turns) } else { useful.append(turns) }
  }

  wait: List<Turn> = [:wait]
  if gains_by_closing(position) { wait + useful + idle } else { useful + wait + idle }
}

// The mover's moves in one line, best first, given how urgent the other lines are.
pub fn ranked_choices(position: Position, at: Size) -> List<Choice> {
  (part, side) = (position.parts[at], position.game.mover)
  fee = min(urgency_elsewhere(position, at), max(part.heat.urgency() - 1, 0))
  part.choices.of_side(side).sorted_by(choice => {
    next = choice.next
    (-next.heat.lead(side, side.other(), fee), -next.moving_second(side), -next.line.lead(side))
  })
}

fn gains_by_closing(position: Position) -> Bool {
  game = position.game
  closing_lead = game.lines.sum(line => line.lead(game.mover))
  game.other_waited and closing_lead * ticks_per_coin > estimated_lead(position)
}
