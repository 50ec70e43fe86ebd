// Works out the coach's advice about the combined game, its reason, and how far it can be trusted.
import ./estimates { estimated_lead, outranks, ranked_turns, urgency_at, urgency_elsewhere }
import ./game { Game, Turn }
import ./heat { ticks_per_coin }
import ./line { Move }
import ./perfect_play { best_lead_in, falls_short, first_lead, matches_the_game }
import ./position { Position }
import ./search { Solution }
import ./settled { are_settled, is_settled_or_has_a_move, owes, waits_or_collects }

// This is well under a second's work. A whole day usually takes less than a tenth of it.
const usual_max_steps = 1_000_000

pub type Advice = estimate(turn: Turn, your_lead: Int) | solved(Solution)

// Only `advise` makes one, so a reason always goes with its own advice.
pub type AdviceWithReason { pub readonly advice: Advice, pub readonly reason: Reason }

// All that the coach has to say about the game as it stands. `last` is the turn that led to it, and
// `asked_to_solve` is the game in which you last asked for a solution, which may be long gone.
pub fn advise(now: Position, last: Turn?, asked_to_solve: Game?) -> AdviceWithReason {
  require not now.game.is_over()

  // Whichever game that was, solved advice and its reason are true of the one that's being played.
  claim if result.advice.label() != "Estimate" {
    asked_to_solve == now.game
      and is_exact(result.advice, now.game)
      and result.reason.is_true(now, result.advice.turn(), last)
  }

  // An estimate is legal too, and the reason that it gives for a move is just as true.
  claim now.game.after(result.advice.turn()) is not none
  claim result.advice.turn() is :wait or result.reason.is_true(now, result.advice.turn(), last)

  // An estimate never promises you more than going first in every line would give.
  claim if result.advice.label() == "Estimate" and now.game.mover is :you {
    result.advice.your_lead()
      <= now.game.lines.sum(line => first_lead([line], :you)) * ticks_per_coin
  }

  advice = if asked_to_solve == now.game { work_out(now) } else { estimate(now) }
  AdviceWithReason { reason: reason_for(now, advice.turn(), last), advice }
}

// What the gauges say the mover should do. It's the method that a player can learn.
pub fn estimate(position: Position) -> Advice {
  require not position.game.is_over()
  claim result.label() == "Estimate" and follows_the_gauges(position, result.turn())

  :estimate(ranked_turns(position)[0], position.game.mover.sign() * estimated_lead(position))
}

// What the mover really should do, or else an estimate if the search takes too long. Among equally
// good turns, it prefers the one that the gauges do.
pub fn work_out(position: Position, max_steps: Size = usual_max_steps) -> Advice {
  require not position.game.is_over()
  claim result.label() == "Estimate" or is_exact(result, position.game)
  claim if result.label() == "Estimate" {
    follows_the_gauges(position, result.turn())
  } else {
    is_first_choice(position, result.turn())
  }

  solution =
    search.solve(position, ranked_turns(position), max_steps) else return estimate(position)
  :solved(solution)
}

// The forecast is the result of perfect play, and the turn is a legal one that achieves it.
pub spec fn is_exact(advice: Advice, game: Game) -> Bool {
  // This doesn't use `Side.sign`, since the code does, and a slip there would change both.
  yours = if game.mover is :you { best_lead_in(game) } else { -best_lead_in(game) }
  advice.your_lead() == yours * ticks_per_coin
    and game.after(advice.turn()) is some(next)
    and best_lead_in(next) == -best_lead_in(game)
}

// It's a legal turn, and the gauges rank no other above it.
spec fn follows_the_gauges(position: Position, turn: Turn) -> Bool {
  position.game.after(turn) is not none and every other: Turn {
    if outranks(position, other, turn) { position.game.after(other) is none }
  }
}

// It's a best turn, and none that the gauges rank above it is.
spec fn is_first_choice(position: Position, turn: Turn) -> Bool {
  not falls_short(position.game, turn) and every other: Turn {
    if outranks(position, other, turn) { falls_short(position.game, other) }
  }
}

pub table Certainty | label: Str {
  estimate          | "Estimate"
  solved            | "Solved"
}

pub fn Advice.certainty(self) -> Certainty {
  if self is :solved(_) { :solved } else { :estimate }
}

pub fn Advice.label(self) -> Str { @certainty().label }

pub fn Advice.turn(self) -> Turn {
  match self {
    :estimate(turn, _) => turn
    :solved(solution) => solution.turn
  }
}

// How far ahead you should finish, in ticks.
pub fn Advice.your_lead(self) -> Int {
  match self {
    :estimate(_, your_lead) => your_lead
    :solved(solution) => solution.game.mover.sign() * solution.lead * ticks_per_coin
  }
}

// Why a turn is advised. Each number is the index of a line.
pub type Reason =
  | most_urgent(at: Size)
  | answers_threat(at: Size)
  | ignores_threat(at: Size, threat: Size)
  | ties_with_threat(at: Size, threat: Size)
  | beats_gauges(at: Size)
  | collects(at: Size)
  | waits

// `last` is the other side's latest turn. It made a threat if it left a follow-up in its line.
pub fn threat_after(position: Position, last: Turn?) -> Size? {
  if last is some(:act(at, _)) and not position.parts[at].is_settled() { at } else { none }
}

pub fn reason_for(position: Position, turn: Turn, last: Turn?) -> Reason {
  claim if is_first_choice(position, turn) { result.is_true(position, turn, last) }
  claim if follows_the_gauges(position, turn) and turn is not :wait {
    result.is_true(position, turn, last)
  }

  proof matches_the_game(position.game)
  :act(at, _) = turn else return :waits
  part = position.parts[at]
  if part.heat.urgency() < urgency_elsewhere(position, at) {
    // The more urgent line has a move, so an estimate never gets here.
    prove every line in position.game.lines {
      are_settled([line]) or any move: Move { line.after(position.game.mover, move) is not none }
    } by {
      is_settled_or_has_a_move(line, position.game.mover)
    }

    return :beats_gauges(at)
  }

  if part.is_settled() {
    prove are_settled(position.game.lines)
    proof waits_or_collects(position.game)
    return :collects(at)
  }

  threat = threat_after(position, last) else return :most_urgent(at)
  if threat == at { return :answers_threat(at) }
  is_tied = position.parts[threat].heat.urgency() == part.heat.urgency()
  if is_tied { :ties_with_threat(at, threat) } else { :ignores_threat(at, threat) }
}

// What each reason states as a fact.
pub spec fn Reason.is_true(self, position: Position, turn: Turn, last: Turn?) -> Bool {
  game = position.game
  match self {
    // If there were a threat, one of the next three would have to speak of it.
    :most_urgent(at) => turn.is_in(at)
      and is_most_urgent(position, at)
      and every line in 0..game.lines.size { not is_threat(game, last, line) }
    :answers_threat(at) =>
      turn.is_in(at) and is_most_urgent(position, at) and is_threat(game, last, at)

    // The help and the lessons say to ignore a threat when another gauge is higher.
    :ignores_threat(at, threat) => turn.is_in(at)
      and is_most_urgent(position, at)
      and is_threat(game, last, threat)
      and urgency_at(position, threat) < urgency_at(position, at)

    // "The gauges can't choose between them."
    :ties_with_threat(at, threat) => turn.is_in(at)
      and is_most_urgent(position, at)
      and is_threat(game, last, threat)
      and is_most_urgent(position, threat)
      and threat != at

    // "Every move in a more urgent line ends worse", and there is such a line.
    :beats_gauges(at) => turn.is_in(at)
      and (any other in 0..game.lines.size {
        urgency_at(position, other) > urgency_at(position, at)
      })
      and every other in 0..game.lines.size {
        if urgency_at(position, other) > urgency_at(position, at) {
          every move: Move { ends_worse(game, :act(other, move), turn) }
        }
      }

    // "Every line is settled, but that one needs a move to bring in what it's worth."
    :collects(at) => turn.is_in(at)
      and are_settled(game.lines)
      and at < game.lines.size
      and owes(game.lines[at], game.mover)

    // "There's nothing to gain by moving."
    :waits => turn is :wait and every other: Turn { not ends_worse(game, :wait, other) }
  }
}

// Moving there first is worth something, "and no line is more urgent".
spec fn is_most_urgent(position: Position, at: Size) -> Bool {
  urgency_at(position, at) > 0
    and every part in position.parts { part.heat.urgency() <= urgency_at(position, at) }
}

// The other side has just moved in this line, and it matters who moves there next.
spec fn is_threat(game: Game, last: Turn?, at: Size) -> Bool {
  last is some(turn)
    and turn.is_in(at)
    and at < game.lines.size
    and not are_settled([game.lines[at]])
}

// With perfect play, `turn` gives the mover less than `better` does, or it isn't allowed at all.
spec fn ends_worse(game: Game, turn: Turn, better: Turn) -> Bool {
  game.after(better) is some(best)
    and if game.after(turn) is some(next) { -best_lead_in(next) < -best_lead_in(best) }
}
