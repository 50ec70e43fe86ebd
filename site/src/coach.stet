// The coach's advice about the combined game, and how far it can be trusted.
import ./game { Game, Turn }
import ./gauges { estimated_lead, ranked_turns, urgency_elsewhere }
import ./heat { ticks_per_coin }
import ./perfect_play { best_lead_in }
import ./position { Position }
import ./search { Solution }

// This is well under a second's work. A whole day usually takes less than a tenth of it.
const usual_max_steps = 1_000_000

pub type Advice = estimate(turn: Turn, your_lead: Int) | solved(Solution)

// What the gauges say the mover should do. It's the method that a player can learn.
pub fn estimate(position: Position) -> Advice {
  require not position.game.is_over()
  claim result.label() == "Estimate"

  :estimate(ranked_turns(position)[0], position.game.mover.sign() * estimated_lead(position))
}

// What the mover really should do, or else an estimate if the search takes too long. Among equally
// good turns, it prefers the one that the gauges do.
pub fn work_out(position: Position, max_steps: Size = usual_max_steps) -> Advice {
  require not position.game.is_over()
  claim result.label() == "Estimate" or is_exact(result, position.game)

  solution =
    search.solve(position, ranked_turns(position), max_steps) else return estimate(position)
  :solved(solution)
}

// The forecast is the result of perfect play, and the turn is a legal one that achieves it.
pub spec fn is_exact(advice: Advice, game: Game) -> Bool {
  advice.your_lead() == game.mover.sign() * best_lead_in(game) * ticks_per_coin
    and game.after(advice.turn()) is some(next)
    and best_lead_in(next) == -best_lead_in(game)
}

pub fn Advice.label(self) -> Str {
  if self is :solved(_) { "Solved" } else { "Estimate" }
}

pub fn Advice.turn(self) -> Turn {
  match self {
    :estimate(turn, _) => turn
    :solved(solution) => solution.turn
  }
}

// How far ahead you should finish, in ticks.
pub fn Advice.your_lead(self) -> Int {
  match self {
    :estimate(_, your_lead) => your_lead
    :solved(solution) => solution.game.mover.sign() * solution.lead * ticks_per_coin
  }
}

// Why a turn is advised. Each number is the index of a line.
pub type Reason =
  | most_urgent(at: Size)
  | answers_threat(at: Size)
  | ignores_threat(at: Size, threat: Size)
  | beats_gauges(at: Size)
  | collects(at: Size)
  | waits

// `last` is the other side's latest turn. It made a threat if it left a follow-up in its line.
pub fn threat_after(position: Position, last: Turn?) -> Size? {
  if last is some(:act(at, _)) and not position.parts[at].is_settled() { at } else { none }
}

pub fn reason_for(position: Position, turn: Turn, last: Turn?) -> Reason {
  :act(at, _) = turn else return :waits
  part = position.parts[at]
  if part.heat.urgency() < urgency_elsewhere(position, at) { return :beats_gauges(at) }
  if part.is_settled() { return :collects(at) }
  threat = threat_after(position, last) else return :most_urgent(at)
  if threat == at { :answers_threat(at) } else { :ignores_threat(at, threat) }
}
