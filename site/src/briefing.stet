// All that the coach has to say about the game as it stands.
import ./advice { Advice, Reason, estimate, is_exact, reason_for, work_out }
import ./game { Game, Turn }
import ./heat { ticks_per_coin }
import ./history { History }
import ./perfect_play { first_lead }

// Only `brief` can make one, so a reason always goes with its own advice.
pub type Briefing { pub readonly advice: Advice, pub readonly reason: Reason }

// `asked_to_solve` is the game in which you last asked for a solution, which may be long gone.
// `lead_in` is the turn that came just before the history, if that begins partway through a day.
pub fn brief(history: History, asked_to_solve: Game?, lead_in: Turn? = none) -> Briefing {
  require not history.now.game.is_over()
  spec latest = if history.steps.is_empty() { lead_in } else { history.steps.last()?.turn }

  // Whichever game that was, solved advice and its reason are true of the one that's being played.
  claim if result.advice.label() != "Estimate" {
    asked_to_solve == history.now.game
      and is_exact(result.advice, history.now.game)
      and result.reason.is_true(history.now, result.advice.turn(), latest)
  }

  // An estimate is legal too, and the reason that it gives for a move is just as true.
  claim history.now.game.after(result.advice.turn()) is not none
  claim result.advice.turn() is :wait
    or result.reason.is_true(history.now, result.advice.turn(), latest)

  // An estimate never promises you more than going first in every line would give.
  claim if result.advice.label() == "Estimate" and history.now.game.mover is :you {
    result.advice.your_lead()
      <= history.now.game.lines.sum(line => first_lead([line], :you)) * ticks_per_coin
  }

  now = history.now
  advice = if asked_to_solve == now.game { work_out(now) } else { estimate(now) }
  last = if history.last_turn() is some(turn) { turn } else { lead_in }
  Briefing { reason: reason_for(now, advice.turn(), last), advice }
}
