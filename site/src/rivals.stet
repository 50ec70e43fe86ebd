// The rivals that you can play against. Each of the first three has a habit that can be exploited.
import json { Json }
import ./advice
import ./estimates { ranked_choices, ranked_turns }
import ./game { Turn }
import ./position { Position }

pub table Rival | title: Str | habit: Str {
  greedy        | "Gus"      | "grabs the biggest tip"
  jumpy         | "Juno"     | "answers every threat"
  steady        | "Stella"   | "follows the gauges"
  perfect       | "Prudence" | "solves the game"
}

pub Rival is Json

// `last` is your latest turn.
pub fn Rival.choose(self, position: Position, last: Turn?) -> Turn {
  by_habit: Turn? = match self {
    :greedy => biggest_grab(position)
    :jumpy => answer_to_threat(position, last)
    :steady => none
    :perfect => advice.work_out(position).turn()
  }

  by_habit else advice.estimate(position).turn()
}

fn biggest_grab(position: Position) -> Turn? {
  grabs = ranked_turns(position).filter(turn => gain_at_once(position, turn) > 0)
  grabs.min_by(turn => -gain_at_once(position, turn))
}

fn gain_at_once(position: Position, turn: Turn) -> Int {
  :act(at, move) = turn else return 0
  (line, side) = (position.game.lines[at], position.game.mover)
  next = line.after(side, move) else panic("a ranked turn is legal")
  next.lead(side) - line.lead(side)
}

fn answer_to_threat(position: Position, last: Turn?) -> Turn? {
  at = try advice.threat_after(position, last)
  :act(at, ranked_choices(position, at)[0].move)
}
