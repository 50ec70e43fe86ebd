// The latest turn, which the scoreboard tells of, and in which the coach looks for a threat.
import ./drills { Drill, drill_rival }
import ./game { Game, Turn }
import ./history { History }
import ./rivals { Rival }

// A turn that was taken in the game `before`.
pub data News { who: Text, before: Game, turn: Turn }

// A drill's history begins after its threat, so that nothing can go back past it. Until that
// history has a turn, the threat is the news.
pub fn latest_news(history: History, rival: Rival, drill: Drill?) -> News? {
  claim result?.turn
    == if history.steps.is_empty() { drill?.last_turn } else { history.steps.last()?.turn }

  if history.steps.last() is some(step) {
    who = if step.side() is :you { "You" } else { rival.title }
    return News { who, before: step.before.game, turn: step.turn }
  }

  opened = try drill
  News { who: drill_rival.title, before: opened.before, turn: opened.last_turn }
}
