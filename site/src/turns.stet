// Whose turn it is in the open game, and how you and your rival each take one.
import ./drilling
import ./drills { drill_rival }
import ./game { Turn }
import ./news { latest_news }
import ./rivals { Rival }
import ./session

// The pause lets your own move finish sliding before the rival's begins.
const rival_pause = 1s

pub live rival: Rival = match session.occasion {
  :day => session.days_rival
  :lesson(_) => :perfect
  :drill(_) => if drilling.is_played_out { :perfect } else { drill_rival }
}

pub live is_yours =
  session.game.mover is :you and not session.game.is_over() and drilling.judged_step is none

pub live is_rivals = session.game.mover is :rival and not session.game.is_over()
pub live news = latest_news(session.history, @rival, drilling.drill)

pub fn play(turn: Turn) {
  if not @is_yours { return }
  if drilling.is_covered { drilling.judge(turn) } else { _ = session.add_turn(turn) }
}

task reply {
  run while @is_rivals

  await sleep(rival_pause)
  history = session.history
  scripted = match session.occasion {
    :lesson(lesson) if history.steps.is_empty() => lesson.rivals_opening()
    else => none
  }

  turn = scripted else @rival.choose(history.now, history.last_turn())
  if not session.add_turn(turn) { panic("the rival chose a turn that isn't allowed") }
}
