// The game that's being played on this page, and the rival who answers your turns.
import ./days { deal }
import ./game { Turn }
import ./history { History }
import ./rivals { Rival }

// The pause lets your own move finish sliding before the rival's begins.
const rival_pause = 1s

pub var day = 1
pub var rival = Rival.jumpy
pub var history = History(deal(1))

pub live game = @history.now.game
pub live is_your_turn = @game.mover is :you and not @game.is_over()
pub live is_rivals_turn = @game.mover is :rival and not @game.is_over()
pub live can_undo = @history.your_last_step() is not none

pub fn play(turn: Turn) {
  if @is_your_turn { _ = @history.play(turn) }
}

pub fn undo() { @history.undo() }

pub fn start(new_day: Int, new_rival: Rival) {
  @day = new_day
  @rival = new_rival
  @history = History(deal(new_day))
}

task answer {
  run while @is_rivals_turn

  await sleep(rival_pause)
  turn = @rival.choose(@history.now, @history.last_turn())
  if not @history.play(turn) { panic("the rival chose a turn that isn't allowed") }
}
