// The game that's being played on this page, and the rival who answers your turns.
import json { Json }
import storage
import ./days { Day, day_after, deal }
import ./game { Turn }
import ./history { History, replay }
import ./rivals { Rival }

// The pause lets your own move finish sliding before the rival's begins.
const rival_pause = 1s

// Only the turns are saved. Scores and marks are worked out afresh, so they can't be wrong.
data SavedDay { day: Day = 1, rival: Rival = :jumpy, turns: List<Turn> = [] }
SavedDay is Json

live saved = storage.slot("day", SavedDay {}, on.outside_change: resume())

pub var history = replay(deal(@saved.value.day), @saved.value.turns)

pub live day = @saved.value.day
pub live rival = @saved.value.rival
pub live game = @history.now.game
pub live is_your_turn = @game.mover is :you and not @game.is_over()
pub live is_rivals_turn = @game.mover is :rival and not @game.is_over()
pub live can_undo = @history.your_last_step() is not none

pub fn play(turn: Turn) {
  if @is_your_turn and @history.play(turn) { save() }
}

pub fn undo() {
  @history.undo()
  save()
}

pub fn rewind(at: Size) {
  @history.rewind(at)
  save()
}

pub fn go_on() { start_day(day_after(@day), @rival) }

pub fn start_day(new_day: Day, new_rival: Rival) {
  @saved.set(SavedDay { day: new_day, rival: new_rival })
  resume()
}

fn resume() { @history = replay(deal(@day), @saved.value.turns) }

fn save() {
  @saved.set(SavedDay { day: @day, rival: @rival, turns: @history.steps.map(step => step.turn) })
}

task answer {
  run while @is_rivals_turn

  await sleep(rival_pause)
  turn = @rival.choose(@history.now, @history.last_turn())
  if not @history.play(turn) { panic("the rival chose a turn that isn't allowed") }
  save()
}
