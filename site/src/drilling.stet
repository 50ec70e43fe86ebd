// Opens drills, judges your calls on them, and keeps their record in the browser.
import storage
import ./days { Day }
import ./drills { Drill, drill_of }
import ./game { Turn }
import ./history { History, Step }
import ./record { Record }
import ./session

// The turn that a drill is judged on stays out of the history, so that the board doesn't move.
type Stage = covered | judged(Step) | played_out

// A slot, and not `storage.records`, since a change to it starts from what any tab saved last.
live saved = storage.slot("drills", Record())

// The stage of the drill that was opened last, which only counts while that drill is open.
var last_stage = Stage.covered
live stage: Stage? = if @drill is none { none } else { @last_stage }

pub live drill: Drill? = if session.occasion is :drill(opened) { opened } else { none }
pub live is_covered = @stage is some(:covered)
pub live judged_step: Step? = if @stage is some(:judged(step)) { step } else { none }
pub live is_played_out = @stage is some(:played_out)
pub live record = @saved.value

// Returns false, and leaves the board as it is, if that day has no drill.
pub fn start(number: Day) -> Bool {
  chosen = drill_of(number) else {
    @saved.change(it => it.note_no_drill(number))
    return false
  }

  @last_stage = :covered
  session.open(:drill(chosen), History(chosen.position.game))
  true
}

// Opens the lowest drill above this number that you haven't called. It's false if the days run out.
pub fn start_above(number: Int) -> Bool {
  var tried = number
  loop {
    next = @record.untried_above(tried) else return false
    if start(next) { return true }
    tried = next
  }
}

pub fn judge(turn: Turn) {
  opened = @drill else return
  var trial = copy session.history
  if not trial.play(turn) { return }
  (number, made, right) = (opened.day, opened.call_of(turn), opened.right_call())
  @saved.change(it => it.add(number, made, right))
  @last_stage = :judged(trial.steps[0])
}

pub fn play_out() {
  step = @judged_step else return
  @last_stage = :played_out
  if not session.add_turn(step.turn) { panic("a turn that was judged is allowed") }
}
