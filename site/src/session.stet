// The game that's being played on this page, and the rival who answers your turns.
import json { Json }
import storage
import ./days { Day, deal }
import ./drills { Drill, drill_of, drill_rival }
import ./game { Turn }
import ./history { History, Step, replay }
import ./lessons { Lesson }
import ./news { latest_news }
import ./record { Record }
import ./rivals { Rival }

// The pause lets your own move finish sliding before the rival's begins.
const rival_pause = 1s

// Only the turns are saved. Scores and marks are worked out afresh, so they can't be wrong.
data SavedDay { day: Day = 1, rival: Rival = :jumpy, turns: List<Turn> = [] }
SavedDay is Json

data Progress { passed: List<Lesson> = [] }
Progress is Json

pub type Occasion = day | lesson(Lesson) | drill(Drill, Stage)

// The turn that a drill is judged on stays out of the history, so that the board doesn't move.
pub type Stage = covered | judged(Step) | played_out

live saved = storage.slot(
  "day",
  SavedDay {},
  on.outside_change: if @occasion is :day { @history = saved_game() },
)

live progress = storage.slot("lessons", Progress {})

// A slot, and not `storage.records`, since a change to it starts from what any tab saved last.
live calls = storage.slot("drills", Record())

// During a lesson or a drill, the day's game waits in `saved`.
pub var occasion = Occasion.day
pub var history = saved_game()

// This tells a game that has just been opened from one that has been played to the same position.
pub var games_opened = 0

pub live day = @saved.value.day
pub live has_begun_day = not @saved.value.turns.is_empty()
pub live days_rival = @saved.value.rival

pub live rival: Rival = match @occasion {
  :day => @days_rival
  :lesson(_) | :drill(_, :played_out) => :perfect
  :drill(_, _) => drill_rival
}

pub live drill: Drill? = if @occasion is :drill(opened, _) { opened } else { none }
pub live is_covered = @occasion is :drill(_, :covered)
pub live judged_step: Step? = if @occasion is :drill(_, :judged(step)) { step } else { none }
pub live passed = @progress.value.passed
pub live record = @calls.value
pub live game = @history.now.game
pub live is_your_turn = @game.mover is :you and not @game.is_over() and @judged_step is none
pub live is_rivals_turn = @game.mover is :rival and not @game.is_over()
pub live has_won = @game.is_over() and @game.your_lead() > 0
pub live can_undo = @history.your_last_step() is not none
pub live news = latest_news(@history, @rival, @drill)

pub fn play(turn: Turn) {
  if not @is_your_turn { return }
  if @is_covered { judge(turn) } else if @history.play(turn) { save() }
}

fn judge(turn: Turn) {
  opened = @drill else return
  var trial = copy @history
  if not trial.play(turn) { return }
  (number, made, right) = (opened.day, opened.call_of(turn), opened.right_call())
  @calls.change(it => it.add(number, made, right))
  @occasion = :drill(opened, :judged(trial.steps[0]))
}

pub fn play_out() {
  :drill(opened, :judged(step)) = @occasion else return
  @occasion = :drill(opened, :played_out)
  play(step.turn)
}

pub fn undo() {
  @history.undo()
  save()
}

pub fn rewind(at: Size) {
  @history.rewind(at)
  save()
}

pub fn start_day(new_day: Day, new_rival: Rival) {
  @saved.set(SavedDay { day: new_day, rival: new_rival })
  resume_day()
}

pub fn resume_day() { open(:day, saved_game()) }

pub fn start_lesson(chosen: Lesson) { open(:lesson(chosen), History(chosen.start())) }

// Returns false, and leaves the board as it is, if that day has no drill.
pub fn start_drill(number: Day) -> Bool {
  chosen = drill_of(number) else {
    @calls.change(it => it.note_no_drill(number))
    return false
  }

  open(:drill(chosen, :covered), History(chosen.position.game))
  true
}

// Opens the lowest drill above this number that you haven't called. It's false if the days run out.
pub fn start_drill_above(number: Int) -> Bool {
  var tried = number
  loop {
    next = @record.untried_above(tried) else return false
    if start_drill(next) { return true }
    tried = next
  }
}

fn open(take chosen: Occasion, take start: History) {
  @occasion = chosen
  @history = start
  @games_opened += 1
}

fn saved_game() -> History { replay(deal(@saved.value.day), @saved.value.turns) }

fn save() {
  match @occasion {
    :day => @saved.set(SavedDay { day: @day, rival: @rival, turns: @history.turns() })
    :lesson(lesson) => if @has_won {
      @progress.change(it => if not it.passed.has(lesson) { it.passed.push(lesson) })
    }
    :drill(_, _) => {}
  }
}

task answer {
  run while @is_rivals_turn

  await sleep(rival_pause)
  scripted = match @occasion {
    :lesson(lesson) if @history.steps.is_empty() => lesson.rivals_opening()
    else => none
  }

  turn = scripted else @rival.choose(@history.now, @history.last_turn())
  if not @history.play(turn) { panic("the rival chose a turn that isn't allowed") }
  save()
}
