// The game that's being played on this page, and the rival who answers your turns.
import json { Json }
import storage
import ./days { Day, deal }
import ./game { Turn }
import ./history { History, replay }
import ./lessons { Lesson }
import ./rivals { Rival }

// The pause lets your own move finish sliding before the rival's begins.
const rival_pause = 1s

// Only the turns are saved. Scores and marks are worked out afresh, so they can't be wrong.
data SavedDay { day: Day = 1, rival: Rival = :jumpy, turns: List<Turn> = [] }
SavedDay is Json

data Progress { passed: List<Lesson> = [] }
Progress is Json

live saved = storage.slot(
  "day",
  SavedDay {},
  on.outside_change: if @lesson is none { @history = saved_game() },
)

live progress = storage.slot("lessons", Progress {})

// While a lesson is being played, the day's game waits in `saved`.
pub var lesson: Lesson? = none
pub var history = saved_game()

// The line that you last picked or pointed at, since this game was opened.
pub var inspected: Size? = none

pub live day = @saved.value.day
pub live has_begun_day = not @saved.value.turns.is_empty()
pub live days_rival = @saved.value.rival
pub live rival = if @lesson is none { @days_rival } else { Rival.perfect }
pub live passed = @progress.value.passed
pub live game = @history.now.game
pub live is_your_turn = @game.mover is :you and not @game.is_over()
pub live is_rivals_turn = @game.mover is :rival and not @game.is_over()
pub live has_won = @game.is_over() and @game.your_lead() > 0
pub live can_undo = @history.your_last_step() is not none

pub fn play(turn: Turn) {
  if @is_your_turn and @history.play(turn) { save() }
}

pub fn undo() {
  @history.undo()
  save()
}

pub fn rewind(at: Size) {
  @history.rewind(at)
  save()
}

pub fn start_day(new_day: Day, new_rival: Rival) {
  @saved.set(SavedDay { day: new_day, rival: new_rival })
  resume_day()
}

pub fn resume_day() { open(none, saved_game()) }

pub fn start_lesson(chosen: Lesson) { open(chosen, History(chosen.start())) }

pub fn inspect(at: Size) { @inspected = at }

fn open(chosen: Lesson?, take start: History) {
  @lesson = chosen
  @history = start
  @inspected = none
}

fn saved_game() -> History { replay(deal(@saved.value.day), @saved.value.turns) }

fn save() {
  if @lesson is some(lesson) {
    if @has_won {
      @progress.change(it => if not it.passed.has(lesson) { it.passed.push(lesson) })
    }

    return
  }

  @saved.set(SavedDay { day: @day, rival: @rival, turns: @history.turns() })
}

task answer {
  run while @is_rivals_turn

  await sleep(rival_pause)
  scripted = if @history.steps.is_empty() { @lesson?.rivals_opening() } else { none }
  turn = scripted else @rival.choose(@history.now, @history.last_turn())
  if not @history.play(turn) { panic("the rival chose a turn that isn't allowed") }
  save()
}
