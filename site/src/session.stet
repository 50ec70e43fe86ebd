// The game that's open on this page, and the day's game, which the browser keeps.
import json { Json }
import storage
import ./days { Day, deal }
import ./drills { Drill }
import ./game { Turn }
import ./history { History, replay }
import ./lessons { Lesson }
import ./passed_lessons
import ./rivals { Rival }

// Only the turns are saved. Scores and marks are worked out afresh, so they can't be wrong.
data SavedDay { day: Day = 1, rival: Rival = :jumpy, turns: List<Turn> = [] }
SavedDay is Json

pub type Occasion = day | lesson(Lesson) | drill(Drill)

live saved = storage.slot(
  "day",
  SavedDay {},
  on.outside_change: if @occasion is :day { @history = saved_game() },
)

// During a lesson or a drill, the day's game waits in `saved`.
pub var occasion = Occasion.day
pub var history = saved_game()

// This tells a game that has just been opened from one that has been played to the same position.
pub var games_opened = 0

pub live day = @saved.value.day
pub live has_begun_day = not @saved.value.turns.is_empty()
pub live days_rival = @saved.value.rival
pub live game = @history.now.game
pub live has_won = @game.is_over() and @game.your_lead() > 0
pub live can_undo = @history.your_last_step() is not none

pub fn start_day(new_day: Day, new_rival: Rival) {
  @saved.set(SavedDay { day: new_day, rival: new_rival })
  resume_day()
}

pub fn resume_day() { open(:day, saved_game()) }

pub fn start_lesson(chosen: Lesson) { open(:lesson(chosen), History(chosen.start())) }

pub fn open(take chosen: Occasion, take start: History) {
  @occasion = chosen
  @history = start
  @games_opened += 1
}

// Takes a turn for whichever side is to move. Returns false if it isn't allowed.
pub fn add_turn(turn: Turn) -> Bool {
  if not @history.play(turn) { return false }
  save()
  true
}

pub fn undo() {
  @history.undo()
  save()
}

pub fn rewind(at: Size) {
  @history.rewind(at)
  save()
}

fn saved_game() -> History { replay(deal(@saved.value.day), @saved.value.turns) }

fn save() {
  match @occasion {
    :day => @saved.set(SavedDay { day: @day, rival: @days_rival, turns: @history.turns() })
    :lesson(lesson) => if @has_won { passed_lessons.add(lesson) }
    :drill(_) => {}
  }
}
