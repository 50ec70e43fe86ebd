// A game from its start until now, which is what Undo, saving and the coach's marks work from.
import ./coach { work_out }
import ./game { Game, Turn }
import ./perfect_play { best_lead_in, matches_the_game }
import ./position { Position }
import ./side { Side }

// How a turn compares with a best one. Both leads are the mover's, with perfect play from then on.
pub data Mark { best_turn: Turn, best_lead: Int, lead: Int }

pub fn Mark.cost(self) -> Int { @best_lead - @lead }

spec fn Mark.has_the_best_of(self, game: Game) -> Bool {
  @best_lead == best_lead_in(game)
    and game.after(@best_turn) is some(next)
    and @best_lead == -best_lead_in(next)
}

// A turn that was taken. It only has a mark if the coach solved the game before and after it.
pub type Step { pub readonly before: Position, pub readonly turn: Turn, pub readonly mark: Mark? }
  claim if @mark is some(mark) {
    mark.has_the_best_of(@before.game)
      and mark.lead <= mark.best_lead
      and (if mark.cost() returns cost { cost == mark.best_lead - mark.lead })
      and @before.game.after(@turn) is some(next)
      and mark.lead == -best_lead_in(next)
  }

pub fn Step.side(self) -> Side { @before.game.mover }

pub type History { pub readonly steps: List<Step>, pub readonly now: Position }

pub fn History.new(take start: Game) -> History { History { steps: [], now: Position(start) } }

// Saved turns may have been tampered with, so this stops at the first that isn't allowed.
pub fn replay(take start: Game, turns: [Turn]) -> History {
  var history = History(start)
  for turn in turns {
    if not history.play(turn) { break }
  }

  history
}

// Returns false, and changes nothing, if the turn isn't allowed.
pub fn History.play(edit self, turn: Turn) -> Bool {
  claim if result { (old @now).game.after(turn) == @now.game } else { identical(self, old self) }
  claim result == ((old @now).game.after(turn) is not none)

  next = @now.after(turn) else return false
  proof matches_the_game(@now.game)
  mark = mark_for(@now, next)
  @steps.push(Step { before: replace(edit @now, next), turn, mark })
  true
}

fn mark_for(before: Position, after: Position) -> Mark? {
  claim if result is some(mark) {
    mark.has_the_best_of(before.game) and mark.lead == -best_lead_in(after.game)
  }

  :solved(best) = work_out(before) else return none
  Mark { best_turn: best.turn, best_lead: best.lead, lead: -(try solved_lead(after)) }
}

fn solved_lead(position: Position) -> Int? {
  claim if result is some(lead) { lead == best_lead_in(position.game) }

  game = position.game
  proof matches_the_game(game)
  if game.is_over() {
    return game.score(game.mover) - game.score(game.mover.other())
  }

  if work_out(position) is :solved(solution) { solution.lead } else { none }
}

pub fn History.last_turn(self) -> Turn? { @steps.last()?.turn }

pub fn History.your_last_step(self) -> read Step? { @steps.last_where(step => step.side() is :you) }

// Takes back your latest turn, and the rival's answer to it.
pub fn History.undo(edit self) {
  @rewind(@steps.find_last_where(step => step.side() is :you) else return)
}

// Goes back to just before the step at this index.
pub fn History.rewind(edit self, at: Size) {
  @now = @steps[at].before
  @steps.truncate(at)
}
