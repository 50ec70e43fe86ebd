// A game from its start until now, which is what Undo, saving and the coach's marks work from.
import ./advice { work_out }
import ./game { Game, Turn }
import ./perfect_play { best_lead_in, matches_the_game }
import ./position { Position }
import ./side { Side }

// How a turn compares with a best one. Both leads are the mover's, with perfect play from then on.
pub data Mark { best_turn: Turn, best_lead: Int, lead: Int }

pub fn Mark.cost(self) -> Int { @best_lead - @lead }

spec fn Mark.has_the_best_of(self, game: Game) -> Bool {
  @best_lead == best_lead_in(game)
    and game.after(@best_turn) is some(next)
    and @best_lead == -best_lead_in(next)
}

// A turn that was taken. It only has a mark if the coach solved the game before and after it.
pub type Step { pub readonly before: Position, pub readonly turn: Turn, pub readonly mark: Mark? }
  claim if @mark is some(mark) {
    mark.has_the_best_of(@before.game)
      and mark.lead <= mark.best_lead
      and (if mark.cost() returns cost { cost == mark.best_lead - mark.lead })
      and @before.game.after(@turn) is some(next)
      and mark.lead == -best_lead_in(next)
  }

pub fn Step.side(self) -> Side { @before.game.mover }

// Each step's turn led to the next step's game, and the last one's to the game as it is now.
pub type History { pub readonly steps: List<Step>, pub readonly now: Position }
  claim every at in 1..@steps.size { @steps[at - 1].led_to(@steps[at].before.game) }
  claim if @steps.last() is some(step) { step.led_to(@now.game) }

spec fn Step.led_to(self, game: Game) -> Bool { @before.game.after(@turn) == game }

pub fn History.new(take start: Game) -> History {
  claim result.steps.is_empty() and result.now.game == start

  History { steps: [], now: Position(start) }
}

// The game as it was after this many turns.
spec fn History.game_after(self, count: Int) -> Game {
  require count >= 0

  if count < @steps.size { @steps[count].before.game } else { @now.game }
}

pub fn History.turns(self) -> List<Turn> { @steps.map(step => step.turn) }

// Saved turns may have been tampered with, so this stops at the first that isn't allowed.
pub fn replay(take start: Game, turns: [Turn]) -> History {
  spec count = result.steps.size
  claim result.game_after(0) == start
  claim count <= turns.size and every at, step in result.steps { step.turn == turns[at] }
  claim if count < turns.size { result.now.game.after(turns[count]) is none }

  var history = History(start)
  for done, turn in turns {
    invariant history.game_after(0) == old start and history.steps.size == done

    if not history.play(turn) { break }
  }

  history
}

// A game's start and its turns are all that a save needs to bring it back.
pub proof fn replays_as_it_was(history: History) {
  claim if replay(history.game_after(0), history.turns()) returns again {
    again.steps.size == history.steps.size and again.now.game == history.now.game
  }

  if replay(history.game_after(0), history.turns()) returns again {
    same_turns_same_game(history, again, again.steps.size)
  }
}

proof fn same_turns_same_game(one: History, other: History, count: Int) {
  require 0 <= count <= min(one.steps.size, other.steps.size)
  require one.game_after(0) == other.game_after(0)
  require every at in 0..count { one.steps[at].turn == other.steps[at].turn }
  decreases count
  claim one.game_after(count) == other.game_after(count)

  if count > 0 { same_turns_same_game(one, other, count - 1) }
}

// Returns false, and changes nothing, if the turn isn't allowed.
pub fn History.play(edit self, turn: Turn) -> Bool {
  claim if result { (old @now).game.after(turn) == @now.game } else { identical(self, old self) }
  claim result == ((old @now).game.after(turn) is not none)
  claim if result {
    (old self).is_rewound_from(self, @steps.size - 1) and @steps.last()?.turn == turn
  }

  next = @now.after(turn) else return false
  proof matches_the_game(@now.game)
  mark = mark_for(@now, next)
  @steps.push(Step { before: replace(edit @now, next), turn, mark })
  true
}

fn mark_for(before: Position, after: Position) -> Mark? {
  claim if result is some(mark) {
    mark.has_the_best_of(before.game) and mark.lead == -best_lead_in(after.game)
  }

  :solved(best) = work_out(before) else return none
  Mark { best_turn: best.turn, best_lead: best.lead, lead: -(try solved_lead(after)) }
}

fn solved_lead(position: Position) -> Int? {
  claim if result is some(lead) { lead == best_lead_in(position.game) }

  game = position.game
  proof matches_the_game(game)
  if game.is_over() {
    return game.score(game.mover) - game.score(game.mover.other())
  }

  if work_out(position) is :solved(solution) { solution.lead } else { none }
}

pub fn History.last_turn(self) -> Turn? { @steps.last()?.turn }

pub fn History.your_last_step(self) -> read Step? { @steps.last_where(step => step.side() is :you) }

// Takes back your latest turn, and the rival's answer to it.
pub fn History.undo(edit self) {
  spec steps = old @steps
  claim if every step in steps { step.before.game.mover is :rival } {
    identical(self, old self)
  } else {
    @is_rewound_from(old self, @steps.size)
      and @now.game.mover is :you
      and every at in @steps.size + 1..steps.size { steps[at].before.game.mover is :rival }
  }

  @rewind(@steps.find_last_where(step => step.side() is :you) else return)
}

// Goes back to just before the step at this index.
pub fn History.rewind(edit self, at: Size) {
  require at < @steps.size
  claim @is_rewound_from(old self, at)

  @now = @steps[at].before
  @steps.truncate(at)
}

// Whether this is `later` as it was just before its step at this index.
spec fn History.is_rewound_from(self, later: History, at: Int) -> Bool {
  0 <= at < later.steps.size
    and identical(@now, later.steps[at].before)
    and identical(@steps, later.steps[..at])
}

// The two functions below are never called. Their claims are proved for every history and turn.

// Undo brings back all that there was before your turn, whether or not the rival has answered it.
pub fn undo_restores(earlier: History, yours: Turn, answer: Turn?) -> ProofOnly<Bool> {
  claim result

  var history = earlier
  if earlier.now.game.mover is :you and history.play(yours) {
    if answer is some(turn) { _ = history.play(turn) }
    history.undo()
  }

  proof_only(identical(history, earlier))
}

// A retry brings back all that there was before that turn, whatever has been played since.
pub fn retry_restores(earlier: History, turns: [Turn]) -> ProofOnly<Bool> {
  claim result

  var history = earlier
  for turn in turns {
    invariant identical(history, earlier) or earlier.is_rewound_from(history, earlier.steps.size)

    _ = history.play(turn)
  }

  if history.steps.size > earlier.steps.size { history.rewind(earlier.steps.size) }
  proof_only(identical(history, earlier))
}
