// The combined game: the sides take turns, and each turn is spent in one line or on waiting.
import json { Json }
import ./line { Line, Move }
import ./side { Side }

pub type Turn = wait | act(at: Size, move: Move)
pub Turn is Json

pub fn Turn.is_in(self, line: Size) -> Bool { self is :act(at, _) and at == line }

pub type Game {
  pub readonly lines: List<Line>,
  pub readonly mover: Side,
  pub readonly other_waited: Bool = false,
}

pub fn Game.new(take lines: List<Line>, mover: Side) -> Game { Game { lines, mover } }

pub fn Game.is_over(self) -> Bool {
  claim result == every line in @lines { line.served == line.people.size }

  @lines.all(line => line.is_closed())
}

// The game after the mover's turn, or none if the turn isn't allowed. Two waits in a row bring
// closing time, when everyone is served where they stand.
pub fn Game.after(self, turn: Turn) -> Game? {
  // A move changes its own line as that line's rules say, and never changes another.
  claim if turn is :act(at, move) and result is some(next) {
    at < @lines.size
      and next.lines.size == @lines.size
      and @lines[at].after(@mover, move) == next.lines[at]
      and every other, line in @lines { other == at or next.lines[other] == line }
  }

  // No turn loses a client, adds one, or takes back a service.
  claim if result is some(next) {
    next.mover != @mover
      and next.lines.size == @lines.size
      and every at, line in @lines { next.lines[at].follows(line) }
  }

  // A wait moves nobody, even when it brings closing time.
  claim if turn is :wait and result is some(next) {
    (if @other_waited { next.is_over() } else { next.lines == @lines })
      and every at, line in @lines { next.lines[at].people == line.people }
  }

  // Every legal turn is accepted and brings the end nearer, so everyone does get served.
  claim if not @is_over() { (result is not none) == @is_legal(turn) }
  claim if result is some(next) { 0 <= next.turns_left() < @turns_left() }

  if @is_over() { return none }
  var lines = @lines
  match turn {
    :wait => if @other_waited { lines = @lines.map(line => line.closed()) }
    :act(at, move) => {
      line = try @lines.get(at)
      lines[at] = try line.after(@mover, move)
    }
  }

  Game { lines, mover: @mover.other(), other_waited: turn is :wait }
}

spec fn Game.is_legal(self, turn: Turn) -> Bool {
  :act(at, move) = turn else return true
  at < @lines.size and @lines[at].after(@mover, move) is not none
}

// At most, there's a wait before each move, and two more at the end.
spec fn Game.turns_left(self) -> Int {
  if @is_over() { return 0 }
  2 * @lines.sum(line => line.moves_left()) + if @other_waited { 1 } else { 2 }
}

pub fn Game.your_lead(self) -> Int { @score(:you) - @score(:rival) }

// How far ahead a side would finish if closing time came now.
pub fn Game.closing_lead(self, side: Side) -> Int { @lines.sum(line => line.lead(side)) }

// The tips that a side has been paid so far.
pub fn Game.score(self, side: Side) -> Int {
  claim result == @lines.sum(line => range_list(0, line.served).sum(at => line.tip_for(side, at)))

  @lines.sum(line => line.earned(side))
}
