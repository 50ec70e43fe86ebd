// Solves a line by itself, along with every position that it can turn into.
import ./heat { Heat }
import ./line { Line, Move, move_count, move_numbered }
import ./perfect_play { best_lead, first_lead, is_best_turn, lead_after_wait }
import ./side { BySide, Side }

pub data Choice { move: Move, next: Frozen<Solved> }

// `first` is how far ahead each side finishes if it moves first, with no other line in play.
pub type Solved {
  pub readonly id: Size,
  pub readonly line: Line,
  pub readonly first: BySide<Int>,
  pub readonly choices: BySide<List<Choice>>,
  pub readonly heat: Heat,
}
  claim @first.you == first_lead([@line], :you) and @first.rival == first_lead([@line], :rival)
  claim lists_the_moves(@choices.you, @line, :you, move_count)
  claim lists_the_moves(@choices.rival, @line, :rival, move_count)
  // The gauge reads 0 just when the line is settled.
  claim (@heat.urgency() == 0) == (@first.you == -@first.rival)

// The choices are legal moves, and include every legal move that's numbered below `count`.
pub spec fn lists_the_moves(choices: [Choice], line: Line, side: Side, count: Int) -> Bool {
  (every choice in choices { line.after(side, choice.move) == choice.next.line })
    and every move: Move {
      if move.number() < count and line.after(side, move) is not none {
        any choice in choices { choice.move == move }
      }
    }
}

pub fn Solved.moving_first(self, side: Side) -> Int {
  claim result == first_lead([@line], side)

  @first.of_side(side)
}

pub fn Solved.moving_second(self, side: Side) -> Int {
  claim result == -first_lead([@line], side.other())

  -@first.of_side(side.other())
}

// A settled line ends the same way whoever moves first, so nobody needs to hurry there.
pub fn Solved.is_settled(self) -> Bool { @moving_first(:you) == @moving_second(:you) }

pub fn solve(line: Line) -> Frozen<Solved> {
  claim result.line == line

  var known = Known {}
  known.solve(line)
}

// Many orders of moves lead to the same position, which is only solved once.
type Known { positions: Map<Line, Frozen<Solved>> = Map() }
  claim every line, solved in @positions { solved.line == line }

fn Known.solve(edit self, line: Line) -> Frozen<Solved> {
  claim result.line == line

  if @positions.get(line) is some(solved) { return solved }
  choices = BySide { you: @choices_for(line, :you), rival: @choices_for(line, :rival) }
  first = BySide { you: best_start(line, :you, choices), rival: best_start(line, :rival, choices) }
  heat = if first.you == -first.rival { Heat.settled(first.you) } else { heat_of(first, choices) }
  solved = Frozen.of(Solved { id: @positions.size, line, first, choices, heat })
  @positions[line] = solved
  solved
}

fn Known.choices_for(edit self, line: Line, side: Side) -> List<Choice> {
  claim lists_the_moves(result, line, side, move_count)

  var choices = List<Choice>()
  for number in 0..move_count {
    invariant lists_the_moves(choices, line, side, number)

    move = move_numbered(number)
    if line.after(side, move) is some(next) { choices.push(Choice { move, next: @solve(next) }) }
  }

  // A search of the combined game is much quicker if it tries the good moves first.
  choices.sorted_by(choice => -side.sign() * choice.next.heat.mean)
}

fn heat_of(first: BySide<Int>, choices: BySide<List<Choice>>) -> Heat {
  Heat.contested(first, (side, fee) => {
    leads = choices.of_side(side).map(choice => choice.next.heat.lead(side, side.other(), fee))
    leads.max() else panic("a line in which only one side can move is settled")
  })
}

// A side makes its best move, or waits and lets the other choose between moving and closing time.
fn best_start(line: Line, side: Side, choices: BySide<List<Choice>>) -> Int {
  proved require lists_the_moves(choices.you, line, :you, move_count)
  proved require lists_the_moves(choices.rival, line, :rival, move_count)
  claim result == first_lead([line], side)

  other = side.other()
  answer = best_of(choices.of_side(other), other, line.lead(other))
  proof is_best_lead(line, other, true, choices.of_side(other), answer)
  best = best_of(choices.of_side(side), side, -answer)
  proof is_best_lead(line, side, false, choices.of_side(side), best)
  best
}

fn best_of(choices: [Choice], side: Side, waiting: Int) -> Int {
  claim is_greatest(result, choices, side, waiting)

  var best = waiting
  for choice in choices { best = max(best, choice.next.moving_second(side)) }

  best
}

spec fn is_greatest(best: Int, choices: [Choice], side: Side, waiting: Int) -> Bool {
  best >= waiting
    and (every choice in choices { best >= -first_lead([choice.next.line], side.other()) })
    and (best == waiting
      or any choice in choices { best == -first_lead([choice.next.line], side.other()) })
}

proof fn is_best_lead(line: Line, side: Side, other_waited: Bool, choices: [Choice], best: Int) {
  require lists_the_moves(choices, line, side, move_count)
  require is_greatest(best, choices, side, lead_after_wait([line], side, other_waited))
  claim best == best_lead([line], side, other_waited)

  is_best_turn([line], side, other_waited, best)
  is_best_turn([line], side, other_waited, best + 1)
}
