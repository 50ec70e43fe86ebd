// Solves the combined game, if that can be done in a given number of steps.
import ./game { Game, Turn }
import ./line { Line, Move }
import ./perfect_play {
  best_lead_in, falls_short, first_lead, is_best_turn, lead_after_move, lead_at_closing,
  matches_the_game, move_reaches, moving_never_hurts,
}
import ./position { Position, lines_of, urgency_order }
import ./side { Side }
import ./solved { Solved }
import ./splitting { at_least_first_in_one, at_most_first_everywhere, at_most_first_in_both }

// A best turn in a game, and the lead that it gives the mover. Only this file can make one, so
// whatever holds a Solution really has solved that game.
pub type Solution { pub readonly game: Game, pub readonly turn: Turn, pub readonly lead: Int }
  claim @lead == best_lead_in(@game)
  claim @game.after(@turn) is some(next) and best_lead_in(next) == -@lead

type OutOfSteps {}

// Finds the first of the candidates that's a best turn. It's none if the steps run out.
pub fn solve(position: Position, candidates: [Turn], max_steps: Size) -> Solution? {
  claim if result is some(solution) { solution.is_first_best(position.game, candidates) }

  var search = Search { steps_left: max_steps }
  search.solve(position, candidates) catch OutOfSteps(_) { none }
}

pub spec fn Solution.is_first_best(self, game: Game, candidates: [Turn]) -> Bool {
  @game == game and any found in 0..candidates.size {
    candidates[found] == @turn and every tried in candidates[..found] { falls_short(game, tried) }
  }
}

// The mover's final lead after the best of these turns, or none if none of them is allowed. This
// never gives up, however many steps it takes.
pub fn best_lead_among(position: Position, turns: [Turn]) -> Int? {
  claim is_best_among(result, position.game, turns)

  var search = Search { steps_left: Size.largest() }
  search.best_among(position, turns) catch OutOfSteps(_) { panic("no search is that long") }
}

spec fn is_best_among(best: Int?, game: Game, turns: [Turn]) -> Bool {
  (every turn in turns {
    if game.after(turn) is some(next) { best is some(lead) and -best_lead_in(next) <= lead }
  })
    and if best is some(lead) {
      any turn in turns {
        game.after(turn) is some(next) and -best_lead_in(next) == lead
      }
    }
}

type Search { steps_left: Size, learned: Map<(List<Size>, Side), Bounds> = Map() }

// What's known of the lead that `side` gets by moving first in some lines.
type Bounds { parts: List<Frozen<Solved>>, side: Side, low: Int, high: Int }
  claim @low <= first_lead(lines_of(@parts), @side) <= @high

fn Search.solve(edit self, position: Position, candidates: [Turn]) -> Solution? {
  claim if succeeds and result is some(solution) {
    solution.is_first_best(position.game, candidates)
  }

  lead = @best_lead(position)
  for done, turn in candidates {
    invariant every tried in candidates[..done] { falls_short(position.game, tried) }

    next = position.after(turn) else continue
    proof matches_the_game(position.game)
    if not @position_reaches(next, 1 - lead) { return Solution { game: position.game, turn, lead } }
  }

  none
}

fn Search.best_among(edit self, position: Position, turns: [Turn]) -> Int? {
  claim if succeeds { is_best_among(result, position.game, turns) }

  var best: Int? = none
  for turn in turns {
    next = position.after(turn) else continue
    if best is some(lead) and @position_reaches(next, -lead) { continue }
    best = -@best_lead(next)
  }

  best
}

// Asking whether a lead can be reached is far cheaper than asking for the best, so this bisects.
fn Search.best_lead(edit self, position: Position) -> Int {
  claim if succeeds { result == best_lead_in(position.game) }

  (parts, side) = (position.parts, position.game.mover)
  var low = lower_bound(parts, side), high = upper_bound(parts, side)
  while low < high {
    invariant low <= first_lead(lines_of(parts), side) <= high

    middle = high - (high - low) / 2
    if @reaches(parts, side, middle) { low = middle } else { high = middle - 1 }
  }

  proof moving_never_hurts(position.game.lines, side)
  if position.game.other_waited { max(low, closing_lead(parts, side)) } else { low }
}

fn Search.position_reaches(edit self, position: Position, target: Int) -> Bool {
  claim if succeeds { result == (best_lead_in(position.game) >= target) }

  game = position.game
  proof moving_never_hurts(game.lines, game.mover)
  if game.other_waited and closing_lead(position.parts, game.mover) >= target { return true }
  @reaches(position.parts, game.mover, target)
}

// Whether `side`, moving first, can finish at least `target` ahead.
fn Search.reaches(edit self, parts: [Frozen<Solved>], side: Side, target: Int) -> Bool
    fails OutOfSteps {
  spec lines = lines_of(parts)
  claim if succeeds { result == (first_lead(lines, side) >= target) }

  // A settled line only adds its result to the rest.
  if parts.find_where(part => part.is_settled()) is some(at) {
    proof at_most_first_in_both(lines, at, side)
    proof at_least_first_in_one(lines, at, side)
    rest = parts[..at] + parts[at + 1..]
    return @reaches(rest, side, target - parts[at].moving_first(side))
  }

  (low, high) = (lower_bound(parts, side), upper_bound(parts, side))
  if target <= low or target > high { return target <= low }

  // An id is only unique within its own line, so what's found under a key has to be checked.
  key = (parts.map(part => part.id), side)
  var bounds = Bounds { parts, side, low, high }
  if @learned.get(key) is some(known) and known.is_about(parts, side) { bounds = known }
  if target <= bounds.low or target > bounds.high { return target <= bounds.low }

  is_reached = @turn_reaches(parts, side, target)
  @learned[key] = if is_reached {
    Bounds { ..bounds, low: target }
  } else {
    Bounds { ..bounds, high: target - 1 }
  }

  is_reached
}

fn Bounds.is_about(self, parts: [Frozen<Solved>], side: Side) -> Bool {
  claim if result { @side == side and lines_of(@parts) == lines_of(parts) }

  if @side != side or @parts.size != parts.size { return false }
  for at, part in parts {
    if @parts[at].line != part.line { return false }
  }

  true
}

fn Search.turn_reaches(edit self, parts: [Frozen<Solved>], side: Side, target: Int) -> Bool
    fails OutOfSteps {
  spec lines = lines_of(parts)
  claim if succeeds { result == (first_lead(lines, side) >= target) }

  proof is_best_turn(lines, side, false, target)
  proof is_best_turn(lines, side.other(), true, 1 - target)
  if @some_move_reaches(parts, side, target) { return true }
  closing_lead(parts, side) >= target and not @some_move_reaches(parts, side.other(), 1 - target)
}

fn Search.some_move_reaches(edit self, parts: [Frozen<Solved>], side: Side, target: Int) -> Bool
    fails OutOfSteps {
  spec lines = lines_of(parts)
  claim if succeeds { result == move_reaches(lines, side, target) }

  // The most urgent line usually has a good move, which ends the search early.
  order = urgency_order(parts)
  for done, at in order {
    invariant every earlier in order[..done] { not reaches_in_line(lines, side, earlier, target) }

    if @line_reaches(parts, side, at, target) { return true }
  }

  false
}

fn Search.line_reaches(
  edit self,
  parts: [Frozen<Solved>],
  side: Side,
  at: Size,
  target: Int,
) -> Bool fails OutOfSteps {
  require at < parts.size
  spec lines = lines_of(parts)
  claim if succeeds { result == reaches_in_line(lines, side, at, target) }

  choices = parts[at].choices.of_side(side)
  for done, choice in choices {
    invariant every earlier in choices[..done] {
      lead_after_move(lines, side, at, earlier.next.line) < target
    }

    if @steps_left == 0 { fail OutOfSteps {} }
    @steps_left -= 1
    var changed: List<Frozen<Solved>> = parts
    changed[at] = choice.next
    if not @reaches(changed, side.other(), 1 - target) { return true }
  }

  false
}

spec fn reaches_in_line(lines: [Line], side: Side, at: Int, target: Int) -> Bool {
  0 <= at < lines.size and any move: Move {
    lines[at].after(side, move) is some(next) and lead_after_move(lines, side, at, next) >= target
  }
}

fn upper_bound(parts: [Frozen<Solved>], side: Side) -> Int {
  claim first_lead(lines_of(parts), side) <= result
  claim result == lines_of(parts).sum(line => first_lead([line], side))

  proof at_most_first_everywhere(lines_of(parts), side)
  parts.sum(part => part.moving_first(side))
}

// A side can move first where that gains most, and second everywhere else.
fn lower_bound(parts: [Frozen<Solved>], side: Side) -> Int {
  spec lines = lines_of(parts)
  claim result <= first_lead(lines, side)

  second_everywhere = -upper_bound(parts, side.other())
  proof moving_never_hurts(lines, side)
  var best = second_everywhere
  for at, part in parts {
    invariant best <= first_lead(lines, side)

    proof at_least_first_in_one(lines, at, side)
    proof at_most_first_everywhere(lines.without(at), side.other())
    best = max(best, second_everywhere - part.moving_second(side) + part.moving_first(side))
  }

  best
}

fn closing_lead(parts: [Frozen<Solved>], side: Side) -> Int {
  claim result == lead_at_closing(lines_of(parts), side)

  parts.sum(part => part.line.lead(side))
}
