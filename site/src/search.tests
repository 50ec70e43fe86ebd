import ./counter { Counter }
import ./days { deal }
import ./estimates { ranked_turns }
import ./notation { line_of }
import ./rule_helpers { Spot, brute_force, line_from }

fn solution_of(game: Game, max_steps: Size = 10_000) -> Solution? {
  position = Position(game)
  solve(position, ranked_turns(position), max_steps)
}

test "with three simple fights, the sides take the largest that's left in turn" {
  lines = ["5R 3Y!", "9R 2Y!", "6R 2Y!"].map(text => line_of(:bakery, text))
  solution = solution_of(Game(lines, :you))
  expect solution?.lead == 7 - 4 + 2 and solution?.turn == :act(1, :swap(1))
}

test "after the other side has waited, a side that's ahead can close the counters" {
  lines = ["9Y 2R!", "6Y 2R!"].map(text => line_of(:bakery, text))
  solution = solution_of(Game(lines, :rival).after(:wait) else panic("waiting is allowed"))
  expect solution?.lead == 7 + 4 and solution?.turn == :wait
}

test "a search that runs out of steps gives no answer" {
  expect solution_of(deal(1), max_steps: 50) is none
}

test "a solution agrees with playing out every game" (
  counter: Counter,
  spots: List<Spot>,
  mover: Side,
) {
  game = Game([line_from(counter, spots, 2), line_of(:post_office, "9s 4s 2Y!")], mover)
  expect solution_of(game)?.lead == brute_force(game)
}
