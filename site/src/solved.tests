import ./counter { Counter }
import ./game { Game }
import ./notation { line_of }
import ./rule_helpers { Spot, brute_force, line_from }

fn results(counter: Counter, text: Str) -> (Int, Int) {
  solved = solve(line_of(counter, text))
  (solved.moving_first(:you), solved.moving_second(:you))
}

// You swap and win 9 to 2, or the rival is served first and wins 9 to 2.
expect results(:bakery, "9R 2Y!") == (7, -7)

// The rival can't stop this swap, so it doesn't matter who starts.
expect results(:bakery, "9s 2Y!") == (9, 9)

// Here the rival can ring for the stranger before you've swapped.
expect results(:pharmacy, "9s 2Y!") == (9, 2)

// Whoever swaps is swapped straight back.
expect results(:bakery, "9R! 2Y!") == (-7, -7)

test "a line's results are those of playing out every game" (counter: Counter, spots: List<Spot>) {
  line = line_from(counter, spots, 3)
  solved = solve(line)
  expect solved.moving_first(:you) == brute_force(Game([line], :you))
  expect solved.moving_second(:you) == -brute_force(Game([line], :rival))
}
