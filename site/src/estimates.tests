import ./game { Game }
import ./notation { line_of }

test "an estimate takes the first fight, gives up the second, and counts half of the third" {
  lines = ["9R 2Y!", "6R 2Y!", "3R 1Y!", "3Y"].map(text => line_of(:bakery, text))
  expect estimated_lead(Position(Game(lines, :you))) == (7 - 4 + 1 + 3) * ticks_per_coin
  expect estimated_lead(Position(Game(lines, :rival))) == (7 - 4 + 1 - 3) * ticks_per_coin
}
