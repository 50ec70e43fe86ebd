import ./notation { line_of }

fn small_game() -> Game {
  Game([line_of(:bakery, "9R 5Y! 2R!"), line_of(:pharmacy, "8s 4Y 1R!")], :you)
}

fn Game.then(self, turn: Turn) -> Game { @after(turn) else panic("not allowed") }

test "a move changes one line, and passes the turn" {
  game = small_game().then(:act(0, :swap(1)))
  expect game.mover == :rival and game.lines[1] == small_game().lines[1]
  expect game.lines[0].lead(:you) == 2
}

test "a move that's against the rules, or in no line, is refused" {
  expect small_game().after(:act(0, :advance)) is none
  expect small_game().after(:act(2, :advance)) is none
}

test "two waits in a row serve everyone where they stand, and end the game" {
  game = small_game().then(:wait).then(:wait)
  expect game.is_over() and (game.score(:you), game.score(:rival)) == (9, 12)
  expect game.after(:wait) is none
}

test "a move between two waits keeps the counters open" {
  game = small_game().then(:wait).then(:act(1, :swap(2))).then(:wait)
  expect not game.is_over() and (game.score(:you), game.score(:rival)) == (4, 8)
}
