import ./days { deal }
import ./game { Game }
import ./notation { line_of }

test "each rival meets the same threat in their own way" {
  // The first line has your threat, the second a swap that can wait, and the third the real fight.
  lines = ["6R 4s 3Y!!", "15s 1R!", "9Y 3R!"].map(text => line_of(:bakery, text))
  threat: Turn = :act(0, :swap(2))
  position = Position(Game(lines, :you)).after(threat) else panic("the threat is allowed")
  chosen =
    Rival.all.map(rival => if rival.choose(position, threat) is :act(at, _) { Int(at) } else { -1 })
  expect chosen == [1, 0, 2, 2]
}

test "a rival plays legally to the end, whatever you do" {
  (rival, stride) = (each(Rival.all), each(1, 7))
  var position = Position(deal(stride)), last: Turn? = none, count = 0
  while not position.game.is_over() {
    turns = ranked_turns(position)
    count += stride
    turn = if position.game.mover is :you {
      turns[count % turns.size]
    } else {
      rival.choose(position, last)
    }

    expect position.game.after(turn) is not none
    position = position.after(turn) else panic("that turn isn't allowed")
    last = turn
  }
}
