import ./days { deal }
import ./game { Game }
import ./helpers { legal_turns }
import ./notation { line_of }

test "each rival meets the same threat in their own way" {
  // The first line has your threat, the second a swap that can wait, and the third the real fight.
  lines = ["6R 4s 3Y!!", "15s 1R!", "9Y 3R!"].map(text => line_of(:bakery, text))
  threat: Turn = :act(0, :swap(2))
  position = Position(Game(lines, :you)).after(threat) else panic("the threat is allowed")
  chosen =
    Rival.all.map(rival => if rival.choose(position, threat) is :act(at, _) { Int(at) } else { -1 })
  expect chosen == [1, 0, 2, 2]
}

test "a rival plays legally to the end, whatever you do" {
  (rival, stride) = (each(Rival.all), each(1, 7))
  var position = Position(deal(stride)), last: Turn? = none, count = 0
  while not position.game.is_over() {
    turns = ranked_turns(position)
    count += stride
    turn = if position.game.mover is :you {
      turns[count % turns.size]
    } else {
      rival.choose(position, last)
    }

    expect position.game.after(turn) is not none
    position = position.after(turn) else panic("that turn isn't allowed")
    last = turn
  }
}

// Go 1st supposes that nobody has just waited. It's still exact on your turn, as long as no rival
// waits while ending the day would get you more from some line.
test "after a rival's wait, no line gives you more by closing than its Go 1st says" {
  set_time_limit(120s)
  rival = each(Rival.all)
  var waits = 0
  for day in 1..=12 {
    var position = Position(deal(day)), last: Turn? = none, count = 0
    while not position.game.is_over() {
      var turn: Turn = :wait
      if position.game.mover is :rival {
        turn = rival.choose(position, last)
      } else {
        if position.game.other_waited {
          waits += 1
          expect position.parts.all(part => part.line.lead(:you) <= part.moving_first(:you))
        }

        moves = legal_turns(position.game).filter(legal => legal is not :wait)
        count += day
        if not moves.is_empty() { turn = moves[count % moves.size] }
      }

      position = position.after(turn) else panic("that turn isn't allowed")
      last = turn
    }
  }

  expect waits > 0
}
