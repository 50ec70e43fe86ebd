import ./days { deal }
import ./game { Game }
import ./notation { line_of }
import ./rule_helpers { Stop, counted_out, legal_turns, walk }

test "each rival meets the same threat in their own way" {
  // The first line has your threat, the second a swap that can wait, and the third the real fight.
  lines = ["6R 4s 3Y!!", "15s 1R!", "9Y 3R!"].map(text => line_of(:bakery, text))
  threat: Turn = :act(0, :swap(2))
  position = Position(Game(lines, :you)).after(threat) else panic("the threat is allowed")
  chosen =
    Rival.all.map(rival => if rival.choose(position, threat) is :act(at, _) { Int(at) } else { -1 })
  expect chosen == [1, 0, 2, 2]
}

test "a rival plays legally to the end, whatever you do" {
  (rival, stride) = (each(Rival.all), each(1, 7))
  _ = walk(deal(stride), stop => {
    position = stop.position
    turn = if position.game.mover is :you {
      counted_out(ranked_turns(position), stride * (stop.taken + 1))
    } else {
      rival.choose(position, stop.last)
    }

    expect position.game.after(turn) is not none
    turn
  })
}

// You never wait while you have a move.
fn eager_turn(stop: Stop, stride: Int) -> Turn {
  moves = legal_turns(stop.position.game).filter(turn => turn is not :wait)
  if moves.is_empty() { :wait } else { counted_out(moves, stride * (stop.taken / 2 + 1)) }
}

// Go 1st supposes that nobody has just waited. It's still exact on your turn, as long as no rival
// waits while ending the day would get you more from some line.
test "after a rival's wait, no line gives you more by closing than its Go 1st says" {
  set_time_limit(120s)
  rival = each(Rival.all)
  var waits = 0
  for day in 1..=12 {
    stops = walk(deal(day), stop => match stop.position.game.mover {
      :you => eager_turn(stop, day)
      :rival => rival.choose(stop.position, stop.last)
    })

    for stop in stops {
      position = stop.position
      if position.game.mover is :you and position.game.other_waited {
        waits += 1
        expect position.parts.all(part => part.line.lead(:you) <= part.moving_first(:you))
      }
    }
  }

  expect waits > 0
}
