import ./days { deal }
import ./notation { line_of }
import ./rule_helpers { wander }

// The rival has just moved up to second place, and threatens to take the 12 from you. That's now an
// urgency of 8, and `elsewhere` is the only other line.
fn reason_under_threat(elsewhere: Str) -> Reason {
  threat: Turn = :act(0, :swap(2))
  game = Game([line_of(:bakery, "12Y 4s 3R!!"), line_of(:bakery, elsewhere)], :rival)
  position = Position(game).after(threat) else panic("the threat is allowed")
  reason_for(position, work_out(position).turn(), threat)
}

expect reason_under_threat("9R 2Y!") == :answers_threat(0)
expect reason_under_threat("11R 2Y!") == :ignores_threat(1, 0)

test "advice is an estimate if the search runs out of steps" {
  position = Position(deal(1))
  advice = work_out(position, max_steps: 100)
  expect advice.label() == "Estimate"
  expect reason_for(position, advice.turn(), none) is :most_urgent(_)
}

test "a whole day can be solved, and perfect play ends on the forecast" {
  var position = Position(deal(each(1..4)))
  forecast = work_out(position).your_lead()
  while not position.game.is_over() {
    advice = work_out(position)
    expect advice.label() == "Solved" and advice.your_lead() == forecast
    position = position.after(advice.turn()) else panic("the advice is legal")
  }

  expect (position.game.score(:you) - position.game.score(:rival)) * ticks_per_coin == forecast
}

test "a small game is solved, and the forecast is your lead even on the rival's turn" {
  advice =
    work_out(Position(Game([line_of(:bakery, "9R 2Y!"), line_of(:bakery, "5R 3Y!")], :rival)))
  expect advice.label() == "Solved" and advice.your_lead() == (-7 + 2) * ticks_per_coin
}

test "in settled lines the coach collects what's owed, and then waits" {
  position = Position(Game([line_of(:bakery, "9Y! 2s"), line_of(:bakery, "9s 2Y!")], :you))
  turn = work_out(position).turn()
  expect turn == :act(1, :swap(1)) and reason_for(position, turn, none) == :collects(1)
  expect work_out(Position(Game([line_of(:bakery, "9Y! 2s")], :you))).turn() == :wait
}

test "after a wait, an estimate ends the day only for a side that gains by it" {
  for (text, is_ended) in [("9Y 2R!", true), ("9R 2Y!", false)] {
    game = Game([line_of(:bakery, text), line_of(:bakery, text)], :rival)
    position = Position(game).after(:wait) else panic("waiting is allowed")
    expect (estimate(position).turn() is :wait) == is_ended
  }
}

test "an estimate lies between going second everywhere and going first everywhere" {
  set_time_limit(120s)
  for day in 1..=60 {
    for stop in wander(deal(day), day) {
      parts = stop.position.parts
      least = parts.sum(part => part.moving_second(:you)) * ticks_per_coin
      most = parts.sum(part => part.moving_first(:you)) * ticks_per_coin
      expect least <= estimate(stop.position).your_lead() <= most
    }
  }
}

// The first 25,000 days have nine deals that start by needing over 100,000 steps. These are four.
test "the hardest days are solved with most of the budget to spare" {
  set_time_limit(120s)
  position = Position(deal(each(143, 382, 1786, 3383)))
  expect work_out(position, max_steps: usual_max_steps / 3).label() == "Solved"
}
