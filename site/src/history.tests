import ./notation { line_of }

fn two_fights(mover: Side) -> History {
  History(Game([line_of(:bakery, "9R 2Y!"), line_of(:bakery, "5R 3Y!")], mover))
}

test "a turn is marked by how much it gave away" {
  var history = two_fights(:you)
  expect history.play(:act(1, :swap(1))) and history.play(:act(0, :advance))
  expect history.steps[0].mark == Mark { best_turn: :act(0, :swap(1)), best_lead: 5, lead: -5 }
  expect history.steps.map(step => step.mark?.cost()) == [10, 0]
}

test "a turn that isn't allowed leaves no trace" {
  var history = two_fights(:you)
  expect not history.play(:act(0, :advance)) and history.steps.is_empty()
}

test "undo goes back to your last turn, and no further than your first" {
  var history = two_fights(:rival)
  expect history.play(:wait)
  your_turn = history.now.game
  expect history.play(:act(1, :swap(1))) and history.play(:act(0, :advance))
  for _ in 0..2 {
    history.undo()
    expect history.now.game == your_turn and history.steps.size == 1
  }
}
