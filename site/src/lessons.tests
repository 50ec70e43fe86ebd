import ./estimates { ranked_turns }
import ./history { replay }
import ./position { Position }
import ./words { coins }

fn Lesson.opening_turns(self) -> List<Turn> {
  if @rivals_opening() is some(turn) { [turn] } else { [] }
}

fn urgencies(position: Position) -> Text {
  position.parts.map(part => coins(part.heat.urgency())).join(" ")
}

test "a lesson can be won, but only by starting in the line that it teaches" {
  lesson = each(Lesson.all)
  opening = lesson.opening_turns()
  winners = ranked_turns(replay(lesson.start(), opening).now).filter(turn => {
    history = replay(lesson.start(), opening + [turn])
    history.steps[opening.size].mark is some(mark) and mark.lead > 0
  })

  expect not winners.is_empty()
  expect winners.all(turn => turn.is_in(if lesson is :small_threat { 1 } else { 0 }))
}

test "the gauges read what the lessons say they do" {
  starts = Lesson.all.map(lesson => replay(lesson.start(), lesson.opening_turns()).now)
  expect starts.map(urgencies) == ["7 2 4", "8 5", "3 5", "6 4 3", "4 6"]
  expect starts[3].parts.map(part => part.moving_first(:you) - part.moving_second(:you))
    == [6, 8, 6]
  expect starts[4].after(:act(0, :swap(2))).map(urgencies) == "10 6"
}

// Names go by counter, so two lines at one counter would put a name on two receipts.
test "a lesson has no counter twice" {
  counters = each(Lesson.all).start().lines.map(line => line.counter)
  expect Set.of(counters).size == counters.size
}
