import ./counter { Counter }
import ./days { deal }
import ./lessons { Lesson }
import ./notation { line_of }
import ./solved { solve }

fn bakery(text: Str) -> Frozen<Solved> { solve(line_of(:bakery, text)) }

fn order_of(texts: [Str]) -> List<Size> { switch_order(texts.map(bakery)) }

test "the most urgent line is first, and a tie keeps the usual order" {
  expect order_of(["4R 2Y!", "9R 2Y!", "6R 4Y!", "12R 5Y!", "5R 2Y!"]) == [1, 3, 4, 0, 2]
  expect order_of([]).is_empty()
}

test "below the least urgency come lines to collect, other settled lines and closed lines" {
  closed = solve(line_of(:bakery, "9Y 2R!").closed())
  (little, much, idle) = (bakery("3s 2Y!"), bakery("15s 2Y!"), bakery("9s 2R!"))
  expect [little, much, idle].map(part => note_for(part)) == [:collect(1), :collect(13), :no_hurry]

  // The amount to collect doesn't count.
  expect switch_order([closed, idle, little, closed, much, idle, bakery("3R 2Y!")])
    == [6, 2, 4, 1, 5, 0, 3]
}

test "days and lessons have their lines in the usual order of the counters" {
  for game in Lesson.all.map(lesson => lesson.start()) + [deal(1), deal(27)] {
    expect game.lines.map(line => line.counter) == Counter.all[..game.lines.size]
  }
}
