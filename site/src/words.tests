import ./counter { Counter }
import ./days { with_sides_exchanged }
import ./lessons { Lesson }
import ./notation { line_of }
import ./openings { Pace, openings_at }
import ./solved { Solved, solve }

// The coach and the sorted lines compare urgencies in sixteenths of a coin, and a gauge rounds them
// to tenths.
test "a more urgent line always has a higher reading, wherever a day or a lesson can get to" {
  var starts = Lesson.all.flat_map(lesson => lesson.start().lines)
  for counter in Counter.all {
    for opening in Pace.all.flat_map(pace => openings_at(counter, pace)) {
      line = line_of(counter, opening)
      starts.append([line, with_sides_exchanged(line)])
    }
  }

  var urgencies = Set<Int>()
  for start in starts {
    var unvisited: List<Frozen<Solved>> = [solve(start)]
    var visited = Set<Line>()
    while unvisited.pop() is some(part) {
      if visited.has(part.line) { continue }
      visited.add(part.line)
      urgencies.add(part.heat.urgency())
      for choice in part.choices.you + part.choices.rival { unvisited.push(choice.next) }
    }
  }

  var readings = Set<Text>()
  for urgency in urgencies { readings.add(coins(urgency)) }
  expect readings.size == urgencies.size and readings.has("7.3")
}
