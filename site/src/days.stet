// Deals the five lines for a numbered day. The same number always gives the same game, and saves
// rely on that, so days.tests pins the deals.
import random
import ./counter { Counter }
import ./game { Game }
import ./heat { ticks_per_coin }
import ./line { Line, Person }
import ./notation { line_of }
import ./openings { Pace, openings_at }
import ./solved { solve }

pub type Day = Int where it >= 1, "Days are numbered from 1."

pub fn day_after(day: Day) -> Day { day.checked_add(1) else 1 }

// The lines' fair values never add up to more than this in your favor, or to anything against you.
const max_head_start = 5 * ticks_per_coin

pub fn deal(day: Day) -> Game {
  var generator = random.new(day)
  loop {
    var lines = draw_lines(edit generator)
    means = lines.map(line => solve(line).heat.mean)
    exchanges = fairest_exchanges(means)
    if total_mean(means, exchanges) > max_head_start { continue }
    for at in 0..lines.size {
      if has_bit(exchanges, at) { lines[at] = with_sides_exchanged(lines[at]) }
    }

    return Game(lines, :you)
  }
}

// A mix of paces keeps the gauges from all reading alike.
fn draw_lines(edit generator: random.Rng) -> List<Line> {
  var paces: List<Pace> = [:calm, :busy, :busy, :fierce, Pace.all[generator.below(Pace.all.size)]]
  generator.shuffle(edit paces)
  var lines = List<Line>()
  for at, counter in Counter.all {
    openings = openings_at(counter, paces[at])
    lines.push(line_of(counter, openings[generator.below(openings.size)]))
  }

  lines
}

// Has a bit set for each line whose sides should be exchanged, so that the lines' fair values come
// as near to canceling out as they can without putting you behind.
fn fairest_exchanges(means: [Int]) -> Int {
  all = List.filled_by(1 << means.size, exchanges => exchanges)
  not_behind = all.filter(exchanges => total_mean(means, exchanges) >= 0)
  not_behind.min_by(exchanges => total_mean(means, exchanges))
    else panic("a total or its opposite isn't negative")
}

fn total_mean(means: [Int], exchanges: Int) -> Int {
  var total = 0
  for at, mean in means {
    total += if has_bit(exchanges, at) { -mean } else { mean }
  }

  total
}

fn has_bit(bits: Int, at: Size) -> Bool { (bits >> at) & 1 == 1 }

pub fn with_sides_exchanged(line: Line) -> Line {
  people = line.people.map(person => Person { ..person, side: person.side?.other() })
  Line(line.counter, line.tips, people)
}
