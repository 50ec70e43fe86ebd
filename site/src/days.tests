import ./heat { ticks_per_coin }

expect fairest_exchanges([5, 3, 1]) == 0b110

test "every opening has something to fight over" {
  counter = each(Counter.all)
  for opening in openings_at(counter) {
    expect solve(line_of(counter, opening)).heat.urgency() >= 2 * ticks_per_coin
  }
}

test "a day has all five counters, and is close to fair" {
  game = deal(each(1..6))
  expect game.lines.map(line => line.counter) == Counter.all and game.mover == :you
  expect 0 <= game.lines.sum(line => solve(line).heat.mean) <= 5 * ticks_per_coin
}

test "a day's number decides its lines" { expect deal(1) == deal(1) and deal(1) != deal(2) }
