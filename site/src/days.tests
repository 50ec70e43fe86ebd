expect fairest_exchanges([5, 3, 1]) == 0b110

test "every opening is as urgent as its pace says" {
  (counter, pace) = (each(Counter.all), each(Pace.all))
  for opening in openings_at(counter, pace) {
    urgency = solve(line_of(counter, opening)).heat.urgency()
    expect pace.least * ticks_per_coin <= urgency <= pace.most * ticks_per_coin
  }
}

test "a day has all five counters, and is close to fair" {
  game = deal(each(1..16))
  expect game.lines.map(line => line.counter) == Counter.all and game.mover == :you
  expect 0 <= game.lines.sum(line => solve(line).heat.mean) <= 5 * ticks_per_coin
}

test "a day's number decides its lines" { expect deal(1) == deal(1) and deal(1) != deal(2) }
