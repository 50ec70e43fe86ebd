import ./counter { Counter }
import ./notation { line_of }
import ./rule_helpers { Spot, line_from }
import ./solved { solve }

fn urgency_and_mean(counter: Counter, text: Str) -> (F64, F64) {
  solved = solve(line_of(counter, text))
  (F64(solved.heat.urgency()) / 16.0, F64(solved.heat.mean) / 16.0)
}

// When one move decides a line, it's worth half of the gap between the two results.
expect urgency_and_mean(:bakery, "9R 2Y!") == (7.0, 0.0)
expect urgency_and_mean(:pharmacy, "9s 2Y!") == (3.5, 5.5)
expect urgency_and_mean(:bakery, "9s 2Y!") == (0.0, 9.0)

// These have follow-ups. Their answers come from a separate program.
expect urgency_and_mean(:bakery, "12s 6Y! 5R!! 4Y 1R!") == (4.875, 1.125)
expect urgency_and_mean(:post_office, "15R 10Y 8Y!! 4R! 2R!") == (7.0, -2.0)
expect urgency_and_mean(:station, "13s 8R! 5s 3s 2Y!! 1s") == (3.0, -5.0)

test "the walls start at the exact results, and close in" (counter: Counter, spots: List<Spot>) {
  solved = solve(line_from(counter, spots, 4))
  heat = solved.heat
  expect heat.lead(:you, :you, 0) == solved.moving_first(:you) * ticks_per_coin
  expect heat.lead(:rival, :rival, 0) == solved.moving_first(:rival) * ticks_per_coin
  expect (heat.urgency() == 0) == solved.is_settled()
  for fee in 0..heat.urgency() {
    expect 0 <= heat.lead(:you, :you, fee) - heat.lead(:you, :you, fee + 1) <= 1
    expect 0 <= heat.lead(:you, :rival, fee + 1) - heat.lead(:you, :rival, fee) <= 1
  }
}
