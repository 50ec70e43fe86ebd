import codec
import sha256
import ./rule_helpers { written }

expect fairest_exchanges([5, 3, 1]) == 0b110

test "every opening is as urgent as its pace says" {
  (counter, pace) = (each(Counter.all), each(Pace.all))
  for opening in openings_at(counter, pace) {
    urgency = solve(line_of(counter, opening)).heat.urgency()
    expect pace.least * ticks_per_coin <= urgency <= pace.most * ticks_per_coin
  }
}

test "a day has all five counters, and is close to fair" {
  game = deal(each(1..16))
  expect game.lines.map(line => line.counter) == Counter.all and game.mover == :you
  expect 0 <= game.lines.sum(line => solve(line).heat.mean) <= 5 * ticks_per_coin
}

test "a day's number decides its lines" { expect deal(1) == deal(1) and deal(1) != deal(2) }

// A save has only a day's number and its turns, so a day that has been dealt must never change. If
// the tests below fail, old saves would replay as other games. Don't record new answers for them:
// give saves a version, and keep this deal for those that have none.
const pinned_deals: [u8] = embed "golden/deals.txt"

fn dealt(day: Day) -> Text { deal(day).lines.map(written).join(" | ") }

fn pinned_days() -> List<(Day, Text)> {
  pinned_deals.utf8_lossy().lines().map(row => {
    (day, some(lines)) = row.cut_text(": ") else panic("a row has no lines")
    (Day(day.to_int() else panic("a row has no day")), Text(lines))
  })
}

test "a pinned day deals the lines that its saves were played on" {
  for (day, lines) in pinned_days() { expect (day, dealt(day)) == (day, lines) }
}

test "every opening is in a pinned day, so none can change unnoticed" {
  pinned = pinned_days().flat_map(((day, _)) => deal(day).lines)
  for counter in Counter.all {
    for opening in Pace.all.flat_map(pace => openings_at(counter, pace)) {
      line = line_of(counter, opening)
      expect pinned.has(line) or pinned.has(with_sides_exchanged(line))
    }
  }
}

// This catches a change that only touches rare days, such as one to a fair value or to the redeal.
test "the first 500 days deal what they always have" {
  set_time_limit(120s)
  deals = List.filled_by(500, at => dealt(at + 1)).join("\n")
  expect codec.hex(sha256.sha256(deals))
    == "b51a12180d5933bd8ff24431264e716af50e88bf6ae3a05e858679432bd6746d"
}
