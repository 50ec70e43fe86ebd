import json

// With only three drills, random calls often go back to the same one.
type Which = one | two | three
type Entry { which: Which, made: Call, right: Call }

fn day_of(entry: Entry) -> Day { 1 + Int(entry.which) }

test "a record agrees with a plain log of every call, and comes back from a save" (
  log: List<Entry>,
) {
  var record = Record(), firsts = List<Entry>(), missed = List<Day>()
  for at, entry in log {
    record.add(day_of(entry), entry.made, entry.right)
    if not log[..at].any(other => other.which == entry.which) { firsts.push(entry) }
    is_latest = not log[at + 1..].any(other => other.which == entry.which)
    if is_latest and entry.made != entry.right { missed.push(day_of(entry)) }
  }

  expect record.missed == missed
  for kind in Call.all {
    of_kind = firsts.filter(entry => entry.right == kind)
    expect record.called(kind) == of_kind.size
    expect record.called_right(kind) == of_kind.count(entry => entry.made == entry.right)
  }

  expect json.try_decode<Record>(json.encode(record)) == record
}

test "the next day to try is the lowest that's neither called nor known to have no drill" {
  var record = Record()
  for day in [1, 2, 5, Int.max_value()] { record.add(day, :answer, :ignore) }
  record.note_no_drill(3)
  expect [0, 3, 4, 6].map(number => record.untried_above(number) else 0) == [4, 4, 6, 7]
  expect record.untried_above(Int.max_value() - each(0, 1)) is none
}
