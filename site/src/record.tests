import json

// With only three drills, random calls often go back to the same one.
type Which = one | two | three
type Entry { which: Which, made: Call, right: Call }

fn day_of(entry: Entry) -> Day { 1 + Int(entry.which) }

test "a record agrees with a plain log of every call, and comes back from a save" (
  log: List<Entry>,
) {
  var record = Record(), firsts = List<Entry>(), missed = List<Day>()
  for at, entry in log {
    record.add(day_of(entry), entry.made, entry.right)
    if not log[..at].any(other => other.which == entry.which) { firsts.push(entry) }
    is_latest = not log[at + 1..].any(other => other.which == entry.which)
    if is_latest and entry.made != entry.right { missed.push(day_of(entry)) }
  }

  expect record.missed == missed
  for kind in Call.all {
    of_kind = firsts.filter(entry => entry.right == kind)
    expect record.called(kind) == of_kind.size
    expect record.called_right(kind) == of_kind.count(entry => entry.made == entry.right)
  }

  expect json.try_decode<Record>(json.encode(record)) == record
}
