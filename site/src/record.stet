// The calls that you've made on drills: the first on each, and which drills are still missed.
import json { Json }
import ./days { Day }
import ./drills { Call }

// The right call is kept too, since solving every drill again would take too long.
pub data FirstCall { made: Call, right: Call }
pub FirstCall is Json

// `missed` is in the order of the drills' latest calls, with the oldest first. It takes a tenth of
// a second to find that a day has no drill, so `without_drill` saves doing that twice.
pub type Record {
  pub readonly first_calls: Map<Day, FirstCall> = Map(),
  pub readonly missed: List<Day> = [],
  without_drill: Set<Day> = Set(),
}
  // Nothing changes a first call, or takes it back.
  claim every method {
    every day, first in old @first_calls { @first_calls.get(day) == first }
  }

pub Record is Json

pub fn Record.new() -> Record { Record {} }

pub fn Record.add(edit self, day: Day, made: Call, right: Call) {
  spec is_first = not (old @first_calls).has(day)
  claim if is_first {
    @first_calls.get(day) == FirstCall { made, right }
      and @first_calls.size == old @first_calls.size + 1
  } else {
    identical(@first_calls, old @first_calls)
  }

  // A first call adds one to its own tally, and any other call leaves both alone.
  claim every kind: Call {
    @called(kind) == old @called(kind) + (if is_first and right == kind { 1 } else { 0 })
      and @called_right(kind)
        == old @called_right(kind) + (if is_first and made == right == kind { 1 } else { 0 })
  }

  claim identical(@without_drill, old @without_drill)
  claim @missed.has(day) == (made != right)
  claim @missed
    == (old @missed).filter(other => other != day) + if made == right { [] } else { [day] }

  if not @first_calls.has(day) { @first_calls[day] = FirstCall { made, right } }
  @missed.retain(other => other != day)
  if made != right { @missed.push(day) }
}

// How many drills you've called where this was the right call.
pub fn Record.called(self, kind: Call) -> Int {
  @first_calls.values().count(first => first.right == kind)
}

// How many of those you got right at the first try.
pub fn Record.called_right(self, kind: Call) -> Int {
  @first_calls.values().count(first => first.right == kind and first.made == kind)
}

pub fn Record.note_no_drill(edit self, day: Day) {
  claim identical(self, Record { ..old self, without_drill: @without_drill })
  claim every other: Day {
    @without_drill.has(other) == (other == day or (old @without_drill).has(other))
  }

  @without_drill.add(day)
}

// The lowest day above this number that may have a drill that you haven't called.
pub fn Record.untried_above(self, number: Int) -> Day? {
  require number >= 0
  claim if result is some(day) { day > number and not @has_tried(day) }
  claim every day: Day {
    if day > number and not @has_tried(day) { result is some(lowest) and lowest <= day }
  }

  for before in number..Int.max_value() {
    if not @has_tried(before + 1) { return before + 1 }
  }

  none
}

fn Record.has_tried(self, day: Day) -> Bool { @first_calls.has(day) or @without_drill.has(day) }
