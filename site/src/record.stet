// The calls that you've made on drills: the first on each, and which drills are still missed.
import json { Json }
import ./days { Day }
import ./drills { Call }

// The right call is kept too, since solving every drill again would take too long.
pub data FirstCall { made: Call, right: Call }
pub FirstCall is Json

// `missed` is in the order of the drills' latest calls, with the oldest first.
pub type Record {
  pub readonly first_calls: Map<Day, FirstCall> = Map(),
  pub readonly missed: List<Day> = [],
}
  // Nothing changes a first call, or takes it back.
  claim every method {
    every day, first in old @first_calls { @first_calls.get(day) == first }
  }

pub Record is Json

pub fn Record.new() -> Record { Record {} }

pub fn Record.add(edit self, day: Day, made: Call, right: Call) {
  spec is_first = not (old @first_calls).has(day)
  claim if is_first {
    @first_calls.get(day) == FirstCall { made, right }
      and @first_calls.size == old @first_calls.size + 1
  } else {
    identical(@first_calls, old @first_calls)
  }

  // A first call adds one to its own tally, and any other call leaves both alone.
  claim every kind: Call {
    @called(kind) == old @called(kind) + (if is_first and right == kind { 1 } else { 0 })
      and @called_right(kind)
        == old @called_right(kind) + (if is_first and made == right == kind { 1 } else { 0 })
  }

  claim @missed.has(day) == (made != right)
  claim @missed
    == (old @missed).filter(other => other != day) + if made == right { [] } else { [day] }

  if not @first_calls.has(day) { @first_calls[day] = FirstCall { made, right } }
  @missed.retain(other => other != day)
  if made != right { @missed.push(day) }
}

// How many drills you've called where this was the right call.
pub fn Record.called(self, kind: Call) -> Int {
  @first_calls.values().count(first => first.right == kind)
}

// How many of those you got right at the first try.
pub fn Record.called_right(self, kind: Call) -> Int {
  @first_calls.values().count(first => first.right == kind and first.made == kind)
}
