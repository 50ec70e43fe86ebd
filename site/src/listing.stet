// The orders in which the lines can be listed. Each is a list of the lines' indexes.
import ./closing { note_for }
import ./solved { Solved }

pub fn usual_order(count: Size) -> List<Size> {
  claim result.size == count and every place, at in result { at == place }

  List.filled_by(count, at => at)
}

// The order of the "Most urgent first" switch. It differs from the coach's `urgency_order` in the
// settled lines: those to collect come first among them, and closed lines last.
pub fn switch_order(parts: [Frozen<Solved>]) -> List<Size> {
  // No line is lost, and none is listed twice.
  claim result.size == parts.size and every at in result { at < parts.size }
  claim every at in 0..parts.size { result.has(at) }

  claim every later in 0..result.size {
    every earlier in 0..later { belongs_above(parts, result[earlier], result[later]) }
  }

  // Whoever reads just the top line misses nothing more urgent.
  claim every part in parts { part.heat.urgency() <= parts[result[0]].heat.urgency() }

  usual_order(parts.size).sorted_by(at => (group_of(parts[at]), -parts[at].heat.urgency(), at))
}

fn group_of(part: Solved) -> Int {
  match note_for(part) {
    :urgency => 0
    :collect(_) => 1
    :no_hurry => if part.line.is_closed() { 3 } else { 2 }
  }
}

// A settled line's urgency is 0, so the first test also puts it below all that aren't settled.
spec fn belongs_above(parts: [Frozen<Solved>], one: Int, other: Int) -> Bool {
  require 0 <= one < parts.size and 0 <= other < parts.size

  (upper, lower) = (parts[one], parts[other])
  if upper.heat.urgency() != lower.heat.urgency() {
    upper.heat.urgency() > lower.heat.urgency()
  } else if says_collect(upper) != says_collect(lower) {
    says_collect(upper)
  } else if upper.line.is_closed() != lower.line.is_closed() {
    lower.line.is_closed()
  } else {
    one < other
  }
}

spec fn says_collect(part: Solved) -> Bool {
  part.is_settled() and part.line.lead(:you) < part.moving_second(:you)
}
