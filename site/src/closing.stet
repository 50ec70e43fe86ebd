// What's at stake at closing time, when everyone is served where they stand.
import ./line { Line }
import ./position { Position }
import ./solved { Solved }

// What a gauge says under its dial.
pub type Note = urgency | no_hurry

pub fn note_for(part: Solved) -> Note {
  // "No hurry" is only said of a line that would pay you its figure if it closed now.
  claim if result is :no_hurry { paid_lead(part.line.closed()) >= final_or_second(part) }

  if part.is_settled() { :no_hurry } else { :urgency }
}

// When every gauge says "no hurry", ending the day pays at least what the gauges add up to.
pub proof fn no_hurry_is_safe(position: Position) {
  require every part in position.parts { note_for(part) is :no_hurry }
  claim if position.game.after(:wait) is some(ended) and ended.is_over() {
    ended.your_lead() >= position.parts.sum(part => final_or_second(part))
  }
}

// A closed line shows its Final, and an open one its Go 2nd.
spec fn final_or_second(part: Solved) -> Int {
  if part.line.is_closed() { paid_lead(part.line) } else { part.moving_second(:you) }
}

// Your lead in the tips that a line has paid out.
spec fn paid_lead(line: Line) -> Int { line.earned(:you) - line.earned(:rival) }
