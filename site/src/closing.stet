// What's at stake at closing time, when everyone is served where they stand.
import ./line { Line }
import ./perfect_play { move_reaches }
import ./position { Position }
import ./settled { are_settled }
import ./solved { Solved }

// What a gauge says under its dial. A settled line ends the same way whoever moves first, but only
// if it's played out, so it may still have coins for you to collect.
pub type Note = urgency | no_hurry | collect(coins: Int)

pub fn note_for(part: Solved) -> Note {
  // "No hurry" is only said of a line that would pay you its figure if it closed now.
  claim if result is :no_hurry { paid_lead(part.line.closed()) >= final_or_second(part) }

  // "Collect" gives just what closing would cost you, and a move of yours there can save it all.
  claim if result is :collect(coins) {
    0 < coins == part.moving_second(:you) - paid_lead(part.line.closed())
      and not part.line.is_closed()
      and move_reaches([part.line], :you, part.moving_second(:you))
  }

  claim (result is :urgency) == not are_settled([part.line])

  if not part.is_settled() { return :urgency }
  uncollected = part.moving_second(:you) - part.line.lead(:you)
  if uncollected > 0 { :collect(uncollected) } else { :no_hurry }
}

// When every gauge says "no hurry", ending the day pays at least what the gauges add up to.
pub proof fn no_hurry_is_safe(position: Position) {
  require every part in position.parts { note_for(part) is :no_hurry }
  claim if position.game.after(:wait) is some(ended) and ended.is_over() {
    ended.your_lead() >= position.parts.sum(part => final_or_second(part))
  }
}

// A closed line shows its Final, and an open one its Go 2nd.
spec fn final_or_second(part: Solved) -> Int {
  if part.line.is_closed() { paid_lead(part.line) } else { part.moving_second(:you) }
}

// Your lead in the tips that a line has paid out.
spec fn paid_lead(line: Line) -> Int { line.earned(:you) - line.earned(:rival) }
