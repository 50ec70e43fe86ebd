// What's at stake at closing time, when everyone is served where they stand.
import ./game { Game }
import ./line { Line }
import ./perfect_play { move_reaches }
import ./position { Position }
import ./settled { are_settled }
import ./solved { Solved }

// What a gauge says under its dial. A settled line ends the same way whoever moves first, but only
// if it's played out, so it may still have coins for you to collect.
pub type Note = urgency | no_hurry | collect(coins: Int)

pub fn note_for(part: Solved) -> Note {
  // "No hurry" is only said of a line that would pay you its figure if it closed now.
  claim if result is :no_hurry { paid_lead(part.line.closed()) >= final_or_second(part) }

  // "Collect" gives just what closing would cost you, and a move of yours there can save it all.
  claim if result is :collect(coins) {
    0 < coins == part.moving_second(:you) - paid_lead(part.line.closed())
      and not part.line.is_closed()
      and move_reaches([part.line], :you, part.moving_second(:you))
  }

  claim (result is :urgency) == not are_settled([part.line])
  claim if part.line.is_closed() { result is :no_hurry }

  if not part.is_settled() { return :urgency }
  uncollected = part.moving_second(:you) - part.line.lead(:you)
  if uncollected > 0 { :collect(uncollected) } else { :no_hurry }
}

// Two waits end the day. Each line then pays what it showed as it stood, and shows that as its
// Final, and the result is the one that the sentence by Wait gave.
pub proof fn closes_as_it_stands(game: Game) {
  require not game.is_over()
  claim after_two_waits(game) is some(ended)
    and ended.is_over()
    and ended.your_lead() == game.closing_lead(:you)
    and every at, line in game.lines {
      line.lead(:you) == paid_lead(ended.lines[at]) == ended.lines[at].lead(:you)
    }

  // The scores add up side by side, and the sentence's figure line by line.
  ended = after_two_waits(game) else return
  prove ended.your_lead() == ended.lines.sum(line => paid_lead(line))
  prove every at, line in game.lines { line.lead(:you) == paid_lead(ended.lines[at]) }
  prove ended.lines.map(line => paid_lead(line)) == game.lines.map(line => line.lead(:you))
}

// When every gauge says "no hurry", ending the day pays at least what the gauges add up to.
pub proof fn no_hurry_is_safe(position: Position) {
  require every part in position.parts { note_for(part) is :no_hurry }
  claim if after_two_waits(position.game) is some(ended) {
    ended.your_lead() >= position.parts.sum(part => final_or_second(part))
  }

  if not position.game.is_over() { closes_as_it_stands(position.game) }
}

// The other side's wait is the first of the two, if they've just waited.
spec fn after_two_waits(game: Game) -> Game? {
  next = try game.after(:wait)
  if game.other_waited { next } else { next.after(:wait) }
}

// A closed line shows its Final, and an open one its Go 2nd.
spec fn final_or_second(part: Solved) -> Int {
  if part.line.is_closed() { paid_lead(part.line) } else { part.moving_second(:you) }
}

// Your lead in the tips that a line has paid out.
spec fn paid_lead(line: Line) -> Int { line.earned(:you) - line.earned(:rival) }
