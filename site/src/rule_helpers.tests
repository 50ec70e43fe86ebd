// Helpers for the tests of the rules, which need no browser.
import ./counter { Counter }
import ./game { Game, Turn }
import ./line { Line, Person, move_count, move_numbered }
import ./position { Position }
import ./side { Side }

type Tip = u8 where it <= 15
pub data Spot { tip: Tip, side: Side?, has_excuse: Bool }

// Makes a line from generated values. Its tips may be in any order, and it may be empty.
pub fn line_from(counter: Counter, spots: [Spot], limit: Size) -> Line {
  kept = spots[..min(spots.size, limit)]
  people = List.filled_by(kept.size, at => {
    Person { ticket: at, side: kept[at].side, excuses: if kept[at].has_excuse { 1 } else { 0 } }
  })

  Line(counter, kept.map(spot => u8(spot.tip)), people)
}

// A line's people and tips, in the notation that `line_of` reads.
pub fn written(line: Line) -> Text {
  words = List.filled_by(line.people.size, place => {
    person = line.people[place]
    letter = match person.side {
      some(:you) => "Y"
      some(:rival) => "R"
      none => "s"
    }

    "{line.tips[place]}{letter}{"!".repeat(person.excuses)}"
  })

  words.join(" ")
}

fn all_turns(game: Game) -> List<Turn> {
  var turns: List<Turn> = [:wait]
  for at in 0..game.lines.size {
    for number in 0..move_count { turns.push(:act(at, move_numbered(number))) }
  }

  turns
}

pub fn legal_turns(game: Game) -> List<Turn> {
  all_turns(game).filter(turn => game.after(turn) is not none)
}

// A position in a walk through a game, with the turn that led to it and how many have been taken.
pub data Stop { position: Position, last: Turn?, taken: Int }

// Plays a game to its end, and returns each stop at which a turn was chosen.
pub fn walk(take start: Game, choose: fn(Stop) -> Turn) -> List<Stop> {
  var stop = Stop { position: Position(start), last: none, taken: 0 }, stops = List<Stop>()
  while not stop.position.game.is_over() {
    turn = choose(stop)
    position = stop.position.after(turn) else panic("that turn isn't allowed")
    stops.push(stop)
    stop = Stop { position, last: turn, taken: stops.size }
  }

  stops
}

// Walks a game with both sides counting `stride` further round their legal turns each time.
pub fn wander(take start: Game, stride: Int) -> List<Stop> {
  walk(start, stop => counted_out(legal_turns(stop.position.game), stride * (stop.taken + 1)))
}

pub fn counted_out(turns: [Turn], count: Int) -> Turn { turns[count % turns.size] }

// Plays out every possible game, with no shortcuts, and returns the mover's best lead.
pub fn brute_force(game: Game) -> Int {
  if game.is_over() {
    return game.score(game.mover) - game.score(game.mover.other())
  }

  leads = all_turns(game).filter_map(turn => game.after(turn)).map(next => -brute_force(next))
  leads.max() else panic("waiting is always allowed")
}
