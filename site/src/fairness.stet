// Every counter treats the two sides alike. This is said without the rulebook, which could be wrong
// in the same way as the code.
import ./line { Line, Move, Place }
import ./side { Side }

// With the sides exchanged, the other side may make the same moves, to the same effect.
pub proof fn treats_both_sides_alike(line: Line, mirror: Line, side: Side, move: Move) {
  require mirrors(line, mirror)
  claim moves_alike(line, mirror, side, move)

  match move {
    :advance => advances_alike(line, mirror, side)
    :swap(from) => swaps_alike(line, mirror, side, from)
    :bag(place) => leaves_bags_alike(line, mirror, side, place)
  }
}

spec fn moves_alike(line: Line, mirror: Line, side: Side, move: Move) -> Bool {
  match (line.after(side, move), mirror.after(side.other(), move)) {
    (some(next), some(mirrored)) => mirrors(next, mirrored)
    (none, none) => true
    else => false
  }
}

// The lines are the same, but for whose the clients and the bags are.
spec fn mirrors(line: Line, mirror: Line) -> Bool {
  mirror.counter == line.counter
    and mirror.tips == line.tips
    and mirror.served == line.served
    and mirror.bags.you == line.bags.rival
    and mirror.bags.rival == line.bags.you
    and every at, person in line.people {
      mirror.people[at].ticket == person.ticket
        and mirror.people[at].excuses == person.excuses
        and mirror.people[at].side == person.side?.other()
    }
}

proof fn advances_alike(line: Line, mirror: Line, side: Side) {
  require mirrors(line, mirror)
  claim moves_alike(line, mirror, side, :advance)

  prove line.advance_count(side) == mirror.advance_count(side.other())
}

proof fn swaps_alike(line: Line, mirror: Line, side: Side, from: Place) {
  require mirrors(line, mirror)
  claim moves_alike(line, mirror, side, :swap(from))

  prove line.swap_target(side, from) == mirror.swap_target(side.other(), from)
}

proof fn leaves_bags_alike(line: Line, mirror: Line, side: Side, place: Place) {
  require mirrors(line, mirror)
  claim moves_alike(line, mirror, side, :bag(place))
}
