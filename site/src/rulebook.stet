// The counters' rules, as the table in README.md gives them. Nothing here runs, and `Line.after` is
// proved to agree with it. It goes by each counter's name, and uses neither the columns in counter
// nor the helpers in line, so that a slip there can't change both.
import ./line { Bag, Line, Move, Person, Place }
import ./side { Side }

// A move is accepted just when its counter allows it, and then does just what that counter says.
pub proof fn follows_the_rulebook(line: Line, side: Side, move: Move) {
  claim (line.after(side, move) is not none) == is_allowed(line, side, move)
  claim if line.after(side, move) is some(next) { is_outcome(line, side, move, next) }

  match move {
    :advance => advances_by_the_book(line, side)
    :swap(from) => swaps_by_the_book(line, side, from)
    :bag(place) => leaves_bags_by_the_book(line, side, place)
  }
}

spec fn is_allowed(line: Line, side: Side, move: Move) -> Bool {
  match move {
    :advance => any last in 0..line.people.size { serves_through(line, side, last) }
    :swap(from) => any to in 0..line.people.size { may_swap(line, side, from, to) }
    :bag(place) => may_leave_bag(line, side, place)
  }
}

spec fn is_outcome(line: Line, side: Side, move: Move, next: Line) -> Bool {
  next.counter == line.counter and next.tips == line.tips and match move {
    :advance => next.people == line.people
      and (every owner: Side { bag_of(next, owner) == bag_after_advance(line, owner) })
      and any last in 0..line.people.size {
        serves_through(line, side, last) and has_served(next, last + 1)
      }
    :swap(from) => next.bags == line.bags
      and has_served(next, line.served)
      and any to in 0..line.people.size {
        may_swap(line, side, from, to) and next.people == swapped(line.people, from, to)
      }
    :bag(place) => next.people == line.people
      and has_served(next, line.served)
      and every owner: Side {
        bag_of(next, owner) == if owner == side { :left_at(place) } else { bag_of(line, owner) }
      }
  }
}

// Whether an advance serves everyone from the front through the place `last`.
spec fn serves_through(line: Line, side: Side, last: Int) -> Bool {
  (people, front) = (line.people, line.served)
  front <= last < people.size and match line.counter {
    :bakery => last == front and people[front].side == side
    :post_office => last == min(front + 1, people.size - 1)
    :pharmacy | :station => last == front
    :box_office => people[last].side == side and every at in front..last { people[at].side != side }
  }
}

spec fn bag_after_advance(line: Line, owner: Side) -> Bag {
  bag = bag_of(line, owner)
  if line.counter is :station and bag is :left_at(_) { :gone } else { bag }
}

spec fn may_swap(line: Line, side: Side, from: Int, to: Int) -> Bool {
  line.served <= to < from < line.people.size
    and line.people[from].side == side
    and line.people[from].excuses > 0
    and is_partner(line, side, from, to)
    and every owner: Side { owner == side or not bag_stops(line, owner, from, to) }
}

spec fn is_partner(line: Line, side: Side, from: Int, to: Int) -> Bool {
  require 0 <= to < from < line.people.size

  people = line.people
  match line.counter {
    :bakery => to == from - 1
    :post_office => to == from - 2
    :pharmacy => people[to].side is none
      and every at in to + 1..from { people[at].side is not none }
    :box_office => is_opponent(people[to], side)
      and every at in to + 1..from { not is_opponent(people[at], side) }
    :station => if bag_of(line, side) is :left_at(bag) and line.served <= bag < from {
      to == bag
    } else {
      to == from - 1
    }
  }
}

spec fn bag_stops(line: Line, owner: Side, from: Int, to: Int) -> Bool {
  bag_of(line, owner) is :left_at(bag) and match line.counter {
    :bakery | :pharmacy => bag == to
    :post_office => bag == to or to < bag < from
    :box_office => bag == from
    :station => false
  }
}

// The client who moves up spends the excuse, and nobody but the two of them is touched.
spec fn swapped(people: [Person], from: Int, to: Int) -> [Person] {
  require 0 <= to < from < people.size and people[from].excuses > 0

  client = Person { ..people[from], excuses: people[from].excuses - 1 }
  people.with_item_at(from, people[to]).with_item_at(to, client)
}

spec fn may_leave_bag(line: Line, side: Side, place: Int) -> Bool {
  line.served <= place < line.people.size
    and bag_of(line, side) is :in_hand
    and (every owner: Side {
      if bag_of(line, owner) is :left_at(bag) { bag != place }
    })
    and match line.counter {
      :bakery | :post_office => line.people[place].side == side
      :pharmacy => line.people[place].side is none
      :box_office | :station => is_opponent(line.people[place], side)
    }
}

// The first `count` people are served, or everyone if none of the rest has an excuse.
spec fn has_served(line: Line, count: Int) -> Bool {
  require count >= 0

  is_contested = any at in count..line.people.size { line.people[at].excuses > 0 }
  line.served == if is_contested { count } else { line.people.size }
}

spec fn bag_of(line: Line, owner: Side) -> Bag {
  if owner is :you { line.bags.you } else { line.bags.rival }
}

spec fn is_opponent(person: Person, side: Side) -> Bool {
  person.side is some(theirs) and theirs != side
}

proof fn advances_by_the_book(line: Line, side: Side) {
  claim (line.after(side, :advance) is not none) == is_allowed(line, side, :advance)
  claim if line.after(side, :advance) is some(next) { is_outcome(line, side, :advance, next) }

  count = line.advance_count(side)
  prove if count > 0 { serves_through(line, side, line.served + count - 1) }
}

proof fn swaps_by_the_book(line: Line, side: Side, from: Place) {
  claim (line.after(side, :swap(from)) is not none) == is_allowed(line, side, :swap(from))
  claim if line.after(side, :swap(from)) is some(next) { is_outcome(line, side, :swap(from), next) }

  finds_the_partner(line, side, from)
}

proof fn finds_the_partner(line: Line, side: Side, from: Place) {
  claim every to in 0..line.people.size {
    may_swap(line, side, from, to) == (line.swap_target(side, from) == to)
  }
}

proof fn leaves_bags_by_the_book(line: Line, side: Side, place: Place) {
  claim (line.after(side, :bag(place)) is not none) == is_allowed(line, side, :bag(place))
  claim if line.after(side, :bag(place)) is some(next) { is_outcome(line, side, :bag(place), next) }
}
