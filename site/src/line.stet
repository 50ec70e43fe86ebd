// One line of people at one counter, and the moves that can be made in it.
import json { Json }
import ./counter { Counter }
import ./side { BySide, Side }

pub const max_people = 6

// Places are numbered from the front of the line as it opened, and keep their numbers as it moves.
pub type Place = Int where 0 <= it < max_people

// A stranger has no side. The ticket tells the people in a line apart.
pub data Person { ticket: Place, side: Side?, excuses: u8 }

pub type Bag = in_hand | left_at(Place) | gone
pub type Move = advance | swap(Place) | bag(Place)
pub Move is Json

pub const move_count = 1 + 2 * max_people

// Numbers the moves from 0, so that a loop can try all of them.
pub fn move_numbered(number: Int) -> Move {
  require 0 <= number < move_count

  if number == 0 { return :advance }
  if number <= max_people { :swap(number - 1) } else { :bag(number - 1 - max_people) }
}

pub fn Move.number(self) -> Int {
  claim 0 <= result < move_count and move_numbered(result) == self

  match self {
    :advance => 0
    :swap(place) => 1 + place
    :bag(place) => 1 + max_people + place
  }
}

// Whoever is served in a place pays its tip to their side. The first `served` people have been.
pub type Line {
  pub readonly counter: Counter,
  pub readonly tips: List<u8>,
  pub readonly people: List<Person>,
  pub readonly served: Size = 0,
  pub readonly bags: BySide<Bag> = BySide { you: :in_hand, rival: :in_hand },
}
  claim @served <= @people.size <= max_people and @tips.size == @people.size
  claim have_own_tickets(@people)

spec fn have_own_tickets(people: [Person]) -> Bool {
  every later, person in people {
    every earlier in 0..later { people[earlier].ticket != person.ticket }
  }
}

pub fn Line.new(counter: Counter, take tips: List<u8>, take people: List<Person>) -> Line {
  require tips.size == people.size and people.size <= max_people
  require every place, person in people { person.ticket == place }

  Line { counter, tips, people }
}

pub fn Line.is_closed(self) -> Bool { @served == @people.size }

pub fn Line.is_waiting(self, place: Int) -> Bool { @served <= place < @people.size }

// Where a side's bag stands. A bag leaves the line when its place is served.
pub fn Line.bag_place(self, side: Side) -> Place? {
  if @bags.of_side(side) is :left_at(place) and @is_waiting(place) { place } else { none }
}

// How many people are served if this side advances the line. It's 0 if they may not.
pub fn Line.advance_count(self, side: Side) -> Size {
  claim @served + result <= @people.size

  waiting = @people[@served..]
  first = waiting.first() else return 0
  match @counter.advance {
    :own_client => if first.side == side { 1 } else { 0 }
    :first_two => min(2, waiting.size)
    :anyone | :anyone_and_clear_bags => 1
    :up_to_own_client => 1 + (waiting.find_where(person => person.side == side) else return 0)
  }
}

// The place that this side's client would reach by swapping, or none if they may not swap.
pub fn Line.swap_target(self, side: Side, from: Place) -> Place? {
  claim if result is some(to) {
    @served <= to < from < @people.size and @people[from].side == side and @people[from].excuses > 0
  }

  if not @is_waiting(from) { return none }
  if @people[from].side != side or @people[from].excuses == 0 { return none }
  to = try @place_wanted(side, from)
  if to < @served or @is_blocked(side, from, to) { none } else { to }
}

fn Line.place_wanted(self, side: Side, from: Place) -> Int? {
  require @is_waiting(from)

  ahead = @people[..from]
  match @counter.swap {
    :neighbor => from - 1
    :two_ahead => from - 2
    :nearest_stranger => try ahead.find_last_where(person => person.side is none)
    :nearest_opponent => try ahead.find_last_where(person => person.side == side.other())
    :bag_or_neighbor => min(@bag_place(side) else from, from - 1)
  }
}

// Whether the other side's bag is in the way of a swap.
fn Line.is_blocked(self, side: Side, from: Int, to: Int) -> Bool {
  bag = @bag_place(side.other()) else return false
  match @counter.bag {
    :guards_place | :books_stranger => bag == to
    :blocks_aisle => to <= bag < from
    :pins_opponent => bag == from
    :marks_opponent => false
  }
}

fn Line.can_leave_bag(self, side: Side, place: Place) -> Bool {
  if @bags.of_side(side) is not :in_hand or not @is_waiting(place) { return false }
  if @bag_place(side.other()) == place { return false }
  beside = @people[place].side
  match @counter.bag {
    :guards_place | :blocks_aisle => beside == side
    :books_stranger => beside is none
    :pins_opponent | :marks_opponent => beside == side.other()
  }
}

// The line after a move, or none if the move isn't allowed. The rulebook says just what it does.
pub fn Line.after(self, side: Side, move: Move) -> Line? {
  claim if result is some(next) { next.follows(self) and next.moves_left() < @moves_left() }

  var next = self
  match move {
    :advance => {
      count = @advance_count(side)
      if count == 0 { return none }
      next.served += count
      if @counter.advance is :anyone_and_clear_bags { next.clear_bags() }
    }
    :swap(from) => {
      to = try @swap_target(side, from)
      next.people[from].excuses -= 1
      next.people.swap(from, to)
    }
    :bag(place) => {
      if not @can_leave_bag(side, place) { return none }
      next.bags.of_side(side) = :left_at(place)
    }
  }

  // Without an excuse nobody can change places, so there's no reason to keep them waiting.
  if next.people[next.served..].any(person => person.excuses > 0) { next } else { next.closed() }
}

fn Line.clear_bags(edit self) {
  if @bags.you is :left_at(_) { @bags.you = :gone }
  if @bags.rival is :left_at(_) { @bags.rival = :gone }
}

// The line once everyone has been served in the order that they stand in.
pub fn Line.closed(self) -> Line {
  claim result.is_closed() and result.follows(self) and result.people == @people

  Line { ..self, served: @people.size }
}

// The tips that a side has been paid so far.
pub fn Line.earned(self, side: Side) -> Int { @tips_before(@served, side) }

// From one moment to a later one, a side is paid one tip for each of its clients who was served in
// between, and nothing else.
pub proof fn pays_once(earlier: Line, later: Line, side: Side) {
  require later.follows(earlier)

  spec newly_served = range_list(earlier.served, later.served)
  claim later.earned(side)
    == earlier.earned(side) + newly_served.sum(place => later.tip_for(side, place))
}

// How far ahead a side would be in this line if it closed now.
pub fn Line.lead(self, side: Side) -> Int {
  @tips_before(@people.size, side) - @tips_before(@people.size, side.other())
}

fn Line.tips_before(self, end: Size, side: Side) -> Int {
  require end <= @people.size
  claim result == range_list(0, end).sum(place => @tip_for(side, place))
  claim 0 <= result <= 255 * end

  var total = 0
  for place in 0..end {
    if @people[place].side == side { total += @tips[place] }
  }

  total
}

pub spec fn Line.tip_for(self, side: Side, place: Int) -> Int {
  if 0 <= place < @people.size and @people[place].side == side { @tips[place] } else { 0 }
}

// Nobody joins, leaves or changes sides, and whoever has been served stays served, for the same
// tip.
pub spec fn Line.follows(self, earlier: Line) -> Bool {
  @counter == earlier.counter
    and @tips == earlier.tips
    and @served >= earlier.served
    and @people[..earlier.served] == earlier.people[..earlier.served]
    and is_permutation(@people.map(identity), earlier.people.map(identity))
}

spec fn identity(person: Person) -> (Place, Side?) { (person.ticket, person.side) }

// Every move uses up a person, an excuse or a bag, so this limits how long a line can go on.
pub spec fn Line.moves_left(self) -> Int {
  claim result >= 0

  bags = (if @bags.you is :in_hand { 1 } else { 0 }) + (if @bags.rival is :in_hand { 1 } else { 0 })
  @people.size - @served + @people.sum(person => Int(person.excuses)) + bags
}
