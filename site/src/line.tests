import ./notation { line_of }

fn Line.then(self, side: Side, move: Move) -> Line { @after(side, move) else panic("not allowed") }

fn Line.order(self) -> List<Int> { @people.map(person => Int(person.ticket)) }

test "a swap trades two places and costs an excuse" {
  line = line_of(:bakery, "9s 5R! 2Y!!").then(:you, :swap(2))
  expect line.order() == [0, 2, 1] and line.people[1].excuses == 1
  expect line.lead(:you) == 3 and line.lead(:rival) == -3 and line.earned(:you) == 0
}

test "only a side's own waiting client can swap, and only with an excuse" {
  line = line_of(:bakery, "9Y! 5R! 3Y 2s 1Y!")
  for place in [0, 1, 2, 3, 5] { expect line.after(:you, :swap(place)) is none }
  expect line.then(:you, :advance).after(:rival, :swap(1)) is none
}

test "each counter advances by its own rule" {
  counts = Counter.all.map(counter => {
    line = line_of(counter, "9R 7s 5Y! 1R!")
    (line.advance_count(:you), line.advance_count(:rival))
  })

  expect counts == [(0, 1), (2, 2), (1, 1), (3, 1), (1, 1)]
  expect line_of(:box_office, "9s 5R!").after(:you, :advance) is none
  expect line_of(:post_office, "9Y!").advance_count(:you) == 1
}

test "each counter swaps by its own rule" {
  expect line_of(:bakery, "9s 7s 5R 1Y!").swap_target(:you, 3) == 2
  expect line_of(:post_office, "9s 7s 5R 1Y!").swap_target(:you, 3) == 1
  expect line_of(:post_office, "9s 1Y!").swap_target(:you, 1) is none
  expect line_of(:pharmacy, "9s 7s 5R 3Y 1Y!").swap_target(:you, 4) == 1
  expect line_of(:box_office, "9R 7R 5s 3Y 1Y!").swap_target(:you, 4) == 1
  expect line_of(:station, "9R 7s 5R 1Y!").swap_target(:you, 3) == 2
}

test "each counter has its own places for a bag" {
  places = Counter.all.map(counter => {
    [0, 1, 2].filter(place => line_of(counter, "9Y 5s 1R!").after(:you, :bag(place)) is not none)
  })

  expect places == [[0], [0], [1], [2], [2]]
}

test "a bag guards a place at the bakery, against the other side alone" {
  expect line_of(:bakery, "9Y 5R!").then(:you, :bag(0)).swap_target(:rival, 1) is none
  expect line_of(:bakery, "9Y 5Y!").then(:you, :bag(0)).swap_target(:you, 1) == 0
}

test "a bag at the post office can't be jumped over or landed on" {
  line = line_of(:post_office, "9Y 7Y 5Y 1R!")
  expect [0, 1, 2].map(at => line.then(:you, :bag(at)).swap_target(:rival, 3)) == [1, none, none]
}

test "a bag books a stranger at the pharmacy" {
  line = line_of(:pharmacy, "9s 7s 5R! 1Y!").then(:you, :bag(1))
  expect line.swap_target(:rival, 2) is none and line.swap_target(:you, 3) == 1
  expect line.after(:rival, :bag(1)) is none and line.after(:you, :bag(0)) is none
}

test "a bag pins a client at the box office" {
  line = line_of(:box_office, "9Y 5R! 1R!").then(:you, :bag(1))
  expect line.swap_target(:rival, 1) is none and line.swap_target(:rival, 2) == 0
}

test "a client at the station jumps to their bag, unless it's been cleared away" {
  line = line_of(:station, "9s 7R 5s 1Y!").then(:you, :bag(1))
  expect line.swap_target(:you, 3) == 1
  cleared = line.then(:rival, :advance)
  expect cleared.swap_target(:you, 3) == 2
  expect cleared.bags == BySide { you: :gone, rival: :in_hand }
}

test "tips are paid as people are served, and the last excuse closes the line" {
  line = line_of(:pharmacy, "9R 7s 5R 1Y!").then(:you, :advance)
  expect (line.earned(:you), line.earned(:rival), line.is_closed()) == (0, 9, false)
  last = line.then(:you, :swap(3))
  expect (last.earned(:you), last.earned(:rival), last.is_closed()) == (7, 14, true)
  expect last.after(:rival, :advance) is none
}
