// Draws one line: its shop on the left, and the people who are waiting outside.
import icons { Icon }
import ../counter { Counter }
import ../line { Line, Move, max_people }
import ../side { Side }
import ../signs { name_of }
import ./figures { Coin, Figure, Suitcase, side_class }

// The buttons under a scene are laid out in these proportions too, in moves.css.
const shop_width = 128
const place_width = 72
const scene_width = shop_width + max_people * place_width
const ground = 78
const door_x = 104

// People go in as they're served. When the line closes, they all come out in their final order.
fn count_inside(line: Line) -> Size {
  if line.is_closed() { 0 } else { line.served }
}

fn place_x(line: Line, place: Int) -> Int {
  if place < count_inside(line) { return door_x }
  shop_width + (place - count_inside(line)) * place_width + place_width / 2
}

pub view Scene(line: Line, preview: Move?) {
  <svg
    class="scene"
    class.closed={line.is_closed()}
    viewBox="0 0 {scene_width} 104"
    role="img"
    aria-label={describe(line)}
  >
    <rect class="pavement" y={ground} width={scene_width} height="27"/>
    <Shop line={line}/>
    if preview is some(move) and line.after(:you, move) is not none {
      <Preview line={line} move={move}/>
    }
    for place, tip in line.tips key place {
      <g
        class="place moving {side_class(line.people[place].side)}"
        class.inside={place < count_inside(line)}
        style.translate="{place_x(line, place) - 17}px {ground + 14}px"
      >
        <Coin tip={tip}/>
      </g>
    }
    // People are drawn in the order of their tickets, so that a swap slides them past each other.
    for ticket in 0..line.people.size {
      place = line.people.find_where(person => person.ticket == ticket) else continue
      <Queuer line={line} place={place}/>
    }
    for side in Side.all {
      place = line.bag_place(side) else continue
      <g class="bag moving {side.name}" style.translate="{place_x(line, place) - 23}px {ground}px">
        <Suitcase/>
      </g>
    }
  </svg>
}

// Lights up the people whom a move of yours would affect.
view Preview(line: Line, move: Move) {
  match move {
    :advance => for ahead in 0..line.advance_count(:you) {
      <Spotlight line={line} place={line.served + ahead}/>
    }
    :swap(from) => {
      to = line.swap_target(:you, from) else return
      (start, end) = (place_x(line, from) - 6, place_x(line, to) + 10)
      <Spotlight line={line} place={from}/>
      <Spotlight line={line} place={to}/>
      <path class="arrow" d="M{start} 16 C{start - 10} 0 {end + 16} 0 {end} 9 m4 -7 l-4 7 h8"/>
    }
    :bag(place) => {
      <Spotlight line={line} place={place}/>
      <g class="you" opacity="0.6" transform="translate({place_x(line, place) - 23} {ground})">
        <Suitcase/>
      </g>
    }
  }
}

view Spotlight(line: Line, place: Int) {
  <rect class="spotlight" x={place_x(line, place) - 33} y="3" width="66" height="101" rx="8"/>
}

view Queuer(line: Line, place: Size) {
  person = line.people[place]

  <g
    class="person moving {side_class(person.side)}"
    class.inside={place < count_inside(line)}
    style.translate="{place_x(line, place)}px {ground}px"
  >
    <Figure
      person={person}
      skin={(person.ticket + Int(line.counter)) % 4}
      is_leaving={line.is_closed()}
    />
    <text class="name" x="-4" y="18">{name_of(line.counter, person)}</text>
  </g>
}

// The shop's window shows the tips that have been paid, in the color of whoever got each.
view Shop(line: Line) {
  <g class="shop">
    <rect class="wall" x="6" y="6" width="118" height="72"/>
    <rect class="window" x="12" y="26" width="72" height="47" rx="2"/>
    <rect class="door" x="90" y="30" width="28" height="48" rx="2"/>
    <g class="emblem" transform="translate(95 42) scale(0.75)">
      <Icon name={emblem_of(line.counter)}/>
    </g>
    for stripe in 0..9 {
      <path
        class="awning"
        class.pale={stripe % 2 == 1}
        d="M{2 + stripe * 14} 6 h14 v13 a7 6 0 0 1 -14 0 Z"
      />
    }
    <rect class="awning" x="1" y="3" width="128" height="4" rx="2"/>
    for place in 0..line.served {
      <g
        class="paid {side_class(line.people[place].side)}"
        transform="translate({25 + place % 3 * 23} {39 + place / 3 * 22})"
      >
        <Coin tip={line.tips[place]}/>
      </g>
    }
  </g>
}

pub fn emblem_of(counter: Counter) -> icons.Drawing {
  match counter {
    :bakery => icons.croissant
    :post_office => icons.mail
    :pharmacy => icons.pill
    :box_office => icons.ticket
    :station => icons.train_front
  }
}

// Says in words what the scene shows.
pub fn describe(line: Line) -> Text {
  if line.is_closed() {
    return "All served: {line.earned(:you)} for you, {line.earned(:rival)} for your rival."
  }

  List
    .filled_by(line.people.size - line.served, at => describe_place(line, line.served + at))
    .join(" ")
}

fn describe_place(line: Line, place: Size) -> Text {
  person = line.people[place]
  role = match person.side {
    some(:you) => "your client"
    some(:rival) => "rival client"
    none => "stranger"
  }

  var facts: List<Text> = [name_of(line.counter, person), role, "tip {line.tips[place]}"]
  if person.excuses > 0 {
    facts.push(Int(person.excuses).with_noun("excuse", "excuses"))
  }

  if line.bag_place(:you) == place { facts.push("by your bag") }
  if line.bag_place(:rival) == place { facts.push("by your rival's bag") }
  "{facts.join(", ")}."
}
