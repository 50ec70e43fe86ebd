// Drives two tabs beside a plain model of their games. After every step, each tab has to show the
// model's game, and the coach's advice about that very game.
import random
import test_tabs { BrowserTab, css, open_tab, wait }
import ./advice { estimate, reason_for, work_out }
import ./coach_words { explain, forecast }
import ./days { deal }
import ./lessons { Lesson }
import ./page_helpers { start_day }
import ./position { Position }
import ./rivals { Rival }
import ./rule_helpers { legal_turns }
import ./words { move_label }
import ./views/scene { describe }

with test_tabs

type Which = first | second
type Deed = solve | play(choice: u8) | undo | retry | lesson(Lesson) | back | new_game | reload

// Every game since the start, each with the turn that led to it.
type Trail { games: List<(Game, Turn?)>, rival: Rival }

fn Trail.game(self) -> Game { @games[@games.size - 1].0 }

fn Trail.last(self) -> Turn? { @games[@games.size - 1].1 }

fn Trail.add(edit self, turn: Turn) {
  @games.push((@game().after(turn) else panic("that turn isn't allowed"), turn))
}

type Seat { tab: BrowserTab, lesson: Trail? = none, asked: Game? = none }
type Model { seats: List<Seat>, day_number: Int, day: Trail }

fn Model.trail(self, which: Which) -> edit Trail {
  if edit @seats[Int(which)].lesson is some(trail) { trail } else { @day }
}

fn new_day(number: Int) -> Trail { Trail { games: [(deal(number), none)], rival: :jumpy } }

fn Model.act(edit self, which: Which, deed: Deed) {
  at = Int(which)
  (tab, game) = (@seats[at].tab, @trail(which).game())
  match deed {
    :solve => {
      tab.press("s")
      tab.press("m")
      @seats[at].asked = game
    }
    :play(choice) => if not game.is_over() { play(tab, edit @trail(which), choice) }
    :undo => {
      tab.press("u")
      edit games = @trail(which).games
      yours = games[..games.size - 1].find_last_where(((earlier, _)) => earlier.mover is :you)
      if yours is some(count) { games.truncate(count + 1) }
    }
    :retry => if tab.texts(css(".slip button")).first() is some(label) {
      tab.click(label)
      number = label.strip_prefix("Retry turn ")?.to_int() else panic("that isn't a retry")
      @trail(which).games.truncate(number)
    }
    :lesson(lesson) => {
      if @seats[at].lesson is none { tab.click("Lessons") }
      tab.click("Lesson {Int(lesson) + 1}")
      if not tab.is_checked("Advice") { tab.click("Advice") }
      @seats[at].lesson = Trail { games: [(lesson.start(), none)], rival: :perfect }
      if lesson.rivals_opening() is some(turn) { @trail(which).add(turn) }
    }
    :back => if @seats[at].lesson.take() is not none { tab.click("Back to day {@day_number}") }
    :new_game => {
      @day_number += 1
      start_day(tab, @day_number)
      @day = new_day(@day_number)
      @seats[at].lesson = none
    }
    :reload => {
      tab.reload()
      @seats[at] = Seat { tab }
    }
  }

  wait(2s)
}

fn play(tab: BrowserTab, edit trail: Trail, choice: u8) {
  turns = legal_turns(trail.game())
  turn = turns[choice % turns.size]
  match turn {
    :wait => tab.press("w")
    :act(at, move) => tab.click(move_label(trail.game().lines[at], move))
  }

  trail.add(turn)
  if not trail.game().is_over() {
    trail.add(trail.rival.choose(Position(trail.game()), trail.last()))
  }
}

// Returns the label on the tab's advice.
fn check_screen(seat: Seat, trail: Trail) -> Text {
  (tab, game) = (seat.tab, trail.game())
  expect tab.texts(css(".scores dd")) == ["{game.score(:you)}", "{game.score(:rival)}"]
  for line in game.lines {
    expect tab.attribute(css(".{line.counter.name} .scene"), "aria-label") == describe(line)
  }

  if game.is_over() {
    expect tab.count(css(".advice, .advised, .suggested")) == 0
    return "Over"
  }

  position = Position(game)
  expected = if seat.asked == game { work_out(position) } else { estimate(position) }
  remark = explain(position, reason_for(position, expected.turn(), trail.last()), trail.rival.title)
  expect tab.texts(css(".advice h3, .advice .certainty")) == [remark.headline, expected.label()]
  expect tab.texts(css(".advice p"))[0] == "{remark.detail} {forecast(expected)}"
  expect tab.count(css(".advised")) == if expected.turn() is :wait { 0 } else { 1 }
  if expected.turn() is :act(at, move) {
    line = game.lines[at]
    expect tab.texts(css(".{line.counter.name} .advised")) == ["{expected.label()}: play here"]
    if seat.asked == game {
      expect tab.attribute(css(".suggested"), "aria-label") == move_label(line, move)
    } else {
      expect tab.count(css(".suggested")) == 0
    }
  }

  expected.label()
}

// Returns the labels that the first tab showed, one for each deed.
fn labels_through(deeds: [(Which, Deed)]) -> Text {
  seats = Which.all.map(_ => Seat { tab: open_tab("/") })
  var model = Model { seats, day_number: 1, day: new_day(1) }, labels = List<Text>()
  for (which, deed) in deeds {
    model.act(which, deed)
    labels.push(check_screen(model.seats[0], model.trail(:first)))
    _ = check_screen(model.seats[1], model.trail(:second))
  }

  labels.join(" ")
}

fn labels_in_one_tab(deeds: [Deed]) -> Text {
  labels_through(deeds.map(deed => (Which.first, deed)))
}

test "solved advice doesn't outlast an undo, but comes back with its own game" {
  set_time_limit(120s)
  expect labels_in_one_tab([:play(1), :solve, :undo, :solve, :play(2), :undo])
    == "Estimate Solved Estimate Solved Estimate Solved"
}

test "solved advice doesn't outlast a retry" {
  set_time_limit(120s)
  expect labels_in_one_tab([
    :lesson(:biggest_fight), :play(2), :play(0), :play(0), :solve, :play(0), :retry, :solve,
  ]) == "Estimate Estimate Estimate Estimate Solved Over Estimate Solved"
}

test "solved advice isn't carried into a lesson, out of one, or into a new game" {
  set_time_limit(120s)
  expect labels_in_one_tab([
    :solve, :lesson(:real_threat), :solve, :lesson(:small_threat), :solve, :back, :solve, :new_game,
  ]) == "Solved Estimate Solved Estimate Solved Estimate Solved Estimate"
}

test "solved advice doesn't outlast what another tab does to the game" {
  set_time_limit(120s)
  deed = each(Deed.play(2), Deed.undo, Deed.new_game)
  expect labels_through([(:first, :play(1)), (:first, :solve), (:second, deed), (:first, :solve)])
    == "Estimate Solved Estimate Solved"
}

test "a lesson keeps its solved advice while another tab plays the day" {
  set_time_limit(120s)
  expect labels_through([
    (:first, :lesson(:forcing_move)), (:first, :solve), (:second, :play(1)), (:first, :back),
  ]) == "Estimate Solved Solved Estimate"
}

// A session takes seconds, so this has a few long ones in place of hundreds of generated ones.
test "whatever two tabs do, each one's advice is about the game that it shows" {
  set_time_limit(120s)
  var generator = random.new(each(1..=4))
  var deeds = List<(Which, Deed)>()
  for which in Which.all {
    lesson = Lesson.all[generator.below(Lesson.all.size)]
    for deed in [Deed.undo, :retry, :lesson(lesson), :back, :new_game, :reload] {
      deeds.push((which, deed))
    }

    for _ in 0..3 {
      deeds.push((which, :solve))
      deeds.push((which, :play(u8(generator.below(256)))))
    }
  }

  generator.shuffle(edit deeds)
  expect labels_through(deeds).contains("Solved")
}
