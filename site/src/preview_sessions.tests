// Points, presses and undoes at random. After every step, each line has to preview the move of a
// button that you're on, as the rules work it out in the saved game, or none if you're on none.
import json { Json }
import random
import test_tabs { BrowserTab, css, wait }
import ./days { deal }
import ./game { Game, Turn }
import ./history { replay }
import ./line { Line, Move, move_count, move_numbered }
import ./page_helpers { move_buttons, open_window, preview_in, start_day, turn_sorting_on }
import ./solved { solve }
import ./words { coins, move_label }

with test_tabs

type Deed = point | leave | press | tab_past | enter | undo | pause

data Saved { day: Int, turns: List<Turn> }
Saved is Json

fn saved_game(tab: BrowserTab) -> Game {
  saved = json.decode<Saved>(tab.stored(:local, "day") else "") catch _ { panic("a bad save") }
  replay(deal(saved.day), saved.turns).now.game
}

// What the gauge reads, and how many people are lit up.
fn right_preview(line: Line, move: Move?) -> (Text, Int) {
  now = solve(line).heat.urgency()
  plain = if line.is_closed() { "Closed" } else if now == 0 { "Settled" } else { "≈ {coins(now)}" }
  made = move else return (plain, 0)
  after = solve(line.after(:you, made) else panic("that move isn't allowed")).heat.urgency()
  lit = match made {
    :advance => line.advance_count(:you)
    :swap(_) => 2
    :bag(_) => 1
  }

  (if now + after == 0 { "Settled" } else { "{coins(now)} → {coins(after)}" }, lit)
}

// The moves in a line whose buttons the browser says are in one of these states.
fn moves_matching(tab: BrowserTab, line: Line, states: [Text]) -> List<Move> {
  labels = states.filter_map(state => {
    button = css(".{line.counter.name} .move:{state}")
    if tab.count(button) == 0 { none } else { tab.attribute(button, "aria-label") }
  })

  List
    .filled_by(move_count, number => move_numbered(number))
    .filter(move => line.after(:you, move) is not none and labels.has(move_label(line, move)))
}

// Returns how many lines have a preview.
fn expect_previews(tab: BrowserTab, states: [Text]) -> Int {
  game = saved_game(tab)
  var previewed = 0
  for line in game.lines {
    shown = preview_in(tab, line.counter.name)
    moves = if game.mover is :you { moves_matching(tab, line, states) } else { List<Move>() }
    if moves.is_empty() {
      expect shown == right_preview(line, none)
    } else {
      expect moves.map(move => right_preview(line, move)).has(shown)
      previewed += 1
    }
  }

  previewed
}

test "whatever you do, just the buttons that you're on are previewed, in the lines as they stand" {
  set_time_limit(240s)
  (day, has_mouse, is_sorted) = each((1, true, false), (27, true, true), (11, false, true))
  var generator = random.new(day)
  tab = open_window(1280, 1000)
  start_day(tab, day)
  if is_sorted { turn_sorting_on(tab) }
  tab.hover(css("h1"))
  var is_focused_by_key = false, previews = 0
  for _ in 0..80 {
    // Staying near the top makes the mouse, the focus and the rival meet in one line.
    targets = move_buttons(tab) + [css(".line.bakery")]
    button = targets[generator.below(if generator.below(3) == 0 { 20 } else { 4 }) % targets.size]
    deed = Deed.all[generator.below(Deed.all.size)]
    match deed {
      :point => if has_mouse { tab.hover(button) }
      :leave => tab.hover(css("h1"))
      :press => if has_mouse { tab.click(button) } else { tab.tap(button) }
      :tab_past => tab.press_in(button, "tab")
      :enter => tab.press_in(button, "enter")
      :undo => tab.press("u")
      :pause => wait(1s)
    }

    if deed is :press | :tab_past | :enter { is_focused_by_key = deed is not :press }
    wait(600ms)
    var states = List<Text>()
    if has_mouse { states.push("hover") }
    if is_focused_by_key { states.push("focus") }
    previews += expect_previews(tab, states)
  }

  expect previews > 15
}
