// Plays the same session in two browsers, and flips the switch in just one. The other's gauges say
// what the order should be, and all else has to be the same in both.
import random
import test_tabs { BrowserTab, css, open_tab, wait }
import ./page_helpers {
  listed, move_buttons, open_drill, order_switch, shops, start_day, turn_sorting_on,
}

with test_tabs

type Deed =
  | play(choice: Int)
  | pause
  | undo
  | finish
  | retry
  | new_game(day: Int)
  | lesson(number: Int)
  | drill
  | play_out
  | back
  | reload

fn shops_in(tab: BrowserTab) -> List<Text> { shops.filter(shop => tab.count(css(".{shop}")) > 0) }

// The lines' names, in the order that the words on their gauges call for.
fn by_readings(tab: BrowserTab) -> Text {
  if tab.count(css(".cover")) > 0 { return listed(tab) }
  var urgent = List<(F64, Text)>()
  var to_collect = List<Text>(), settled = List<Text>(), closed = List<Text>()
  for shop in shops_in(tab) {
    [name, reading, note] = tab.texts(css(".{shop} :is(h2, .urgency, .urgency + small)"))
      else panic("that line has no gauge")
    if reading == "Closed" {
      closed.push(name)
    } else if reading == "Settled" {
      if note == "no hurry" { settled.push(name) } else { to_collect.push(name) }
    } else {
      urgency = reading.strip_prefix("≈ ")?.to_float() else panic("that isn't a reading")
      urgent.insert(urgent.count(((other, _)) => other >= urgency), (urgency, name))
    }
  }

  (urgent.map(((_, name)) => name) + to_collect + settled + closed).join(", ")
}

fn is_thinking(tab: BrowserTab) -> Bool { tab.has_text(css(".news"), "is thinking") }

// Returns whether a game was opened.
fn act(tabs: [BrowserTab], deed: Deed) -> Bool {
  shown = tabs[0]
  match deed {
    :play(choice) => {
      moves = move_buttons(shown).filter(move => shown.is_enabled(move))
      if not moves.is_empty() { press(tabs, moves[choice % moves.size]) }
    }
    :pause => wait(2s)
    :undo => for tab in tabs { tab.press("u") }
    :finish => while shown.count(css(".review, .ruling")) == 0 {
      for tab in tabs { tab.press("w") }
      wait(2s)
    }
    :retry => if shown.texts(css(".slip button")).first() is some(label) { press(tabs, label) }
    :new_game(day) => for tab in tabs { start_day(tab, day) }
    :lesson(number) => {
      if shown.count(css(".lesson")) == 0 {
        _ = act(tabs, :back)
        press(tabs, "Lessons")
      }

      press(tabs, "Lesson {number}")
    }
    :drill => for tab in tabs { open_drill(tab, 4) }
    :play_out => if shown.is_visible("Play it out") { press(tabs, "Play it out") }
    :back => {
      label = shown.texts(css(".masthead button")).first_where(it => it.starts_with("Back to"))
      press(tabs, label else return false)
    }
    :reload => for tab in tabs { tab.reload() }
  }

  deed is :new_game(_) | :lesson(_) | :drill | :back | :reload
}

fn press(tabs: [BrowserTab], target: Str) {
  for tab in tabs { tab.click(target) }
}

fn expect_same_game(tab: BrowserTab, plain: BrowserTab) {
  for shop in shops {
    expect tab.texts(css(".line.{shop}")) == plain.texts(css(".line.{shop}"))
  }

  panels = css(".scoreboard, .coach, .review, .call")
  expect tab.texts(panels) == plain.texts(panels)
  for key in ["day", "lessons", "drills"] {
    expect tab.stored(:local, key) == plain.stored(:local, key)
  }
}

// Each game opens, and has a few turns before it's finished and retried.
fn draw_deeds(edit generator: random.Rng) -> List<Deed> {
  var openings: List<Deed> = [
    :new_game(generator.below(80) + 1),
    :lesson(generator.below(5) + 1),
    :drill,
    :back,
  ]
  generator.shuffle(edit openings)
  var deeds = List<Deed>()
  for opening in openings {
    deeds.push(opening)
    for _ in 0..3 {
      deeds.append([:play(generator.below(100)), :play_out])
      deeds.push([Deed.pause, :pause, :pause, :undo][generator.below(4)])
    }

    deeds.append([:finish, :retry, :play(generator.below(100))])
  }

  deeds.insert(generator.below(deeds.size), :reload)
  deeds
}

// A session takes seconds, so this has a few long ones in place of hundreds of generated ones.
test "whatever you do, the switch sets the order when it should, and changes nothing else" {
  set_time_limit(240s)
  var generator = random.new(each(1..=3))
  (tab, plain) = (open_tab("/"), open_tab("/", browser: "other"))
  turn_sorting_on(tab)
  var is_on = true, order = by_readings(plain), times_held = 0
  for deed in draw_deeds(edit generator) {
    has_opened = act([plain, tab], deed)
    is_flipped = generator.below(if is_on { 8 } else { 2 }) == 0
    if is_flipped {
      tab.click(order_switch)
      is_on = not is_on
    }

    // A gauge would preview any button that has come under the mouse.
    for either in [plain, tab] { either.hover(css("h1")) }
    if has_opened or is_flipped or not is_thinking(plain) { order = by_readings(plain) }
    if is_on and order != by_readings(plain) { times_held += 1 }
    expect listed(tab) == if is_on { order } else { listed(plain) }
    expect_same_game(tab, plain)
  }

  expect times_held > 0
}
