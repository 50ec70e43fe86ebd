import test_tabs { css, open_tab, wait }
import ./page_helpers { follow_the_solver, open_drill, take_turns }

with test_tabs

test "undo restores the start, whether or not the rival has answered" {
  tab = open_tab("/")

  // Pressing a move points at its line, and the close-up stays there after an undo.
  tab.click("Bakery close-up")
  start = tab.texts(css("main"))
  tab.click("Advance to serve Ada")
  wait(each(300ms, 3s))
  tab.click("Undo")
  wait(3s)
  expect tab.texts(css("main")) == start and tab.is_disabled("Undo")
}

test "each undo takes back just one of your turns, with its mark" {
  tab = open_tab("/")
  var screens = List<List<Text>>()
  for label in ["Advance to serve Ada", "Advance to serve Gia and Hal", "Wait"] {
    screens.push(tab.texts(css(".street, .scoreboard, .coach")))
    take_turns(tab, [label])
  }

  for screen in reverse screens {
    tab.click("Undo")
    expect tab.texts(css(".street, .scoreboard, .coach")) == screen
  }
}

test "a reload keeps the game, even while the rival is thinking, and keeps an undo" {
  tab = open_tab("/")
  tab.click("Advance to serve Ada")
  tab.reload()
  expect tab.texts(css(".scores dd")) == ["13", "0"]
  wait(2s)
  expect tab.is_visible("Your turn.")
  answered = tab.texts(css("main"))
  tab.reload()
  expect tab.texts(css("main")) == answered
  tab.click("Undo")
  tab.reload()
  expect tab.texts(css(".scores dd")) == ["0", "0"]
}

test "the day's game is still there after a lesson" {
  tab = open_tab("/")
  tab.click("Advance to serve Gia and Hal")
  tab.click("Station close-up")
  tab.click("Lessons")
  expect tab.texts(css(".close-up h2")) == ["Bakery"]
  tab.click("Swap Ben with Ada")
  tab.click("Back to day 1")
  expect tab.texts(css(".scores dd")) == ["10", "15"]
  wait(2s)
  expect tab.is_visible("Juno moved here")
}

test "a drill, even one that's won, leaves the saved day and the passed lessons alone" {
  set_time_limit(120s)
  tab = open_tab("/")

  // The rival is still thinking when the drill opens.
  tab.click("Advance to serve Ada")
  before = tab.stored(:local, "day")
  take_turns(tab, ["Drills"])
  open_drill(tab, 4)
  tab.press("u")
  take_turns(tab, ["Leave a bag by Bea", "Play it out", "Undo", "Advice"])
  follow_the_solver(tab)
  expect tab.is_visible("You win by 6")
  expect tab.stored(:local, "day") == before and tab.stored(:local, "lessons") is none
  take_turns(tab, ["Back to day 1"])
  expect tab.is_visible("Day 1, against Juno, who answers every threat")
  expect tab.texts(css(".scores dd"))[0] == "13" and tab.is_visible("Juno moved here")
}

test "a drill stays as it is while another tab plays the day, and then gives way to that day" {
  set_time_limit(120s)
  (drilling, playing) = (open_tab("/"), open_tab("/"))
  drilling.click("Drills")
  stages: List<Str> = ["Wait", "Play it out"]
  take_turns(drilling, stages[..each(0, 1, 2)])
  before = drilling.texts(css("main"))
  take_turns(playing, ["Advance to serve Ada"])
  expect drilling.texts(css("main")) == before
  drilling.click("Back to day 1")
  expect drilling.texts(css(".scene, .scoreboard")) == playing.texts(css(".scene, .scoreboard"))
}

// The turns of a whole game as the first release saved them, with every kind of move in every line.
const old_turns: [u8] = embed "golden/turns.json"

test "an old save replays as the game that it was" {
  set_time_limit(120s)
  tab = open_tab("/")

  // JavaScript's own numbers would round this day to its neighbor.
  fields = `"day":"9007199254740993","rival":"steady","turns":`
  tab.store(:local, "day", "\{{fields}{old_turns.utf8_lossy()}\}")
  tab.reload()
  expect tab.is_visible("Day 9007199254740993, against Stella, who follows the gauges")
  expect tab.texts(css(".scores dd")) == ["75", "72"]
  expect tab.is_visible("Your forecast lead over 32 turns")
}

test "a damaged save gives a fresh game" {
  tab = open_tab("/")
  tab.click("Advance to serve Ada")
  text = tab.stored(:local, "day") else ""
  tab.store(:local, "day", each("nonsense", text.replace("0", "7"), text.replace("1", "-1")))
  tab.reload()
  expect tab.texts(css(".scores dd")) == ["0", "0"] and tab.is_disabled("Undo")
}

test "with the storage full, a new game still starts and can be played" {
  tab = open_tab("/")
  tab.set_storage_full(true)
  page_helpers.start_day(tab, 5)
  take_turns(tab, ["Wait"])
  expect tab.is_visible("Day 5, against Juno, who answers every threat")
    and tab.is_visible("Your turn.")
}
