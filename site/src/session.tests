import test_tabs { css, open_tab, wait }
import ./page_helpers { follow_the_solver, open_drill, take_turns }

with test_tabs

test "a new game takes the chosen day and rival, and the old rival doesn't answer in it" {
  tab = open_tab("/")
  first_day = tab.texts(css(".place"))
  tab.click("Advance to serve Ada")
  tab.click("New game")
  tab.click("Gus grabs the biggest tip")
  tab.click("Start")
  wait(3s)
  expect tab.is_visible("Day 2, against Gus, who grabs the biggest tip")
  expect tab.texts(css(".place")) != first_day
  expect tab.texts(css(".scores dd")) == ["0", "0"] and tab.count(css(".flag.rival")) == 0
}

test "a new game needs a proper day, and canceling changes nothing" {
  tab = open_tab("/")
  tab.click("New game")
  tab.click("Gus grabs the biggest tip")
  tab.type(css("[inputmode]"), each("", "0", "soon"))
  expect tab.is_disabled("Start")
  tab.click("Cancel")
  expect tab.is_visible("Day 1, against Juno, who answers every threat")
}

test "a bad day's number gets a sentence, which goes once the number is mended" {
  tab = open_tab("/")
  tab.click("New game")
  tab.type(css("[inputmode]"), each("", "0", "x", "-3", "1.5", "{Int.max_value()}0"))
  expect tab.texts(css("dialog [role=alert]"))
    == ["That has to be a whole number, from 1 to about nine quintillion."]
  tab.type(css("[inputmode]"), "7")
  expect tab.count(css("dialog [role=alert]")) == 0 and tab.is_enabled("Start")
}

test "a reload keeps the game, even while the rival is thinking, and keeps an undo" {
  tab = open_tab("/")
  tab.click("Advance to serve Ada")
  tab.reload()
  expect tab.texts(css(".scores dd")) == ["13", "0"]
  wait(2s)
  expect tab.is_visible("Your turn.")
  answered = tab.texts(css("main"))
  tab.reload()
  expect tab.texts(css("main")) == answered
  tab.click("Undo")
  tab.reload()
  expect tab.texts(css(".scores dd")) == ["0", "0"]
}

test "two tabs share one game, and the rival answers each turn once" {
  (first, second) = (open_tab("/"), open_tab("/"))
  first.click("Advance to serve Ada")
  wait(3s)
  second.click("Advance to serve Gia and Hal")
  wait(3s)
  expect first.texts(css(".scene")) == second.texts(css(".scene"))
  expect first.texts(css(".scores dd")) == ["23", "15"] and first.is_visible("Your turn.")
}

test "a drill, even one that's won, leaves the saved day and the passed lessons alone" {
  set_time_limit(120s)
  tab = open_tab("/")

  // The rival is still thinking when the drill opens.
  tab.click("Advance to serve Ada")
  before = tab.stored(:local, "day")
  take_turns(tab, ["Drills"])
  open_drill(tab, 4)
  tab.press("u")
  take_turns(tab, ["Leave a bag by Bea", "Play it out", "Undo", "Advice"])
  follow_the_solver(tab)
  expect tab.is_visible("You win by 6")
  expect tab.stored(:local, "day") == before and tab.stored(:local, "lessons") is none
  take_turns(tab, ["Back to day 1"])
  expect tab.is_visible("Day 1, against Juno, who answers every threat")
  expect tab.texts(css(".scores dd"))[0] == "13" and tab.is_visible("Juno moved here")
}

test "a drill stays as it is while another tab plays the day, and then gives way to that day" {
  set_time_limit(120s)
  (drilling, playing) = (open_tab("/"), open_tab("/"))
  drilling.click("Drills")
  stages: List<Str> = ["Wait", "Play it out"]
  take_turns(drilling, stages[..each(0, 1, 2)])
  before = drilling.texts(css("main"))
  take_turns(playing, ["Advance to serve Ada"])
  expect drilling.texts(css("main")) == before
  drilling.click("Back to day 1")
  expect drilling.texts(css(".scene, .scoreboard")) == playing.texts(css(".scene, .scoreboard"))
}

// The turns of a whole game as the first release saved them, with every kind of move in every line.
const old_turns: [u8] = embed "golden/turns.json"

test "an old save replays as the game that it was" {
  set_time_limit(120s)
  tab = open_tab("/")

  // JavaScript's own numbers would round this day to its neighbor.
  fields = `"day":"9007199254740993","rival":"steady","turns":`
  tab.store(:local, "day", "\{{fields}{old_turns.utf8_lossy()}\}")
  tab.reload()
  expect tab.is_visible("Day 9007199254740993, against Stella, who follows the gauges")
  expect tab.texts(css(".scores dd")) == ["75", "72"]
  expect tab.is_visible("Your forecast lead over 32 turns")
}

test "a damaged save gives a fresh game" {
  tab = open_tab("/")
  tab.click("Advance to serve Ada")
  text = tab.stored(:local, "day") else ""
  tab.store(:local, "day", each("nonsense", text.replace("0", "7"), text.replace("1", "-1")))
  tab.reload()
  expect tab.texts(css(".scores dd")) == ["0", "0"] and tab.is_disabled("Undo")
}

test "with the storage full, a new game still starts and can be played" {
  tab = open_tab("/")
  tab.set_storage_full(true)
  page_helpers.start_day(tab, 5)
  take_turns(tab, ["Wait"])
  expect tab.is_visible("Day 5, against Juno, who answers every threat")
    and tab.is_visible("Your turn.")
}
