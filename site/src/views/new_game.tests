import test_tabs { BrowserTab, css, open_tab }
import ../page_helpers { start_day, take_turns }

with test_tabs

fn offered_day(tab: BrowserTab) -> Text {
  tab.click("New game")
  day = tab.value(css("[inputmode]"))
  tab.click("Cancel")
  day
}

test "New game offers the next day once this one has begun, and day 1 after the very last" {
  set_time_limit(120s)
  tab = open_tab("/")
  expect offered_day(tab) == "1"
  take_turns(tab, ["Advance to serve Ada"])
  expect offered_day(tab) == "2"
  tab.click("Undo")
  expect offered_day(tab) == "1"
  start_day(tab, Int.max_value())
  expect offered_day(tab) == "9223372036854775807"
  take_turns(tab, ["Wait"])
  expect offered_day(tab) == "1"
}

test "a new game needs a proper day, and canceling changes nothing" {
  tab = open_tab("/")
  tab.click("New game")
  tab.click("Gus grabs the biggest tip")
  tab.type(css("[inputmode]"), each("", "0", "soon"))
  expect tab.is_disabled("Start")
  tab.click("Cancel")
  expect tab.is_visible("Day 1, against Juno, who answers every threat")
}

test "a bad day's number gets a sentence, which goes once the number is mended" {
  tab = open_tab("/")
  tab.click("New game")
  tab.type(css("[inputmode]"), each("", "0", "x", "-3", "1.5", "{Int.max_value()}0"))
  expect tab.texts(css("dialog [role=alert]"))
    == ["That has to be a whole number, from 1 to about nine quintillion."]
  tab.type(css("[inputmode]"), "7")
  expect tab.count(css("dialog [role=alert]")) == 0 and tab.is_enabled("Start")
}
