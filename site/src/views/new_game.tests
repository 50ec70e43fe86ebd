import test_tabs { BrowserTab, css, open_tab }
import ../page_helpers { start_day, take_turns }

with test_tabs

fn offered_day(tab: BrowserTab) -> Text {
  tab.click("New game")
  day = tab.value(css("[inputmode]"))
  tab.click("Cancel")
  day
}

test "New game offers the next day once this one has begun, and day 1 after the very last" {
  set_time_limit(120s)
  tab = open_tab("/")
  expect offered_day(tab) == "1"
  take_turns(tab, ["Advance to serve Ada"])
  expect offered_day(tab) == "2"
  tab.click("Undo")
  expect offered_day(tab) == "1"
  start_day(tab, Int.max_value())
  expect offered_day(tab) == "9223372036854775807"
  take_turns(tab, ["Wait"])
  expect offered_day(tab) == "1"
}
