// What the page says is at stake when the day ends.
import test_tabs { BrowserTab, css, open_tab }
import ./helpers { start_day, take_turns }

with test_tabs

// The words under each dial.
fn notes(tab: BrowserTab) -> List<Text> { tab.texts(css(".urgency + small")) }

// Juno has just waited, and every line is settled or closed.
fn late_on_day_27() -> BrowserTab {
  tab = open_tab("/")
  start_day(tab, 27)
  take_turns(tab, [
    "Advance to serve Abe", "Advance to serve Tess", "Swap Raj with Otto", "Swap Pia with Max",
    "Swap Eve with Finn", "Swap Kit with Ida", "Advance to serve Kit and Jo",
  ])
  tab
}

test "a settled line that still needs a move doesn't say that there's no hurry" {
  set_time_limit(120s)
  tab = late_on_day_27()
  expect tab.texts(css(".scores dd")) == ["72", "51"]
  expect tab.texts(css(".urgency")) == ["Closed", "Settled", "Closed", "Settled", "Settled"]
  expect notes(tab) == ["no hurry", "no hurry", "no hurry", "no hurry", "collect 5"]
  tab.click("End day")
  expect tab.texts(css(".scores dd")) == ["85", "86"]
}
