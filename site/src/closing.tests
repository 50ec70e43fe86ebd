// What the page says is at stake when the day ends.
import test_tabs { BrowserTab, css, open_tab }
import ./helpers { start_day, take_turns }

with test_tabs

// The words under each dial.
fn notes(tab: BrowserTab) -> List<Text> { tab.texts(css(".urgency + small")) }

// Juno has just waited, and every line is settled or closed.
fn late_on_day_27() -> BrowserTab {
  tab = open_tab("/")
  start_day(tab, 27)
  take_turns(tab, [
    "Advance to serve Abe", "Advance to serve Tess", "Swap Raj with Otto", "Swap Pia with Max",
    "Swap Eve with Finn", "Swap Kit with Ida", "Advance to serve Kit and Jo",
  ])
  tab
}

test "a settled line that still needs a move doesn't say that there's no hurry" {
  set_time_limit(120s)
  tab = late_on_day_27()
  expect tab.texts(css(".scores dd")) == ["72", "51"]
  expect tab.texts(css(".urgency")) == ["Closed", "Settled", "Closed", "Settled", "Settled"]
  expect notes(tab) == ["no hurry", "no hurry", "no hurry", "no hurry", "collect 5"]
  expect tab.texts(css(".collect")) == ["collect 5"]
  tab.click("End day")
  expect tab.texts(css(".scores dd")) == ["85", "86"]
}

test "the close-up says that a line needs a move just while its gauge says to collect" {
  set_time_limit(120s)
  tab = late_on_day_27()
  settled: Text = "Played well, this line ends the same way whoever goes first."
  tab.click("Station close-up")
  expect tab.texts(css(".close-up p"))
    == ["{settled} But it still needs a move: you have 5 to collect here before the day ends."]
  take_turns(tab, ["Swap Eli with Dot"])
  expect tab.texts(css(".close-up h2, .close-up p")) == ["Station", settled]
}
