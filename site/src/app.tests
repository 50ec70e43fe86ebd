import test_tabs { BrowserTab, css, open_tab }
import ./page_helpers { layout_widths, open_window, start_day, take_turns }

with test_tabs

test "the page survives random use" {
  set_time_limit(120s)
  tab = open_tab("/")
  tab.run_random_steps(80)
  expect tab.count(css(".scores dd")) == 2
}

test "a long day's number doesn't push New game off a phone" {
  tab = open_window(360, 740)
  start_day(tab, 202701081213)
  tab.click("Lessons")
  button = tab.bounding_box("New game")
  expect button.x + button.width <= 360.0
}

test "the page fits a phone, even with the longest name" {
  tab = open_window(360, 740)
  expect not tab.overflows_horizontally(css("html"))
  tab.click("Lessons")
  take_turns(tab, ["Lesson 2"])
  tab.click("Advance to serve Gia and Hal")
  expect not tab.overflows_horizontally(css("html"))
    and not tab.overflows_horizontally(css(".scoreboard"))
}

fn expect_fits(tab: BrowserTab) {
  for width in layout_widths {
    tab.resize(width, 740)
    expect not tab.overflows_horizontally(css("html, .scoreboard, dialog, .receipts div"))
  }
}

test "every screen fits every layout, even on the last day that there is" {
  set_time_limit(120s)
  tab = open_tab("/")
  start_day(tab, Int.max_value(), rival: "Prudence solves the game")
  expect_fits(tab)
  for label in ["How to play", "Got it", "Lessons", "Wait", "Receipts"] {
    take_turns(tab, [label])
    expect_fits(tab)
  }
}
