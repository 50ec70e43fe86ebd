import test_tabs { BrowserTab, css, open_tab }
import ./page_helpers { layout_widths, open_window, start_day, take_turns }

with test_tabs

test "the page survives random use" {
  set_time_limit(120s)
  tab = open_tab("/")
  tab.run_random_steps(80)
  expect tab.count(css(".scores dd")) == 2
}

// 360 pixels is a common phone, on which a long day's number could push New game off the screen.
fn expect_fits(tab: BrowserTab) {
  for width in layout_widths + [360] {
    tab.resize(width, 740)
    expect not tab.overflows_horizontally(css("html, .scoreboard, dialog, .receipts div"))
    for button in tab.bounding_boxes(css(".masthead button")) {
      expect button.x + button.width <= F64(width)
    }
  }
}

test "every screen fits every layout, even with the longest name and the last day that there is" {
  set_time_limit(120s)
  tab = open_window(360, 740)
  expect_fits(tab)
  start_day(tab, each(202701081213, Int.max_value()), rival: "Prudence solves the game")
  expect_fits(tab)
  for label in ["How to play", "Got it", "Lessons", "Wait", "Receipts", "Close", "Lesson 2"] {
    take_turns(tab, [label])
    expect_fits(tab)
  }

  tab.click("Advance to serve Gia and Hal")
  expect_fits(tab)
}
