import test_tabs { BrowserTab, css, open_tab, wait }
import ./page_helpers { figures, layout_widths, open_window, readings, start_day, take_turns }

with test_tabs

test "day 1's first turn goes as README.md tells it" {
  tab = open_tab("/")
  expect tab.is_visible("Day 1, against Juno, who answers every threat")
  expect readings(tab) == ["≈ 2", "≈ 7", "≈ 3.5", "≈ 5", "≈ 4.5"]
  expect figures(tab, "Go 1st") == ["−2", "−1", "0", "+3", "+18"]
  expect figures(tab, "Go 2nd") == ["−6", "−3", "−5", "−3", "+10"]
  expect figures(tab, "As it stands") == ["−2", "−3", "−3", "+3", "+12"]
  expect tab.texts(css(".advice :is(h3, .certainty, p)")) == [
    "Play at the post office",
    "Estimate",
    "Moving there first is worth about 7, and no line is more urgent. "
      + "You should finish about 8.3 ahead.",
  ]

  tab.click("Show the move")
  tab.hover(css(".suggested"))
  expect tab.name_of(css(".suggested")) == "Swap Ida with Gia" and readings(tab)[1] == "7 → 6"
  tab.click(css(".suggested"))
  expect tab.name_of(css(".post_office .scene")).starts_with("Ida, your client, tip 15, 1 excuse.")
  expect tab.texts(css(".mark p")) == ["Nothing was better."]
  wait(1s)
  expect tab.texts(css(".news")) == ["Juno swapped Jo with Hal at the post office. Your turn."]
  expect readings(tab) == ["≈ 2", "Settled", "≈ 3.5", "≈ 5", "≈ 4.5"]
  expect tab.texts(css(".advice h3")) == ["Play at the box office"]
}

test "the page survives random use" {
  set_time_limit(120s)
  tab = open_tab("/")
  tab.run_random_steps(80)
  expect tab.count(css(".scores dd")) == 2
}

// 360 pixels is a common phone, on which a long day's number could push New game off the screen.
fn expect_fits(tab: BrowserTab) {
  for width in layout_widths + [360] {
    tab.resize(width, 740)
    expect not tab.overflows_horizontally(css("html, .scoreboard, dialog, .receipts div"))
    for button in tab.bounding_boxes(css(".masthead button")) {
      expect button.x + button.width <= F64(width)
    }
  }
}

test "every screen fits every layout, even with the longest name and the last day that there is" {
  set_time_limit(120s)
  tab = open_window(360, 740)
  expect_fits(tab)
  start_day(tab, each(202701081213, Int.max_value()), rival: "Prudence solves the game")
  expect_fits(tab)
  for label in ["How to play", "Got it", "Lessons", "Wait", "Receipts", "Close", "Lesson 2"] {
    take_turns(tab, [label])
    expect_fits(tab)
  }

  tab.click("Advance to serve Gia and Hal")
  expect_fits(tab)
}
