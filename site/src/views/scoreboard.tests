import test_tabs { BoundingBox, BrowserTab, css, open_tab, role, wait }
import ../page_helpers { layout_widths, open_window, sentence, tab_to, take_turns }

with test_tabs

test "once the rival has waited, the button says that waiting will end the day, and it does" {
  tab = open_tab("/")
  tab.click("Lessons")
  tab.click("Lesson 4")
  take_turns(tab, ["Leave a bag by Ben", "Leave a bag by Max"])
  expect tab.texts(css(".news")) == ["Prudence waited. Your turn."]
  tab.click("End day")
  expect tab.texts(css(".scores dd")) == ["{15 + 5 + 6}", "{2 + 10 + 9 + 2}"]
}

test "the sentence by Wait names the rival, and is only there on your turn" {
  tab = open_tab("/")
  tab.click("Lessons")
  tab.click("Lesson 2")
  expect tab.is_visible("Prudence is thinking…") and sentence(tab) == ""
  wait(2s)

  // That's 12 and 2 for you, against 4 and 7.
  expect sentence(tab) == "If Prudence waits too, you win by 3."
  take_turns(tab, ["Swap Ida with Gia"])
  expect tab.is_visible("Prudence wins by 3") and sentence(tab) == ""
}

// Where Wait and Undo are, and how much room the scoreboard takes from the buttons below it.
fn layout(tab: BrowserTab) -> List<BoundingBox> {
  tab.bounding_boxes(css(".scoreboard, .scoreboard button"))
}

test "no button jumps as the sentence comes and goes, even with the longest name" {
  set_time_limit(120s)
  tab = open_window(each(layout_widths), 2400)
  tab.click("Lessons")
  start = layout(tab)
  expect sentence(tab) == "If Prudence waits too, Prudence wins by 8."
  tab.click("Lesson 4")
  for label in ["Leave a bag by Ben", "Leave a bag by Max", "End day"] {
    expect sentence(tab) != "" and layout(tab) == start
    expect not tab.overflows_horizontally(css("html, .scoreboard, .scoreboard button"))
    tab.click(label)
    expect sentence(tab) == "" and layout(tab) == start
    wait(2s)
  }
}

test "in a low window the scoreboard scrolls away, and leaves room for a move" {
  set_time_limit(120s)
  (width, height) = each((568, 270), (320, 180))
  tab = open_window(width, height)
  tab.hover(css(".station h2"))
  bar = tab.bounding_box(css(".scoreboard"))
  expect bar.y + bar.height <= 0.0
  tab_to(tab, "Advance to serve Abe")
  button = tab.bounding_box(role(:button, "Advance to serve Abe"))
  expect 0.0 <= button.y <= F64(height) - button.height
}

// These widths have the scoreboard above the lines, in each of its layouts.
test "the scoreboard only stays in a window 450 or more high, and never hides the focused move" {
  set_time_limit(120s)
  height = each(180, 449, 450)
  tab = open_tab("/")
  for width in [320, 568, 1184] {
    tab.resize(width, height)
    tab.focus(css(".line.station"))
    for key in ["shift+tab", "tab"] {
      for _ in 0..8 {
        tab.press(key)
        (move, bar) = (tab.bounding_box(css(".move:focus")), tab.bounding_box(css(".scoreboard")))
        expect -1.0 < move.y < F64(height) - move.height + 1.0 and not move.overlaps(bar)
        expect if height < 450 { bar.y < 0.0 } else { bar.y == 0.0 }
      }
    }
  }
}
