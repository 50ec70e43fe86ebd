import test_tabs { BrowserTab, css, open_tab, wait }
import ./helpers { listed, start_day, tab_to }

with test_tabs

const switch = "Most urgent first"
const focus_in_line = ".line:focus, .line :focus"

fn sorted_day(day: Int, width: Int, height: Int) -> BrowserTab {
  tab = open_tab("/")
  tab.resize(width, height)
  start_day(tab, day)
  tab.press_in(switch, "space")
  tab
}

fn key_turns(tab: BrowserTab, labels: [Str]) {
  for label in labels {
    tab_to(tab, label)
    tab.press("enter")
    wait(2s)
  }
}

// All of it shows, clear of the scoreboard. If it's too tall for that, its top fills the room.
fn expect_focus_in_view(tab: BrowserTab, window_height: Int) {
  (box, bar) = (tab.bounding_box(css(focus_in_line)), tab.bounding_box(css(".scoreboard")))
  top = if bar.x < box.x + box.width { max(bar.y + bar.height, 0.0) } else { 0.0 }
  room = F64(window_height) - top

  // A page scrolls by whole pixels.
  expect -1.0 < box.y - top < max(room - box.height, 0.0) + 1.0
}

test "a line that closes, and goes to the bottom with the focus, stays in view" {
  set_time_limit(120s)
  (width, height) = each((390, 800), (700, 600), (640, 360))
  tab = sorted_day(17, width, height)
  key_turns(tab, ["Advance to serve Gia and Hal", "Advance to serve Tess, Uma and Vic"])
  expect listed(tab) == "Pharmacy, Bakery, Station, Post office, Box office"
  expect tab.is_focused(css(".line.box_office"))
  expect_focus_in_view(tab, height)
}

test "the focused button stays in view when Undo sorts the lines" {
  set_time_limit(120s)
  tab = sorted_day(11, 390, 800)
  key_turns(tab, [
    "Leave a bag by Otto",
    "Leave a bag by Eli",
    "Leave a bag by Tess",
    "Advance to serve Gia and Hal",
  ])
  tab.press("u")
  wait(1s)
  expect listed(tab) == "Station, Post office, Bakery, Box office, Pharmacy"
  expect tab.name_of(css(focus_in_line)) == "Advance to serve Gia and Hal"
  expect_focus_in_view(tab, 800)
}
