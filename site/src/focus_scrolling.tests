import random
import test_tabs { BrowserTab, css, role, wait }
import ./page_helpers {
  listed, move_buttons, open_phone, open_window, start_day, tab_to, take_turns, turn_sorting_on,
}

with test_tabs

const focus_in_line = ".line:focus, .line :focus"

fn key_turns(tab: BrowserTab, labels: [Str]) {
  for label in labels {
    tab_to(tab, label)
    tab.press("enter")
    wait(2s)
  }
}

// All of it shows, clear of the scoreboard. If it's too tall for that, its top is well in view.
fn expect_focus_in_view(tab: BrowserTab, window_height: Int) {
  (box, bar) = (tab.bounding_box(css(focus_in_line)), tab.bounding_box(css(".scoreboard")))
  top = if bar.x < box.x + box.width { max(bar.y + bar.height, 0.0) } else { 0.0 }
  room = F64(window_height) - top
  lowest = if box.height <= room { room - box.height } else { room / 2.0 }

  // A page scrolls by whole pixels.
  expect -1.0 < box.y - top < lowest + 1.0
}

test "a line that closes, and goes to the bottom with the focus, stays in view" {
  set_time_limit(120s)
  (width, height) = each((390, 800), (700, 600), (640, 360))
  tab = open_window(width, height)
  start_day(tab, 17)
  turn_sorting_on(tab, by: :keyboard)
  key_turns(tab, ["Advance to serve Gia and Hal", "Advance to serve Tess, Uma and Vic"])
  expect listed(tab) == "Pharmacy, Bakery, Station, Post office, Box office"
  expect tab.is_focused(css(".line.box_office"))
  expect_focus_in_view(tab, height)
}

test "the focused button stays in view when Undo sorts the lines" {
  set_time_limit(120s)
  tab = open_window(390, 800)
  start_day(tab, 11)
  turn_sorting_on(tab, by: :keyboard)
  key_turns(tab, [
    "Leave a bag by Otto",
    "Leave a bag by Eli",
    "Leave a bag by Tess",
    "Advance to serve Gia and Hal",
  ])
  tab.press("u")
  wait(1s)
  expect listed(tab) == "Station, Post office, Bakery, Box office, Pharmacy"
  expect tab.name_of(css(focus_in_line)) == "Advance to serve Gia and Hal"
  expect_focus_in_view(tab, 800)
}

// The windows have every layout, and in the lowest ones a line is too tall to show whole.
test "whenever keys change the order, whatever has the focus in a line is in view" {
  set_time_limit(240s)
  (width, height) = each((390, 800), (320, 450), (700, 450), (900, 600), (1280, 400), (320, 180))
  var generator = random.new(width + height)
  tab = open_window(width, height)
  start_day(tab, generator.below(100) + 1)
  turn_sorting_on(tab, by: :keyboard)
  var times_sorted = 0
  for _ in 0..16 {
    order = listed(tab)
    if tab.count(css(".review")) > 0 or (generator.below(4) == 0 and tab.is_enabled("Undo")) {
      tab.press("u")
    } else {
      moves = move_buttons(tab)
      tab.press_in(moves[generator.below(moves.size)], "enter")
    }

    wait(1200ms)
    if listed(tab) != order {
      expect_focus_in_view(tab, height)
      times_sorted += 1
    }
  }

  expect times_sorted >= 5
}

test "on a phone, Enter alone brings the focus into view, though the switch was tapped" {
  set_time_limit(120s)
  tab = open_phone(320, 740)
  turn_sorting_on(tab, by: :finger)
  tab.press_in("Swap Ida with Gia", "enter")
  wait(3s)
  expect listed(tab).ends_with("Post office") and tab.count(css(".post_office:focus-within")) == 1
  expect_focus_in_view(tab, 740)
  expect 0.0 < tab.bounding_box(css(".post_office .board")).y < 740.0
}

test "after a tap or a click the page stays put, though the turn before was by keyboard" {
  set_time_limit(120s)
  tab = open_window(390, 800)
  start_day(tab, 17)
  turn_sorting_on(tab, by: :keyboard)
  key_turns(tab, ["Advance to serve Gia and Hal"])
  button = role(:button, "Advance to serve Tess, Uma and Vic")
  tab.focus(button)
  if each(true, false) { tab.tap(button) } else { tab.click(button) }
  wait(500ms)
  top = tab.bounding_box(css(".order-switch")).y
  wait(2s)
  expect listed(tab).ends_with("Box office") and tab.bounding_box(css(focus_in_line)).y > 800.0

  // The coach's words, which are above the lines, may take one row more or less.
  expect (tab.bounding_box(css(".order-switch")).y - top).abs() < 25.0
}

test "after a tap, the next most urgent line comes to where you're looking" {
  set_time_limit(120s)
  tab = open_phone(320, 740)
  turn_sorting_on(tab, by: :finger)
  tab.tap("Swap Ida with Gia")
  wait(500ms)
  top = tab.bounding_box(css(".post_office")).y
  wait(3s)
  expect listed(tab).starts_with("Box office")

  // The coach's words, which are above the lines, may take one row more or less.
  expect (tab.bounding_box(css(".box_office")).y - top).abs() < 25.0
}

test "after clicks, one of the game's keys brings the focus into view, and an arrow key doesn't" {
  set_time_limit(120s)
  tab = open_window(390, 800)
  start_day(tab, 17)
  turn_sorting_on(tab)
  take_turns(tab, ["Advance to serve Gia and Hal"])
  tab.click(role(:button, "Advance to serve Tess, Uma and Vic"))
  key = each("left", "m")
  tab.press(key)
  expect tab.has_text(css(".news"), "Juno is thinking…")
  wait(2s)
  expect listed(tab).ends_with("Box office") and tab.is_focused(css(".line.box_office"))
  if key == "m" {
    expect_focus_in_view(tab, 800)
  } else {
    expect tab.bounding_box(css(focus_in_line)).y > 800.0
  }
}
