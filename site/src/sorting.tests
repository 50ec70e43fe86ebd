import test_tabs { css, open_tab, role, wait }
import ./page_helpers {
  follow_the_solver, listed, notes, open_drill, order_switch, readings, start_day, take_turns,
  turn_sorting_on,
}

with test_tabs

const usual = "Bakery, Post office, Pharmacy, Box office, Station"
const day_one = "Post office, Box office, Station, Pharmacy, Bakery"

test "the switch starts off, and is shared by the tabs and kept through a reload" {
  (first, second) = (open_tab("/"), open_tab("/"))
  expect listed(first) == usual and not first.is_checked(order_switch)
  first.click(order_switch)
  expect listed(first) == day_one and readings(first) == ["≈ 7", "≈ 5", "≈ 4.5", "≈ 3.5", "≈ 2"]
  expect listed(second) == day_one and second.is_checked(order_switch)
  first.reload()
  expect listed(first) == day_one and first.is_checked(order_switch)
  first.click(order_switch)
  expect listed(first) == usual and listed(second) == usual and not second.is_checked(order_switch)
}

test "the order is set as your turn begins, and holds while you point and the rival thinks" {
  tab = open_tab("/")
  turn_sorting_on(tab)
  tab.press_in("Swap Ida with Gia", "enter")
  expect listed(tab) == day_one
  wait(2s)
  expect tab.has_text(css(".news"), "Juno swapped Jo with Hal")
  answered = "Box office, Station, Pharmacy, Bakery, Post office"
  expect listed(tab) == answered and notes(tab)[3..] == ["urgency", "no hurry"]
  expect tab.count(css(".post_office:focus-within")) == 1

  tab.hover("Swap Zoe with Yan")
  expect listed(tab) == answered and readings(tab)[..2] == ["5 → 3", "≈ 4.5"]
  tab.click("Swap Zoe with Yan")
  wait(900ms)
  expect listed(tab) == answered and readings(tab)[..2] == ["≈ 3", "≈ 4.5"]
  wait(2s)
  tab.click("Undo")
  expect listed(tab) == answered
  tab.click("Undo")
  expect listed(tab) == day_one
}

test "lines to collect come before other settled lines, and closed lines come last" {
  set_time_limit(120s)
  (tab, plain) = (open_tab("/"), open_tab("/", browser: "other"))
  turn_sorting_on(tab)
  for either in [tab, plain] { start_day(either, 27) }
  expect listed(tab) == "Station, Box office, Pharmacy, Bakery, Post office"
  expect readings(tab) == ["≈ 5.5", "≈ 4", "≈ 3.5", "≈ 2", "≈ 2"]

  // Tess's button comes under the resting pointer, and its tooltip has the same words.
  for either in [tab, plain] {
    take_turns(either, ["Advance to serve Abe", role(:button, "Advance to serve Tess")])
  }

  expect listed(tab) == "Pharmacy, Bakery, Post office, Station, Box office"
  expect notes(tab) == ["urgency", "urgency", "urgency", "collect 5", "no hurry"]

  for either in [tab, plain] {
    take_turns(either, ["Swap Raj with Otto", "Swap Pia with Max"])
  }

  expect listed(tab) == "Bakery, Post office, Station, Box office, Pharmacy"
  expect readings(tab) == ["≈ 6", "≈ 2", "Settled", "Settled", "Closed"]
  expect tab.stored(:local, "day") is some(saved) and plain.stored(:local, "day") == saved
  expect tab.texts(css(".scoreboard, .coach")) == plain.texts(css(".scoreboard, .coach"))

  follow_the_solver(tab)
  expect listed(tab) == usual
    and readings(tab) == ["Closed", "Closed", "Closed", "Closed", "Closed"]
}

test "a lesson is sorted as it opens, even if the rival moves first" {
  tab = open_tab("/")
  turn_sorting_on(tab)
  tab.click("Lessons")
  expect listed(tab) == "Bakery, Pharmacy, Post office" and readings(tab) == ["≈ 7", "≈ 4", "≈ 2"]
  tab.click("Lesson 2")
  expect listed(tab) == "Post office, Bakery" and readings(tab) == ["≈ 5", "Settled"]
  wait(2s)
  expect tab.has_text(css(".news"), "Prudence swapped Cleo with Ben")
  expect listed(tab) == "Bakery, Post office" and readings(tab) == ["≈ 8", "≈ 5"]
}

test "a flip in either tab, a reload or reopening the day sets the order while the rival thinks" {
  set_time_limit(120s)
  (tab, other) = (open_tab("/"), open_tab("/"))
  turn_sorting_on(tab)
  tab.click("Swap Raj with Otto")
  expect listed(tab) == day_one and listed(other) == day_one
  match each("flip", "other tab", "reload", "reopen") {
    "flip" => for _ in 0..2 { tab.click(order_switch) }
    "other tab" => for _ in 0..2 { other.click(order_switch) }
    "reload" => tab.reload()
    else => for label in ["Lessons", "Back to day 1"] { tab.click(label) }
  }

  expect tab.has_text(css(".news"), "Juno is thinking…")
  expect listed(tab) == "Pharmacy, Post office, Box office, Station, Bakery"

  // The same turn, taken again, holds still as any other does.
  for label in ["Undo", "Swap Raj with Otto"] { tab.click(label) }
  expect listed(tab) == day_one
}

test "a covered drill keeps the usual order, and is sorted at its verdict" {
  tab = open_tab("/")
  turn_sorting_on(tab)
  tab.click("Drills")
  expect listed(tab) == usual and tab.is_visible("once you've called")
  tab.click(order_switch)
  expect listed(tab) == usual and not tab.is_visible("once you've called")
  tab.click(order_switch)
  expect listed(tab) == usual

  tab.click("Advance to serve Abe")
  by_gauges = "Station, Pharmacy, Box office, Bakery, Post office"
  expect listed(tab) == by_gauges and readings(tab) == ["≈ 9", "≈ 3.5", "≈ 3", "≈ 2", "Settled"]
  expect tab.is_focused(css(".ruling h2")) and not tab.is_visible("once you've called")
  tab.click("Play it out")
  expect listed(tab) == by_gauges and not readings(tab)[0].starts_with("≈ 9")
  open_drill(tab, 1)
  expect listed(tab) == usual
}

test "the close-up's tabs and the receipts keep their order" {
  set_time_limit(120s)
  (tab, plain) = (open_tab("/"), open_tab("/", browser: "other"))
  turn_sorting_on(tab)
  expect tab.texts(css(".close-up [role=tab]")).join(", ").replace(" close-up", "") == usual
  tab.click("Station close-up")
  expect tab.texts(css(".close-up h2")) == ["Station"]
  for either in [tab, plain] {
    either.click("Lessons")
    take_turns(either, ["Wait", "Wait", "Wait", "Receipts"])
  }

  expect tab.count(css(".receipts tbody tr")) > 2
  expect tab.texts(css(".receipts tr")) == plain.texts(css(".receipts tr"))
}
