import test_tabs { css, open_tab }
import ../page_helpers { follow_the_solver, start_day, take_turns }

with test_tabs

fn total(numbers: [Text]) -> Int {
  numbers.sum(number => number.to_int() else panic("not a number"))
}

test "following the solver wins by what it forecast, and every client pays once" {
  set_time_limit(120s)
  tab = open_tab("/")
  start_day(tab, 1, rival: "Prudence solves the game")
  clients = tab.texts(css(".person:not(.stranger) .name"))
  follow_the_solver(tab)
  expect tab.texts(css(".review h2")) == ["You win by 8"]
    and tab.has_text(css(".review"), "You played perfectly.")
  (yours, rivals) = (total(tab.texts(css(".paid.you"))), total(tab.texts(css(".paid.rival"))))
  expect tab.texts(css(".scores dd")) == ["{yours}", "{rivals}"] and yours - rivals == 8
  tab.click("Receipts")
  expect tab.texts(css("tbody td:nth-child(1)")).sorted() == clients.sorted()
  expect total(tab.texts(css("tbody td:nth-child(4)"))) == yours + rivals
  tab.click("Close")
  tab.click("Next day")
  expect tab.is_visible("Day 2, against Prudence, who solves the game")
}

test "the review lists a costly turn, and lets you retry it" {
  set_time_limit(120s)
  tab = open_tab("/")
  take_turns(tab, ["Leave a bag by Eve"])
  follow_the_solver(tab)
  expect tab.count(css(".slip")) == 1
    and tab.has_text(css(".slip"), "You left a bag by Eve at the bakery.")
  tab.click("Retry turn 1")
  expect tab.texts(css(".scores dd")) == ["0", "0"] and tab.is_visible("Leave a bag by Eve")
}

test "retrying a later turn brings back the game before it, and a reload keeps that" {
  set_time_limit(120s)
  tab = open_tab("/")
  take_turns(tab, ["Advance to serve Ada"])
  before = tab.texts(css(".street, .scoreboard, .coach"))
  take_turns(tab, ["Leave a bag by Otto"])
  follow_the_solver(tab)
  tab.click("Retry turn 3")
  expect tab.texts(css(".street, .scoreboard, .coach")) == before
  tab.reload()
  expect tab.texts(css(".street, .scoreboard, .coach")) == before
}
