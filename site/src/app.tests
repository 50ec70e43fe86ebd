import test_tabs { BrowserTab, css, open_tab, wait }

with test_tabs

test "the street shows five counters, and who is waiting at each" {
  tab = open_tab("/")
  expect tab.texts(css(".line h2"))
    == ["Bakery", "Post office", "Pharmacy", "Box office", "Station"]
  expect tab.texts(css(".bakery .place")) == ["13", "11", "10", "9", "8", "2"]
  expect tab.attribute(css(".bakery .scene"), "aria-label")
    == "Ada, your client, tip 13. Ben, rival client, tip 11, 1 excuse. Cleo, rival client, tip 10. "
      + "Dev, stranger, tip 9. Eve, your client, tip 8, 1 excuse. "
      + "Finn, rival client, tip 2, 1 excuse."
}

test "a line offers just the moves that its rules allow" {
  tab = open_tab("/")
  expect tab.count(css(".bakery .move")) == 4
  for label in [
    "Advance to serve Ada",
    "Swap Eve with Dev",
    "Leave a bag by Ada",
    "Leave a bag by Eve",
  ] {
    expect tab.is_visible(label)
  }
}

test "advancing pays both sides' clients once, even on a double click, and changes no other line" {
  tab = open_tab("/")
  bakery = tab.attribute(css(".bakery .scene"), "aria-label")
  tab.double_click("Advance to serve Gia and Hal")
  expect tab.texts(css(".scores dd")) == ["10", "15"]
  expect tab.texts(css(".paid.you")) == ["10"] and tab.texts(css(".paid.rival")) == ["15"]
  expect tab.attribute(css(".bakery .scene"), "aria-label") == bakery
  expect tab.texts(css(".news"))
    == ["You advanced to serve Gia and Hal at the post office. Juno is thinking…"]
  wait(2s)
  expect tab.is_visible("Your turn.") and tab.is_visible("Juno moved here")
}

test "a swap is previewed, and then draws each person in the other's place" {
  tab = open_tab("/")
  (eve, dev) = (css(".bakery .person.you:has(.excuse)"), css(".bakery .person.stranger"))
  eves_place = tab.attribute(eve, "style")
  tab.hover("Swap Eve with Dev")
  expect tab.count(css(".spotlight")) == 2
  tab.click("Swap Eve with Dev")
  expect tab.attribute(dev, "style") == eves_place and tab.count(css(".spotlight")) == 0
}

test "undo restores the start, whether or not the rival has answered" {
  tab = open_tab("/")
  start = tab.texts(css("main"))
  tab.click("Advance to serve Ada")
  wait(each(300ms, 3s))
  tab.click("Undo")
  wait(3s)
  expect tab.texts(css("main")) == start and tab.is_disabled("Undo")
}

// The figures for day 1 come from a separate program.
test "each line quotes its own results and urgency" {
  tab = open_tab("/")
  expect tab.texts(css(".results dd"))
    == ["−2", "−6", "−1", "−3", "0", "−5", "+3", "−3", "+18", "+10"]
  expect tab.texts(css(".urgency")) == ["≈ 2", "≈ 7", "≈ 3.5", "≈ 5", "≈ 4.5"]
  expect tab.attribute(css(".pharmacy .needle"), "style") == "rotate: 63deg;"
}

test "a gauge previews a move, and then follows it" {
  tab = open_tab("/")
  tab.hover("Swap Raj with Otto")
  expect tab.texts(css(".pharmacy .urgency")) == ["3.5 → 7.3"]
  tab.click("Swap Raj with Otto")
  expect tab.texts(css(".urgency")) == ["≈ 2", "≈ 7", "≈ 7.3", "≈ 5", "≈ 4.5"]
  expect tab.texts(css(".pharmacy .results dd")) == ["+12", "0"]
}

test "advice is an estimate until it's solved, and again on the next turn" {
  tab = open_tab("/")
  expect tab.texts(css(".advice .certainty")) == ["Estimate"]
  expect tab.texts(css(".post_office .flag")) == ["Estimate: play here"]

  // That's −1 at the post office, 7 for the others' fair values, and half of the third urgency.
  expect tab.has_text(css(".advice"), "You should finish about 8.3 ahead.")
  tab.click("Solve it exactly")
  expect tab.texts(css(".advice .certainty")) == ["Solved"]
  expect tab.has_text(css(".advice"), "If you both play perfectly, you finish 8 ahead.")
  tab.click("Show the move")
  tab.click(css(".suggested"))
  expect tab.texts(css(".mark p")) == ["Nothing was better."]
  wait(2s)
  expect tab.texts(css(".advice .certainty")) == ["Estimate"] and tab.count(css(".suggested")) == 0
}

test "with advice off, nothing points to a line, but turns are still marked" {
  tab = open_tab("/")
  tab.click("Show the move")
  expect tab.count(css(".advised, .suggested, .advice h3")) == 3
  tab.click("Advice")
  expect tab.count(css(".advised, .suggested, .advice h3")) == 0
  tab.click("Wait")
  expect tab.has_text(css(".mark"), "It cost you")
}

test "the close-up draws the chosen line's walls, which meet at its urgency" {
  tab = open_tab("/")
  tab.click("Pharmacy close-up")
  expect tab.texts(css(".close-up .before")) == ["0", "−5"]

  // The walls meet 3.5 tenths of the way from 30 to 274, and halfway down from 24 to 84.
  first = tab.attribute(css(".close-up .wall.you"), "points") else ""
  second = tab.attribute(css(".close-up .wall.rival"), "points") else ""
  expect first.starts_with("30.0,24.0 ") and first.ends_with(" 115.4,54.0")
  expect second.starts_with("30.0,84.0 ") and second.ends_with(" 115.4,54.0")
  expect tab.attribute(css(".elsewhere"), "d") == "M200.8 20 V104"
}

test "the close-up follows the pointer, and leaves its own line out of what's elsewhere" {
  tab = open_tab("/")
  tab.hover("Swap Raj with Otto")
  tab.click("Swap Raj with Otto")
  expect tab.texts(css(".close-up h2")) == ["Pharmacy"]
  expect tab.texts(css(".now")) == ["(now about 7)"]
    and tab.has_text(css(".close-up p"), "about 7.3,")
}

fn follow_the_solver(tab: BrowserTab) {
  while tab.count(css(".review")) == 0 {
    tab.click("Solve it exactly")
    if tab.is_visible("Show the move") {
      tab.click("Show the move")
      tab.click(css(".suggested"))
    } else {
      tab.click(if tab.is_visible("Wait and close") { "Wait and close" } else { "Wait" })
    }

    wait(2s)
  }
}

fn total(numbers: [Text]) -> Int {
  numbers.sum(number => number.to_int() else panic("not a number"))
}

test "following the solver wins by what it forecast, and every client pays once" {
  set_time_limit(120s)
  tab = open_tab("/")
  tab.click("New game")
  tab.click("Prudence solves the game")
  tab.click("Start")
  clients = tab.texts(css(".person:not(.stranger) .name"))
  follow_the_solver(tab)
  expect tab.texts(css(".review h2")) == ["You win by 8"]
    and tab.has_text(css(".review"), "You played perfectly.")
  (yours, rivals) = (total(tab.texts(css(".paid.you"))), total(tab.texts(css(".paid.rival"))))
  expect tab.texts(css(".scores dd")) == ["{yours}", "{rivals}"] and yours - rivals == 8
  tab.click("Receipts")
  expect tab.texts(css("tbody td:nth-child(1)")).sorted() == clients.sorted()
  expect total(tab.texts(css("tbody td:nth-child(4)"))) == yours + rivals
}

test "the review lists a costly turn, and lets you retry it" {
  set_time_limit(120s)
  tab = open_tab("/")
  tab.click("Leave a bag by Eve")
  wait(2s)
  follow_the_solver(tab)
  expect tab.count(css(".slip")) == 1
    and tab.has_text(css(".slip"), "You left a bag by Eve at the bakery.")
  tab.click("Retry turn 1")
  expect tab.texts(css(".scores dd")) == ["0", "0"] and tab.is_visible("Leave a bag by Eve")
}
