import test_tabs { css, open_tab, wait }
import ../page_helpers { readings, start_day, take_turns }

with test_tabs

test "advice is an estimate until it's solved, and again on the next turn" {
  tab = open_tab("/")
  expect tab.texts(css(".advice .certainty")) == ["Estimate"]
  expect tab.texts(css(".post_office .flag")) == ["Estimate: play here"]

  // That's −1 at the post office, 7 for the others' fair values, and half of the third urgency.
  expect tab.has_text(css(".advice"), "You should finish about 8.3 ahead.")
  tab.click("Solve it exactly")
  expect tab.texts(css(".advice .certainty")) == ["Solved"]
  expect tab.has_text(css(".advice"), "If you both play perfectly, you finish 8 ahead.")
  tab.click("Show the move")
  tab.click(css(".suggested"))
  expect tab.texts(css(".mark p")) == ["Nothing was better."]
  wait(2s)
  expect tab.texts(css(".advice .certainty")) == ["Estimate"] and tab.count(css(".suggested")) == 0
}

test "with advice off, nothing points to a line, but turns are still marked" {
  tab = open_tab("/")
  tab.click("Show the move")
  expect tab.count(css(".advised, .suggested, .advice h3")) == 3
  tab.click("Advice")
  expect tab.count(css(".advised, .suggested, .advice h3")) == 0
  tab.click("Wait")
  expect tab.has_text(css(".mark"), "It cost you")
}

test "days have one Advice switch, lessons and drills share another, and a reload resets both" {
  set_time_limit(120s)
  tab = open_tab("/")
  take_turns(tab, ["Advice", "Lessons", "Advice", "Drills", "Wait", "Play it out"])
  expect tab.is_checked("Advice")
  tab.click("Back to day 1")
  expect not tab.is_checked("Advice")
  tab.reload()
  expect tab.is_checked("Advice")
  tab.click("Lessons")
  expect not tab.is_checked("Advice")
}

test "a threat that's level with the highest gauge isn't called one to ignore" {
  tab = open_tab("/")
  start_day(tab, 70, rival: "Gus grabs the biggest tip")
  take_turns(tab, ["Swap Ida with Gia"])
  expect readings(tab) == ["≈ 2", "≈ 3", "≈ 4", "≈ 4", "≈ 4"]
  expect tab.texts(css(".advice h3")) == ["Play at the pharmacy"]
  expect tab.has_text(
    css(".advice"),
    "Moving there first is worth about 4, and so is Gus's follow-up at the box office. "
      + "The gauges can't choose between them.",
  )
}

test "an estimate doesn't promise more than going first in every line would give" {
  tab = open_tab("/")
  start_day(tab, 903)
  take_turns(tab, ["Swap Dev with Cleo"])
  expect tab.texts(css(".results > :first-child dd")) == ["−3", "+3", "+1", "−1", "−2"]
  expect tab.texts(css(".advice .certainty")) == ["Estimate"]
  expect tab.has_text(css(".advice"), "You should finish about 2 behind.")
}

test "the coach says to answer a large threat, and to ignore a small one" {
  tab = open_tab("/")
  tab.click("Lessons")
  expect tab.count(css(".advice h3")) == 0
  tab.click("Advice")
  take_turns(tab, ["Lesson 2"])
  expect tab.texts(css(".advice h3")) == ["Answer at the bakery"]
  expect tab.has_text(css(".advice"), "worth about 8. The best move elsewhere is worth about 5.")
  take_turns(tab, ["Lesson 3"])
  expect tab.texts(css(".advice h3")) == ["Ignore the threat"]
  expect tab.has_text(
    css(".advice"),
    "bakery is worth about 3. Play at the post office, where a move is worth about 5.",
  )
}

test "solving corrects an estimate that was wrong" {
  tab = open_tab("/")
  tab.click("Lessons")
  tab.click("Lesson 5")
  tab.click("Advice")
  expect tab.texts(css(".post_office .flag")) == ["Estimate: play here"]
  tab.click("Solve it exactly")
  expect tab.texts(css(".bakery .flag")) == ["Solved: play here"]
  expect tab.has_text(css(".advice"), "The gauges mislead here.")
}
