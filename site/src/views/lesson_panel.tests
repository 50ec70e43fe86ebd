import test_tabs { css, open_tab, wait }
import ../page_helpers { take_turns }

with test_tabs

test "the coach says to answer a large threat, and to ignore a small one" {
  tab = open_tab("/")
  tab.click("Lessons")
  expect tab.count(css(".advice h3")) == 0
  tab.click("Advice")
  take_turns(tab, ["Lesson 2"])
  expect tab.texts(css(".advice h3")) == ["Answer at the bakery"]
  expect tab.has_text(css(".advice"), "worth about 8. The best move elsewhere is worth about 5.")
  take_turns(tab, ["Lesson 3"])
  expect tab.texts(css(".advice h3")) == ["Ignore the threat"]
  expect tab.has_text(
    css(".advice"),
    "bakery is worth about 3. Play at the post office, where a move is worth about 5.",
  )
}

test "solving corrects an estimate that was wrong" {
  tab = open_tab("/")
  tab.click("Lessons")
  tab.click("Lesson 5")
  tab.click("Advice")
  expect tab.texts(css(".post_office .flag")) == ["Estimate: play here"]
  tab.click("Solve it exactly")
  expect tab.texts(css(".bakery .flag")) == ["Solved: play here"]
  expect tab.has_text(css(".advice"), "The gauges mislead here.")
}

test "a lesson is passed by winning it, and not by finishing it" {
  tab = open_tab("/")
  tab.click("Lessons")
  take_turns(tab, ["Lesson 2"])
  tab.click("Swap Ida with Gia")
  expect tab.texts(css(".mark p"))
    == ["It cost you 6. You could have advanced to serve Ada at the bakery."]
  wait(2s)
  expect tab.texts(css(".scores dd")) == ["11", "14"]
    and tab.texts(css(".review h2")) == ["Prudence wins by 3"]

  // The lead was 3 until your turn, and then −3. With only two lines, the gauges agree.
  expect tab.attribute(css("polyline.exact"), "points") == "30,22 111,22 192,118 274,118"
  expect tab.attribute(css("polyline.estimated"), "points") == "30,22 111,22 192,118 274,118"
  expect tab.count(css(".passed")) == 0
  take_turns(tab, ["Try again", "Advance to serve Ada", "Wait"])
  expect tab.texts(css(".review h2")) == ["You win by 3"] and tab.count(css(".passed")) == 1
  tab.click("Receipts")
  expect tab.texts(css("tbody td")).join(" ")
    == "Ada Bakery You 12 Cleo Bakery Prudence 4 Gia Post office Prudence 7 Ida Post office You 2"
  tab.click("Close")
  tab.click("Next lesson")
  expect tab.is_visible("The same threat?")
}

test "the day's game is still there after a lesson" {
  tab = open_tab("/")
  tab.click("Advance to serve Gia and Hal")
  tab.click("Station close-up")
  tab.click("Lessons")
  expect tab.texts(css(".close-up h2")) == ["Bakery"]
  tab.click("Swap Ben with Ada")
  tab.click("Back to day 1")
  expect tab.texts(css(".scores dd")) == ["10", "15"]
  wait(2s)
  expect tab.is_visible("Juno moved here")
}

test "a passed lesson is kept through a reload, and the last lesson leads back to the day" {
  set_time_limit(120s)
  tab = open_tab("/")
  take_turns(tab, ["Advance to serve Ada", "Lessons", "Swap Ben with Ada", "Swap Ida with Gia"])
  expect tab.texts(css(".review h2")) == ["You win by 2"]
  tab.reload()
  tab.click("Lessons")
  expect tab.texts(css(".lesson h2")) == ["A threat"]
  expect tab.texts(css(".lesson button:has(.passed)")) == ["Lesson 1"]
  take_turns(tab, ["Lesson 5", "Swap Cleo with Ben", "Swap Ida with Gia", "End day"])
  expect tab.texts(css(".review h2")) == ["You win by 2"]
  expect tab.texts(css(".review button")) == ["Receipts", "Play a full day"]
  tab.click("Play a full day")
  expect tab.is_visible("Day 1, against Juno, who answers every threat")
  expect tab.texts(css(".scores dd")) == ["13", "0"]
}
