import test_tabs { css, open_tab, wait }
import ../page_helpers { take_turns }

with test_tabs

test "a lesson is passed by winning it, and not by finishing it" {
  tab = open_tab("/")
  tab.click("Lessons")
  take_turns(tab, ["Lesson 2"])
  tab.click("Swap Ida with Gia")
  expect tab.texts(css(".mark p"))
    == ["It cost you 6. You could have advanced to serve Ada at the bakery."]
  wait(2s)
  expect tab.texts(css(".scores dd")) == ["11", "14"]
    and tab.texts(css(".review h2")) == ["Prudence wins by 3"]

  // The lead was 3 until your turn, and then −3. With only two lines, the gauges agree.
  expect tab.attribute(css("polyline.exact"), "points") == "30,22 111,22 192,118 274,118"
  expect tab.attribute(css("polyline.estimated"), "points") == "30,22 111,22 192,118 274,118"
  expect tab.count(css(".passed")) == 0
  take_turns(tab, ["Try again", "Advance to serve Ada", "Wait"])
  expect tab.texts(css(".review h2")) == ["You win by 3"] and tab.count(css(".passed")) == 1
  tab.click("Receipts")
  expect tab.texts(css("tbody td")).join(" ")
    == "Ada Bakery You 12 Cleo Bakery Prudence 4 Gia Post office Prudence 7 Ida Post office You 2"
  tab.click("Close")
  tab.click("Next lesson")
  expect tab.is_visible("The same threat?")
}

test "a passed lesson is kept through a reload, and the last lesson leads back to the day" {
  set_time_limit(120s)
  tab = open_tab("/")
  take_turns(tab, ["Advance to serve Ada", "Lessons", "Swap Ben with Ada", "Swap Ida with Gia"])
  expect tab.texts(css(".review h2")) == ["You win by 2"]
  tab.reload()
  tab.click("Lessons")
  expect tab.texts(css(".lesson h2")) == ["A threat"]
  expect tab.texts(css(".lesson button:has(.passed)")) == ["Lesson 1"]
  take_turns(tab, ["Lesson 5", "Swap Cleo with Ben", "Swap Ida with Gia", "End day"])
  expect tab.texts(css(".review h2")) == ["You win by 2"]
  expect tab.texts(css(".review button")) == ["Receipts", "Play a full day"]
  tab.click("Play a full day")
  expect tab.is_visible("Day 1, against Juno, who answers every threat")
  expect tab.texts(css(".scores dd")) == ["13", "0"]
}
