import test_tabs { css, open_tab, wait }

with test_tabs

test "once the rival has waited, the button says that waiting will end the day, and it does" {
  tab = open_tab("/")
  tab.click("Lessons")
  tab.click("Lesson 4")
  tab.click("Leave a bag by Ben")
  wait(2s)
  tab.click("Leave a bag by Max")
  wait(2s)
  expect tab.texts(css(".news")) == ["Prudence waited. Your turn."]
  tab.click("End day")
  expect tab.texts(css(".scores dd")) == ["{15 + 5 + 6}", "{2 + 10 + 9 + 2}"]
}
