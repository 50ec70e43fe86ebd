import test_tabs { css, open_tab }

with test_tabs

test "the help says what the suitcases on a sign mean" {
  tab = open_tab("/")
  tab.press_in("How to play", "enter")
  expect tab.has_text(css(".help"), "Until it's used, it stands by the counter's name")
}
