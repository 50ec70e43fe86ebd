import test_tabs { css, open_tab }

with test_tabs

test "a line offers just the moves that its rules allow" {
  tab = open_tab("/")
  expect tab.count(css(".bakery .move")) == 4
  for label in [
    "Advance to serve Ada",
    "Swap Eve with Dev",
    "Leave a bag by Ada",
    "Leave a bag by Eve",
  ] {
    expect tab.is_visible(label)
  }
}
