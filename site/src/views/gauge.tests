import test_tabs { css, open_tab }

with test_tabs

// The figures for day 1 come from a separate program.
test "each line quotes its own results and urgency" {
  tab = open_tab("/")
  expect tab.texts(css(".results dd"))
    == ["−2", "−6", "−1", "−3", "0", "−5", "+3", "−3", "+18", "+10"]
  expect tab.texts(css(".urgency")) == ["≈ 2", "≈ 7", "≈ 3.5", "≈ 5", "≈ 4.5"]
  expect tab.attribute(css(".pharmacy .needle"), "style") == "rotate: 63deg;"
}

test "a gauge previews a move, and then follows it" {
  tab = open_tab("/")
  tab.hover("Swap Raj with Otto")
  expect tab.texts(css(".pharmacy .urgency")) == ["3.5 → 7.3"]
  tab.click("Swap Raj with Otto")
  expect tab.texts(css(".urgency")) == ["≈ 2", "≈ 7", "≈ 7.3", "≈ 5", "≈ 4.5"]
  expect tab.texts(css(".pharmacy .results dd")) == ["+12", "0"]
}
