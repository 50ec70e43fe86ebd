import test_tabs { css, open_tab }

with test_tabs

test "the close-up draws the chosen line's walls, which meet at its urgency" {
  tab = open_tab("/")
  tab.click("Pharmacy close-up")
  expect tab.texts(css(".close-up .before")) == ["0", "−5"]

  // The walls meet 3.5 tenths of the way from 30 to 274, and halfway down from 24 to 84.
  first = tab.attribute(css(".close-up .wall.you"), "points") else ""
  second = tab.attribute(css(".close-up .wall.rival"), "points") else ""
  expect first.starts_with("30.0,24.0 ") and first.ends_with(" 115.4,54.0")
  expect second.starts_with("30.0,84.0 ") and second.ends_with(" 115.4,54.0")
  expect tab.attribute(css(".elsewhere"), "d") == "M200.8 20 V104"
}

test "the close-up follows the pointer, and leaves its own line out of what's elsewhere" {
  tab = open_tab("/")
  tab.hover("Swap Raj with Otto")
  tab.click("Swap Raj with Otto")
  expect tab.texts(css(".close-up h2")) == ["Pharmacy"]
  expect tab.texts(css(".now")) == ["(now about 7)"]
    and tab.has_text(css(".close-up p"), "about 7.3.")
}

test "the close-up points out a forcing move, and only where there is one" {
  tab = open_tab("/")
  tab.click("Lessons")
  tab.click("Lesson 5")
  expect tab.has_text(css(".close-up p"), "forces an answer")
  tab.click("Post office close-up")
  expect not tab.has_text(css(".close-up p"), "forces an answer")
}
