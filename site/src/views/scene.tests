import test_tabs { css, open_tab }

with test_tabs

test "a bag leaves the sign, and is drawn at its place in its owner's color" {
  tab = open_tab("/")
  tab.click("Leave a bag by Otto")
  expect tab.count(css(".pharmacy .spare.you")) == 0
    and tab.count(css(".pharmacy .spare.rival")) == 1

  // Otto is third, at 308, and a bag stands just in front of its person.
  expect tab.count(css(".bag")) == 1
  expect tab.attribute(css(".pharmacy .bag.you"), "style") == "translate: 285px 78px;"
}

test "advancing takes the front inside, and moves the rest up" {
  tab = open_tab("/")
  dev = css(".bakery .person.stranger")
  expect tab.attribute(dev, "style") == "translate: 380px 78px;"
  tab.click("Advance to serve Ada")
  expect tab.attribute(dev, "style") == "translate: 308px 78px;"
  expect tab.attribute(css(".person.inside"), "style") == "translate: 104px 78px;"
}

test "each excuse has a bubble, and a swap uses one up" {
  tab = open_tab("/")
  expect tab.count(css(".post_office .you .excuse")) == 2
  tab.click("Swap Ida with Gia")
  expect tab.count(css(".post_office .you .excuse")) == 1
  expect tab.count(css(".post_office .rival .excuse")) == 2
}

test "a swap is previewed, and then draws each person in the other's place" {
  tab = open_tab("/")
  (eve, dev) = (css(".bakery .person.you:has(.excuse)"), css(".bakery .person.stranger"))
  eves_place = tab.attribute(eve, "style")
  tab.hover("Swap Eve with Dev")
  expect tab.count(css(".spotlight")) == 2
  tab.click("Swap Eve with Dev")
  expect tab.attribute(dev, "style") == eves_place and tab.count(css(".spotlight")) == 0
}
