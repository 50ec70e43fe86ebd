import test_tabs { css, open_tab, wait }

with test_tabs

test "advancing pays both sides' clients once, even on a double click, and changes no other line" {
  tab = open_tab("/")
  bakery = tab.attribute(css(".bakery .scene"), "aria-label")
  tab.double_click("Advance to serve Gia and Hal")
  expect tab.texts(css(".scores dd")) == ["10", "15"]
  expect tab.texts(css(".paid.you")) == ["10"] and tab.texts(css(".paid.rival")) == ["15"]
  expect tab.attribute(css(".bakery .scene"), "aria-label") == bakery
  expect tab.texts(css(".news"))
    == ["You advanced to serve Gia and Hal at the post office. Juno is thinking…"]
  wait(2s)
  expect tab.is_visible("Your turn.") and tab.is_visible("Juno moved here")
}

test "a new game takes the chosen day and rival, and the old rival doesn't answer in it" {
  tab = open_tab("/")
  first_day = tab.texts(css(".place"))
  tab.click("Advance to serve Ada")
  tab.click("New game")
  tab.click("Gus grabs the biggest tip")
  tab.click("Start")
  wait(3s)
  expect tab.is_visible("Day 2, against Gus, who grabs the biggest tip")
  expect tab.texts(css(".place")) != first_day
  expect tab.texts(css(".scores dd")) == ["0", "0"] and tab.count(css(".flag.rival")) == 0
}

test "two tabs share one game, and the rival answers each turn once" {
  (first, second) = (open_tab("/"), open_tab("/"))
  first.click("Advance to serve Ada")
  wait(3s)
  second.click("Advance to serve Gia and Hal")
  wait(3s)
  expect first.texts(css(".scene")) == second.texts(css(".scene"))
  expect first.texts(css(".scores dd")) == ["23", "15"] and first.is_visible("Your turn.")
}
