import test_tabs { css, open_tab, wait }
import ./page_helpers { take_turns }

with test_tabs

test "the keys do what the help says, and do nothing while it's open" {
  tab = open_tab("/")
  tab.click("How to play")
  tab.press("w")
  tab.click("Got it")
  expect tab.is_disabled("Undo")
  tab.press("s")
  tab.press("m")
  expect tab.texts(css(".advice .certainty")) == ["Solved"] and tab.count(css(".suggested")) == 1
  tab.press("w")
  tab.press("w")
  expect tab.texts(css(".news")) == ["You waited. Juno is thinking…"]
  tab.press("u")
  expect tab.is_disabled("Undo")
}

test "holding U takes back one turn, and not the whole game" {
  tab = open_tab("/")
  take_turns(tab, ["Advance to serve Ada", "Advance to serve Gia and Hal"])
  tab.key_down("u")
  tab.key_repeat("u")
  tab.key_up("u")
  expect tab.texts(css(".scores dd")) == ["13", "0"]
}

test "a key that's held down does just what one press does" {
  set_time_limit(120s)
  keys = each(all_commands).keys
  (pressing, holding) = (open_tab("/"), open_tab("/", browser: "other"))
  for label in ["Advance to serve Ada", "Advance to serve Gia and Hal"] {
    for tab in [pressing, holding] { tab.click(label) }
    wait(2s)
  }

  pressing.press(keys)
  holding.key_down(keys)
  for _ in 0..3 {
    wait(2s)
    holding.key_repeat(keys)
  }

  holding.key_up(keys)
  expect holding.texts(css("main")) == pressing.texts(css("main"))
}
