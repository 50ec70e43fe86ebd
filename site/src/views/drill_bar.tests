import test_tabs { css, open_tab }
import ../helpers { open_drill }

with test_tabs

test "a bad number, or a day with no drill, gets a sentence and leaves the board" {
  tab = open_tab("/")
  open_drill(tab, 15)
  board = tab.texts(css(".drills h2, .line, .sidebar"))
  expect board[0] == "Drill 15" and tab.count(css(".refusal")) == 0
  open_drill(tab, 16)
  expect tab.texts(css(".refusal")) == ["Day 16 has no drill."]
  for text in ["0", "x", ""] {
    tab.type("Drill number", text)
    tab.press("enter")
    expect tab.texts(css(".refusal"))
      == ["That has to be a whole number, from 1 to about nine quintillion."]
  }

  expect tab.texts(css(".drills h2, .line, .sidebar")) == board
}

test "a key that's typed in the number's field isn't a call" {
  tab = open_tab("/")
  tab.click("Drills")
  tab.press_in("Drill number", "w")
  expect tab.count(css(".cover")) == 5
}
