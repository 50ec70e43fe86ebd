import test_tabs { css, open_tab, wait }
import ../page_helpers { start_day, take_turns }

with test_tabs

test "the help says what the suitcases on a sign mean" {
  tab = open_tab("/")
  tab.press_in("How to play", "enter")
  expect tab.has_text(css(".help"), "Until it's used, it stands by the counter's name")
}

// Each tooltip that the keyboard can't reach, and the words that stand in for it in the help.
const explained: List<(Text, Text)> = [
  ("Roughly how many coins it's worth to move here first", "what it's worth to move there first"),
  (
    "Your final lead in this line, if it's played perfectly and by itself",
    "final lead in a line, if you both play it perfectly and by itself",
  ),
  (
    "Your final lead in this line, if everyone were served where they stand",
    "final lead in a line if everyone were served where they stand",
  ),
  (
    "How many coins you'd miss here if the day ended now",
    "how many coins you'd miss there if the day ended now",
  ),
  ("You still have a bag", "stands by the counter's name, in its side's color"),
  ("Your rival still has a bag", "stands by the counter's name, in its side's color"),
]

test "every tooltip is on a button, or else the help says the same" {
  tab = open_tab("/")
  match each("day", "lesson", "collect") {
    "lesson" => tab.click("Lessons")
    "collect" => {
      start_day(tab, 2)
      take_turns(tab, ["Leave a bag by Otto"])
    }
    else => {}
  }

  unreachable = "[data-tip]:not(button)"
  expect tab.count(css(unreachable))
    == explained.sum(((tip, _)) => tab.count(css("{unreachable}[data-tip=\"{tip}\"]")))
  tab.click("How to play")
  for (_, words) in explained { expect tab.has_text(css(".help"), words) }
}

test "waiting can get you less than Go 2nd, and the help warns of it" {
  tab = open_tab("/")
  start_day(tab, 2)
  take_turns(tab, ["Leave a bag by Otto"])
  tab.click("Wait")
  result = css(".pharmacy .results > div")
  expect tab.texts(result) == ["Go 1st −6", "Go 2nd −6", "As it stands −12"]
  wait(2s)
  expect tab.texts(result) == ["Final −12"]
  tab.click("How to play")
  expect tab.has_text(css(".help"), "so if you wait, you may get less")
}

test "the help explains the sentence by Wait, and that a settled line may still need a move" {
  tab = open_tab("/")
  tab.click("How to play")
  expect tab.has_text(css(".help"), "whoever goes first, but it may still need a move")
  expect tab.has_text(css(".help"), "the sentence by the Wait button says who would win then")
}

test "the help explains drills" {
  tab = open_tab("/")
  tab.click("How to play")
  for words in [
    "A move in that line answers it, and any other turn, even a wait, ignores it",
    "a poor move can still be the right call",
    "Only your first call on a drill counts",
    "Nothing that you play there is a call",
  ] {
    expect tab.has_text(css(".help"), words)
  }
}

test "the help explains the switch that sorts the lines" {
  tab = open_tab("/")
  tab.click("How to play")
  expect tab.has_text(css(".help"), "Most urgent first, the switch above the lines, sorts them")
  expect tab.has_text(css(".help"), "A drill isn't sorted until you've called")
}
