import test_tabs { BrowserTab, css, open_tab, wait }
import ../page_helpers { layout_widths, open_drill, readings, record_on, take_turns, verdict_on }

with test_tabs

fn title(tab: BrowserTab) -> Text { tab.texts(css(".drills h2"))[0] }

fn expect_record(tab: BrowserTab, answer: Str, ignore: Str, missed: Int) {
  expect record_on(tab) == [
    "Threats to answer: {answer} right",
    "Threats to ignore: {ignore} right",
    "Missed ({missed})",
  ]
}

// Takes a turn in a drill that's still covered, and checks the solved part of the verdict.
fn call(tab: BrowserTab, label: Str, ruling: Str, worths: (Int, Int), cost: Int? = none) {
  expect tab.count(css(".cover")) == 5
  tab.click(label)
  said = verdict_on(tab)
  expect said[..3]
    == ["{ruling} call", "Solved", "Answering is worth +{worths.0}, and ignoring +{worths.1}."]
  if cost is some(coins) {
    expect said[3].contains(if coins == 0 { "Nothing was better." } else { "It cost you {coins}." })
  }
}

test "the record counts each drill's first call, through misses, a reload and two tabs" {
  set_time_limit(120s)
  tab = open_tab("/")
  take_turns(tab, ["Advance to serve Ada"])
  day = tab.texts(css(".masthead p, .scene, .scoreboard"))
  tab.click("Drills")
  expect title(tab) == "Drill 1"
  expect_record(tab, "0 of 0", "0 of 0", 0)
  call(tab, "Advance to serve Abe", "Right", (8, 6), cost: 0)
  expect_record(tab, "1 of 1", "0 of 0", 0)

  // A poor move can still be the right call.
  tab.click("Next drill")
  expect title(tab) == "Drill 2"
  expect tab.has_text(css(".news"), "Stella swapped Kit with Ida at the post office.")
  call(tab, "Swap Jo with Hal", "Right", (6, 1), cost: 7)
  expect_record(tab, "2 of 2", "0 of 0", 0)
  expect tab.is_disabled("Missed (0)")

  open_drill(tab, 8)
  call(tab, "Advance to serve Max", "Wrong", (4, 8), cost: 4)
  expect readings(tab) == ["≈ 4.9", "≈ 2", "≈ 2", "≈ 4", "Settled"]
  expect verdict_on(tab)[4] == "The gauges would ignore"
  open_drill(tab, 34)
  call(tab, "Swap Cy with Bea", "Wrong", (5, 7))
  expect readings(tab) == ["≈ 2.8", "Settled", "Settled", "≈ 4", "≈ 4.5"]
  expect verdict_on(tab)[4] == "The gauges would answer"
  expect_record(tab, "2 of 2", "0 of 2", 2)

  tab.reload()
  expect tab.texts(css(".masthead p, .scene, .scoreboard")) == day
  tab.click("Drills")
  expect title(tab) == "Drill 3"
  expect_record(tab, "2 of 2", "0 of 2", 2)
  tab.click("Missed (2)")
  expect title(tab) == "Drill 8"
  call(tab, "Leave a bag by Max", "Wrong", (4, 8))
  tab.click("Missed (2)")
  expect title(tab) == "Drill 34"
  call(tab, "Wait", "Right", (5, 7), cost: 4)
  expect_record(tab, "2 of 2", "0 of 2", 1)

  second = open_tab("/")
  for each_tab in [tab, second] { open_drill(each_tab, 4) }
  expect tab.texts(css(".scores dd")) == ["29", "8"]
  call(tab, "Swap Lou with Hal", "Wrong", (4, 6))
  expect verdict_on(tab)[4] == "The gauges can't choose"
  expect tab.texts(css(":is(.post_office, .station) .urgency")) == ["≈ 2", "≈ 2"]
  wait(1s)
  call(second, "Leave a bag by Bea", "Right", (4, 6))
  wait(1s)
  for each_tab in [tab, second] { expect_record(each_tab, "2 of 2", "0 of 3", 1) }
}

test "a first call counts even if this tab hasn't yet heard of it" {
  (tab, other) = (open_tab("/"), open_tab("/", browser: "other"))
  for each_tab in [tab, other] { each_tab.click("Drills") }
  other.press("w")
  tab.store(:local, "drills", other.stored(:local, "drills"), is_heard: false)
  expect_record(tab, "0 of 0", "0 of 0", 0)
  tab.click("Advance to serve Abe")
  expect_record(tab, "0 of 1", "0 of 0", 0)
}

test "Drills and Next drill pass over the drills that you've called, but not those you've seen" {
  set_time_limit(120s)
  tab = open_tab("/")
  for number in [2, 77, 81] {
    open_drill(tab, number)
    tab.press("w")
  }

  tab.click("Drills")
  expect title(tab) == "Drill 1"
  tab.click("Next drill")
  expect title(tab) == "Drill 3"
  open_drill(tab, 76)
  tab.click("Next drill")
  expect title(tab) == "Drill 84"

  // Those days needn't be played through again.
  expect (tab.stored(:local, "drills") else "").contains(`"without_drill":[78,79,80,82,83]`)
}

test "the last drill that there is has no next one" {
  tab = open_tab("/")

  // The very last day has no drill.
  last = Int.max_value() - 1
  open_drill(tab, last)
  tab.press("w")
  tab.click("Next drill")
  expect title(tab) == "Drill {last}"
  expect tab.texts(css(".refusal")) == ["There are no more drills above this one."]
  record = record_on(tab)
  tab.reload()
  tab.click("Drills")
  expect record_on(tab) == record and record[..2].any(tally => tally.contains("of 1"))
}

test "a damaged record starts afresh, and a full storage doesn't stop a drill" {
  tab = open_tab("/")
  tab.store(:local, "drills", each("nonsense", `{"missed":[0]}`))
  tab.set_storage_full(each(false, true))
  tab.click("Drills")
  call(tab, "Wait", "Wrong", (8, 6))
  tab.click("Next drill")
  expect title(tab) == "Drill 2"
  expect_record(tab, "0 of 1", "0 of 0", 1)
}

test "a bad number, or a day with no drill, gets a sentence and leaves the board" {
  tab = open_tab("/")
  open_drill(tab, 15)
  board = tab.texts(css(".drills h2, .line, .sidebar"))
  expect board[0] == "Drill 15" and tab.count(css(".refusal")) == 0
  open_drill(tab, 16)
  expect tab.texts(css(".refusal")) == ["Day 16 has no drill."]
  for text in ["0", "x", ""] {
    tab.type("Drill number", text)
    tab.press("enter")
    expect tab.texts(css(".refusal"))
      == ["That has to be a whole number, from 1 to about nine quintillion."]
  }

  expect tab.texts(css(".drills h2, .line, .sidebar")) == board
  tab.click("Next drill")
  expect title(tab) == "Drill 17" and tab.value("Drill number") == "17"
  expect tab.count(css(".refusal")) == 0
  tab.press("w")
  expect verdict_on(tab)[2] == "Answering is worth +7, and ignoring +3."
}

test "a key that's typed in the number's field isn't a call" {
  tab = open_tab("/")
  tab.click("Drills")
  tab.press_in("Drill number", "w")
  expect tab.count(css(".cover")) == 5
}

test "playing on from a bad number raises no other alarm" {
  tab = open_tab("/")
  tab.click("Drills")
  tab.type("Drill number", "x")
  take_turns(tab, ["Wait", "Play it out", "Next drill"])
  expect not tab.screen().contains("You had typed") and tab.count(css(".refusal")) == 0
}

test "every stage of a drill fits every layout, even with the longest number" {
  set_time_limit(120s)
  tab = open_tab("/")
  open_drill(tab, Int.max_value() - 1)
  for label in ["Open", "Wait", "Next drill", "Play it out"] {
    take_turns(tab, [label])
    for width in layout_widths {
      tab.resize(width, 740)
      expect not tab.overflows_horizontally(css("html, .panel, .panel button, .line, .cover"))
    }
  }
}
