// What the page says is at stake when the day ends.
import test_tabs { BrowserTab, css, open_tab, wait }
import ./counter { Counter }
import ./page_helpers { figures, gauge, notes, readings, sentence, start_day, take_turns }
import ./rivals { Rival }
import ./signs { the }

with test_tabs

// Juno has just waited, and every line is settled or closed.
fn late_on_day_27() -> BrowserTab {
  tab = open_tab("/")
  start_day(tab, 27)
  take_turns(tab, [
    "Advance to serve Abe", "Advance to serve Tess", "Swap Raj with Otto", "Swap Pia with Max",
    "Swap Eve with Finn", "Swap Kit with Ida", "Advance to serve Kit and Jo",
  ])
  tab
}

test "a settled line that still needs a move doesn't say that there's no hurry" {
  set_time_limit(120s)
  tab = late_on_day_27()
  expect tab.texts(css(".scores dd")) == ["72", "51"]
  expect readings(tab) == ["Closed", "Settled", "Closed", "Settled", "Settled"]
  expect notes(tab) == ["no hurry", "no hurry", "no hurry", "no hurry", "collect 5"]
  expect tab.texts(css(".collect")) == ["collect 5"]
  expect figures(tab, "Final") == ["−6", "0"] and figures(tab, "As it stands") == ["−3", "+9", "−1"]
  expect gauge(tab, "station")
    == ["Settled", "collect 5", "Go 1st +4", "Go 2nd +4", "As it stands −1"]
  expect sentence(tab) == "End the day now and Juno wins by 1."
  tab.click("End day")
  expect tab.texts(css(".scores dd")) == ["85", "86"]
}

test "the close-up says that a line needs a move just while its gauge says to collect" {
  set_time_limit(120s)
  tab = late_on_day_27()
  settled: Text = "Played well, this line ends the same way whoever goes first."
  tab.click("Station close-up")
  expect tab.texts(css(".close-up p"))
    == ["{settled} But it still needs a move: you have 5 to collect here before the day ends."]
  take_turns(tab, ["Swap Eli with Dot"])
  expect tab.texts(css(".close-up h2, .close-up p")) == ["Station", settled]
}

test "collecting after an undo wins the day, and a reload changes nothing" {
  set_time_limit(120s)
  tab = late_on_day_27()
  take_turns(tab, ["End day", "Undo"])
  expect notes(tab)[4] == "collect 5"
  take_turns(tab, ["Swap Eli with Dot"])
  for _ in 0..2 {
    expect notes(tab)[4] == "no hurry" and figures(tab, "As it stands") == ["−3", "+9", "+4"]
    expect sentence(tab) == "End the day now and you win by 4."
    tab.reload()
  }

  tab.click("End day")
  expect tab.texts(css(".scores dd")) == ["90", "86"]
}

test "a day or a lesson starts by showing how it stands" {
  tab = open_tab("/")
  expect figures(tab, "As it stands") == ["−2", "−3", "−3", "+3", "+12"]
  expect sentence(tab) == "If Juno waits too, you win by 7."
  start_day(tab, 7)
  expect figures(tab, "As it stands") == ["+1", "−3", "+6", "+5", "−9"]
  expect sentence(tab) == "If Juno waits too, it's a tie."
  tab.click("Lessons")
  expect figures(tab, "As it stands") == ["−7", "+3", "−4"]
  expect sentence(tab) == "If Prudence waits too, Prudence wins by 8."
}

test "with Advice off, the page still shows what a wait puts at stake" {
  tab = open_tab("/")
  start_day(tab, 2)
  take_turns(tab, ["Advice", "Leave a bag by Otto"])
  pharmacy: List<Text> = ["Settled", "collect 6", "Go 1st −6", "Go 2nd −6", "As it stands −12"]
  expect not tab.is_checked("Advice") and gauge(tab, "pharmacy") == pharmacy
  expect sentence(tab) == "If Juno waits too, Juno wins by 5."
  tab.click("Wait")
  expect gauge(tab, "pharmacy") == pharmacy and sentence(tab) == ""
  wait(2s)
  expect figures(tab, "Final") == ["−2", "+8", "−12", "−5", "+6"]
  expect tab.texts(css(".news")) == ["Juno waited too. Juno wins by 5."]
}

test "a line may take more than one move to collect" {
  set_time_limit(120s)
  tab = open_tab("/")
  start_day(tab, 37, rival: "Stella follows the gauges")
  for _ in 0..7 { take_turns(tab, ["Show the move", css(".suggested")]) }
  expect gauge(tab, "station")
    == ["Settled", "collect 5", "Go 1st −9", "Go 2nd −9", "As it stands −14"]
  expect sentence(tab) == "End the day now and Stella wins by 1."
  take_turns(tab, ["Swap Flo with Eli"])
  expect gauge(tab, "station")
    == ["Settled", "collect 3", "Go 1st −9", "Go 2nd −9", "As it stands −12"]
  expect sentence(tab) == "End the day now and you win by 1."
}

fn number(figure: Str) -> Int {
  figure.replace("−", "-").to_int() else panic("that isn't a figure")
}

// The pointer is taken off any move first, since its preview would show in its gauge.
fn gauges_at_rest(tab: BrowserTab) -> List<List<Text>> {
  tab.hover("Undo")
  Counter.all.map(counter => gauge(tab, counter.name))
}

// Takes the coach's turn, and checks that neither it nor the answer changes another line's gauge.
fn follow_the_coach(tab: BrowserTab) {
  before = gauges_at_rest(tab)
  tab.press("m")
  if tab.count(css(".suggested")) == 1 { tab.click(css(".suggested")) } else { tab.press("w") }
  between = gauges_at_rest(tab)
  check_other_gauges(tab, before, between)
  wait(2s)
  check_other_gauges(tab, between, gauges_at_rest(tab))
}

fn check_other_gauges(tab: BrowserTab, before: [List<Text>], after: [List<Text>]) {
  news = tab.texts(css(".news"))[0]
  if news.contains("waited too") { return }
  for at, counter in Counter.all {
    if not news.contains(the(counter)) { expect after[at] == before[at] }
  }
}

test "through a day that's played by the gauges, the page keeps its word" {
  set_time_limit(120s)
  (day, rival) = each((3, Rival.greedy), (27, Rival.jumpy), (37, Rival.steady), (8, Rival.perfect))
  tab = open_tab("/")
  start_day(tab, day, rival: "{rival.title} {rival.habit}")
  var standing = List<Text>(), promise = ""
  while sentence(tab) != "" {
    standing = tab.texts(css(".results > :last-child dd"))
    promise = sentence(tab)
    least = (figures(tab, "Go 2nd") + figures(tab, "Final")).sum(figure => number(figure))
    if notes(tab).all(note => note == "no hurry") {
      expect standing.sum(figure => number(figure)) >= least
    }

    follow_the_coach(tab)
  }

  result = tab.texts(css(".review h2"))[0]
  expect tab.has_text(css(".news"), "waited too") and figures(tab, "Final") == standing
  expect promise.lower_ascii().ends_with(" {result.lower_ascii()}.")
}
