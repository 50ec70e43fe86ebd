// Helpers for the tests that drive the page.
import test_tabs { BrowserTab, css, open_blank_tab, role, wait }

pub fn open_phone(width: Int, height: Int) -> BrowserTab {
  tab = open_blank_tab()
  tab.add_touch_screen()
  tab.visit("/")
  tab.resize(width, height)
  tab
}

pub fn start_day(tab: BrowserTab, day: Int, rival: Str = "Juno answers every threat") {
  tab.click("New game")
  tab.click(rival)
  tab.type(css("[inputmode]"), "{day}")
  tab.click("Start")
}

// Presses each button, and lets the rival answer.
pub fn take_turns(tab: BrowserTab, labels: [Str]) {
  for label in labels {
    tab.click(label)
    wait(2s)
  }
}

// A target for each move's button, from the top line down.
pub fn move_buttons(tab: BrowserTab) -> List<Text> {
  var buttons = List<Text>()
  for row in 1..=tab.count(css(".line")) {
    for column in 1..=7 {
      cell = ".line:nth-child({row} of .line) .moves > :nth-child({column})"
      for place in 1..=tab.count(css("{cell} > .move")) {
        buttons.push(css("{cell} > :nth-child({place})"))
      }
    }
  }

  buttons
}

// Goes to a move by the Tab key alone, backward if it's in a line that the focus has passed.
pub fn tab_to(tab: BrowserTab, label: Str) {
  is_behind = tab.count(css(".line:has([aria-label='{label}']) ~ .line:focus-within")) > 0
  for _ in 0..80 {
    if tab.is_focused(role(:button, label)) { return }
    tab.press(if is_behind { "shift+tab" } else { "tab" })
  }

  panic("the Tab key doesn't reach {label}")
}

pub fn follow_the_solver(tab: BrowserTab) {
  while tab.count(css(".review")) == 0 {
    tab.click("Solve it exactly")
    if tab.is_visible("Show the move") {
      tab.click("Show the move")
      tab.click(css(".suggested"))
    } else {
      tab.click(if tab.is_visible("End day") { "End day" } else { "Wait" })
    }

    wait(2s)
  }
}

// The sentence by the Wait button, which is empty when there isn't one.
pub fn sentence(tab: BrowserTab) -> Text { tab.texts(css(".closing")).join("") }

// The lines' names, from the top down.
pub fn listed(tab: BrowserTab) -> Text { tab.texts(css(".line h2")).join(", ") }

pub fn open_drill(tab: BrowserTab, day: Int) {
  if tab.count(css(".drills")) == 0 { tab.click("Drills") }
  tab.type("Drill number", "{day}")
  tab.click("Open")
}

// A drill's verdict, with its labels. It's empty when there isn't one.
pub fn verdict_on(tab: BrowserTab) -> List<Text> {
  tab.texts(css(":is(.ruling, .reading) :is(h2, h3, .certainty, p)"))
}

// The tallies, and the button for missed drills.
pub fn record_on(tab: BrowserTab) -> List<Text> {
  tab.texts(css(".tallies li, .drills .controls > :first-child"))
}
