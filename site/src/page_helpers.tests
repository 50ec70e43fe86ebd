// Helpers for the tests that drive the page.
import test_tabs { BrowserTab, css, open_blank_tab, open_tab, role, wait }

pub const order_switch = "Most urgent first"

// Each width but the first is the narrowest that has its layout.
pub const layout_widths: List<Int> = [320, 481, 833, 1185]

// Each line's class, in the usual order.
pub const shops: List<Text> = ["bakery", "post_office", "pharmacy", "box_office", "station"]

pub fn open_window(width: Int, height: Int) -> BrowserTab {
  tab = open_tab("/")
  tab.resize(width, height)
  tab
}

pub fn open_phone(width: Int, height: Int) -> BrowserTab {
  tab = open_blank_tab()
  tab.add_touch_screen()
  tab.visit("/")
  tab.resize(width, height)
  tab
}

pub fn start_day(tab: BrowserTab, day: Int, rival: Str = "Juno answers every threat") {
  tab.click("New game")
  tab.click(rival)
  tab.type(css("[inputmode]"), "{day}")
  tab.click("Start")
}

pub type Means = mouse | finger | keyboard

pub fn turn_sorting_on(tab: BrowserTab, by: Means = :mouse) {
  match by {
    :mouse => tab.click(order_switch)
    :finger => tab.tap(order_switch)
    :keyboard => tab.press_in(order_switch, "space")
  }
}

// Presses each button, and lets the rival answer.
pub fn take_turns(tab: BrowserTab, labels: [Str]) {
  for label in labels {
    tab.click(label)
    wait(2s)
  }
}

// A target for each move's button in one line. It fits that line however the lines are sorted.
pub fn move_buttons_at(tab: BrowserTab, shop: Str) -> List<Text> {
  var buttons = List<Text>()
  for column in 1..=7 {
    cell = ".{shop} .moves > :nth-child({column})"
    for place in 1..=tab.count(css("{cell} > .move")) {
      buttons.push(css("{cell} > :nth-child({place})"))
    }
  }

  buttons
}

// The same for every line, from the top one down.
pub fn move_buttons(tab: BrowserTab) -> List<Text> {
  tab.texts(css(".line h2"))
    .flat_map(title => move_buttons_at(tab, title.lower_ascii().replace(" ", "_")))
}

// Goes to a move by the Tab key alone, backward if it's in a line that the focus has passed.
pub fn tab_to(tab: BrowserTab, label: Str) {
  is_behind = tab.count(css(".line:has([aria-label='{label}']) ~ .line:focus-within")) > 0
  for _ in 0..80 {
    if tab.is_focused(role(:button, label)) { return }
    tab.press(if is_behind { "shift+tab" } else { "tab" })
  }

  panic("the Tab key doesn't reach {label}")
}

pub fn follow_the_solver(tab: BrowserTab) {
  while tab.count(css(".review")) == 0 {
    tab.click("Solve it exactly")
    if tab.is_visible("Show the move") {
      tab.click("Show the move")
      tab.click(css(".suggested"))
    } else {
      tab.click(if tab.is_visible("End day") { "End day" } else { "Wait" })
    }

    wait(2s)
  }
}

// The sentence by the Wait button, which is empty when there isn't one.
pub fn sentence(tab: BrowserTab) -> Text { tab.texts(css(".closing")).join("") }

// The lines' names, from the top down.
pub fn listed(tab: BrowserTab) -> Text { tab.texts(css(".line h2")).join(", ") }

// What each gauge reads, such as "≈ 7" or "Settled", from the top down.
pub fn readings(tab: BrowserTab) -> List<Text> { tab.texts(css(".urgency")) }

// The words under each reading, such as "no hurry".
pub fn notes(tab: BrowserTab) -> List<Text> { tab.texts(css(".urgency + small")) }

// One figure, such as "Go 1st", from each gauge that has it.
pub fn figures(tab: BrowserTab, name: Str) -> List<Text> {
  tab.texts(css(".results > div"))
    .filter_map(row => row.strip_prefix("{name} ").map(it => Text(it)))
}

// One line's reading, then its note, and then each of its figures with its name.
pub fn gauge(tab: BrowserTab, shop: Str) -> List<Text> {
  tab.texts(css(".{shop} :is(.urgency, .urgency + small, .results > div)"))
}

// One line's reading, and how many people are lit up in it.
pub fn preview_in(tab: BrowserTab, shop: Str) -> (Text, Int) {
  (gauge(tab, shop)[0], tab.count(css(".{shop} .spotlight")))
}

pub fn open_drill(tab: BrowserTab, day: Int) {
  if tab.count(css(".drills")) == 0 { tab.click("Drills") }
  tab.type("Drill number", "{day}")
  tab.click("Open")
}

// A drill's verdict, with its labels. It's empty when there isn't one.
pub fn verdict_on(tab: BrowserTab) -> List<Text> {
  tab.texts(css(":is(.ruling, .reading) :is(h2, h3, .certainty, p)"))
}

// The tallies, and the button for missed drills.
pub fn record_on(tab: BrowserTab) -> List<Text> {
  tab.texts(css(".tallies li, .drills .controls > :first-child"))
}
