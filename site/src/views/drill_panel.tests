import test_tabs { BrowserTab, css, open_tab, wait }
import ../page_helpers {
  follow_the_solver, listed, move_buttons_at, open_drill, open_phone, open_window, order_switch,
  readings, record_on, sentence, shops, start_day, take_turns, turn_sorting_on, verdict_on,
}

with test_tabs

// Whatever draws a gauge, a verdict or advice, whether or not it's in sight.
const telltales = ".gauge, .needle, .settled, .close-up, .coach, .certainty, .advised, .suggested, "
  + ".ruling, [data-tip]:not(.move, .spare)"

fn expect_covered(tab: BrowserTab) {
  expect tab.count(css(telltales)) == 0 and tab.count(css(".cover")) == 5
  expect listed(tab) == "Bakery, Post office, Pharmacy, Box office, Station"

  // The switch's label is the same in every drill.
  screen = tab.screen().replace(order_switch, "").lower_ascii()
  for word in [
    "urgen", "go 1st", "go 2nd", "as it stands", "final", "settled", "hurry", "collect", "worth",
    "≈", "→", "estimate", "solve",
  ] {
    expect not screen.contains(word)
  }
}

test "nothing gives a drill away, even with sorting on, and Advice on in days and lessons" {
  set_time_limit(120s)
  tab = open_tab("/")
  take_turns(tab, [order_switch, "Lessons", "Advice", "Solve it exactly", "Show the move"])
  expect tab.count(css(telltales)) > 5
  open_drill(tab, each(1, 4, 34))
  for key in ["s", "m", "u"] { tab.press(key) }
  expect_covered(tab)
  for shop in shops {
    for move in move_buttons_at(tab, shop) {
      tab.hover(move)
      wait(1s)
      expect tab.count(css(".{shop} .spotlight")) > 0
      expect_covered(tab)
    }
  }
}

// Every word that's shown, and every picture's and button's name. If you change any, check by eye
// that it tells nothing of a gauge. test/covered_drills.mjs compares the rest of the markup.
const covered_drill_one: [u8] = embed "../golden/covered_drill_1.txt"

test "drill 1 tells of its settled post office and its unsettled station in the same plain terms" {
  tab = open_tab("/")
  tab.click("Drills")
  expect tab.screen().lines() == covered_drill_one.utf8_lossy().lines()
  tab.click("Wait")
  expect tab.texts(css(":is(.post_office, .station) .urgency")) == ["Settled", "≈ 9"]
}

test "a call uncovers the drill's own position, points out your turn, and gets no reply" {
  tab = open_tab("/")
  tab.click("Drills")
  expect tab.texts(css(".news")) == ["Stella left a bag by Abe at the station. Answer or ignore?"]
  expect sentence(tab) == "If Stella waits too, you win by 11."
  board = tab.texts(css(".scene, .scores"))
  take_turns(tab, ["Advance to serve Abe"])
  expect verdict_on(tab) == [
    "Right call",
    "Solved",
    "Answering is worth +8, and ignoring +6.",
    "You advanced to serve Abe at the station, which answers the threat. Nothing was better.",
    "The gauges would answer",
    "Estimate",
    "Moving first at the station is worth about 9. The best move elsewhere is worth about 3.5.",
  ]
  expect readings(tab) == ["≈ 2", "Settled", "≈ 3.5", "≈ 3", "≈ 9"]
  expect tab.texts(css(".scene, .scores")) == board
  expect tab.texts(css(".station .flag")) == ["Stella moved here", "You played here"]
  expect tab.name_of(css(".taken")) == "Advance to serve Abe"
  expect tab.count(css(".station .spotlight")) == 1
}

test "a drill takes one call until it's opened afresh" {
  tab = open_tab("/")
  open_drill(tab, 34)
  tab.press("w")
  judged = tab.texts(css("main"))
  expect verdict_on(tab)[0] == "Right call" and tab.name_of(css(".taken")) == "Wait"
  for key in ["u", "w", "s", "m"] { tab.press(key) }
  tab.press_in("Swap Cy with Bea", "enter")
  wait(2s)
  expect tab.texts(css("main")) == judged and tab.is_disabled("Undo")
  open_drill(tab, 34)
  expect_covered(tab)
  tab.click("Swap Cy with Bea")
  expect verdict_on(tab)[0] == "Wrong call"
}

test "a drill is played out against Prudence, from your turn and no earlier" {
  set_time_limit(120s)
  tab = open_tab("/")
  open_drill(tab, 4)
  tab.click("Leave a bag by Bea")
  record = record_on(tab)
  tab.click("Play it out")
  expect tab.texts(css(".news")) == ["You left a bag by Bea at the station. Prudence is thinking…"]
  expect not tab.is_checked("Advice")
  take_turns(tab, ["Advice"])
  follow_the_solver(tab)

  // Earlier in that day, advancing to serve Max cost 2.
  expect tab.texts(css(".review h2")) == ["You win by 6"]
  expect tab.has_text(css(".review"), "You played perfectly.")
  expect tab.texts(css(".review button")) == ["Receipts"]
  while tab.is_enabled("Undo") { tab.click("Undo") }
  wait(2s)
  expect tab.texts(css(".scores dd")) == ["29", "8"] and tab.count(css(".gauge")) == 5
  expect tab.texts(css(".news")) == ["Stella swapped Ida with Gia at the post office. Your turn."]
  expect tab.texts(css(".post_office .flag.rival")) == ["Stella moved here"]
  take_turns(tab, ["Swap Lou with Hal"])
  expect tab.has_text(css(".news"), "Prudence") and verdict_on(tab).is_empty()
  expect record_on(tab) == record
}

test "a retry goes back to the drill's position, where the coach still sees the threat" {
  set_time_limit(120s)
  tab = open_tab("/")
  tab.click("Drills")
  take_turns(tab, ["Wait", "Play it out", "Advice"])
  follow_the_solver(tab)
  expect tab.texts(css(".slip button")) == ["Retry turn 1"]
  tab.click("Retry turn 1")
  expect tab.is_disabled("Undo") and tab.texts(css(".advice h3")) == ["Answer at the station"]
  tab.click("Advance to serve Abe")
  expect record_on(tab)
    == ["Threats to answer: 0 of 1 right", "Threats to ignore: 0 of 0 right", "Missed (1)"]
  take_turns(tab, ["Missed (1)"])
  expect_covered(tab)
}

// All of each match is in the window, and below the scoreboard.
fn expect_in_view(tab: BrowserTab, selector: Str, window_height: Int) {
  bar = tab.bounding_box(css(".scoreboard"))
  for box in tab.bounding_boxes(css(selector)) {
    expect max(bar.y + bar.height, 0.0) <= box.y <= F64(window_height) - box.height
  }
}

test "on a phone, a call in the last line brings the verdict and Next drill into view" {
  tab = open_window(320, 740)
  take_turns(tab, ["Drills", "Advance to serve Abe"])
  expect_in_view(tab, ".ruling, .drills .primary", 740)
}

test "on a phone, a verdict comes into view though the line that you called in changes places" {
  set_time_limit(120s)
  tab = open_phone(320, 740)
  turn_sorting_on(tab, by: :finger)
  tab.tap("Drills")
  label = each("Advance to serve Abe", "Advance to serve Ida and Jo")
  if each(true, false) { tab.tap(label) } else { tab.press_in(label, "enter") }
  wait(2s)
  expect listed(tab).starts_with("Station") and listed(tab).ends_with("Post office")
  expect_in_view(tab, ".ruling", 740)
}

test "a verdict comes into view when a key calls a drill from the last line" {
  set_time_limit(120s)
  (width, height) = each((390, 800), (700, 450), (320, 180))
  tab = open_window(width, height)
  start_day(tab, 1)
  turn_sorting_on(tab, by: :keyboard)
  tab.click("Drills")
  tab.press_in("Advance to serve Abe", each("enter", "space", "w"))
  wait(1s)
  expect listed(tab).starts_with("Station")
  expect_in_view(tab, ".ruling h2", height)
}
