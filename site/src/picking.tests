import test_tabs { BrowserTab, css, open_tab, wait }
import ./page_helpers {
  listed, open_drill, open_phone, readings, start_day, take_turns, turn_sorting_on,
}

with test_tabs

fn subject(tab: BrowserTab) -> Text { tab.texts(css(".close-up h2"))[0] }

test "the close-up shows the advised line until you pick another" {
  tab = open_tab("/")
  expect subject(tab) == "Post office"
  tab.click("Advice")
  expect subject(tab) == "Bakery"
  tab.click("Advice")
  tab.press("w")
  expect subject(tab) == "Post office"
  tab.click("Station close-up")
  wait(2s)
  tab.press("u")
  expect subject(tab) == "Station" and tab.count(css(".post_office .advised")) == 1
}

test "the close-up follows solved advice, even to a line that's less urgent" {
  tab = open_tab("/")
  take_turns(tab, ["Lessons", "Lesson 5", "Advice"])
  expect subject(tab) == "Post office"
  tab.click("Solve it exactly")
  expect subject(tab) == "Bakery"
}

test "when no line is urgent or advised, the close-up is on the bakery, wherever that's listed" {
  set_time_limit(120s)
  tab = open_tab("/")
  start_day(tab, 27)
  turn_sorting_on(tab)
  for label in [
    "Advance to serve Abe", "Advance to serve Tess", "Swap Raj with Otto", "Swap Pia with Max",
    "Swap Eve with Finn", "Swap Kit with Ida", "Advance to serve Kit and Jo", "Swap Eli with Dot",
  ] {
    tab.press_in(label, "enter")
    wait(2s)
  }

  expect tab.texts(css(".advice h3")) == ["End the day"]
  expect listed(tab) == "Post office, Box office, Station, Bakery, Pharmacy"
  expect readings(tab)[3..] == ["Closed", "Closed"] and subject(tab) == "Bakery"
}

// The Start button is over a line, which the pointer rests on once the dialog has gone.
test "a fresh day's close-up is on the advised line, wherever the pointer was left" {
  tab = open_tab("/")
  tab.hover("Advance to serve Ada")
  expect subject(tab) == "Bakery"
  tab.click("New game")
  expect tab.bounding_box("Start").overlaps(tab.bounding_box(css(".line.box_office")))
  tab.click("Start")
  wait(1s)
  expect subject(tab) == "Post office"
  tab.hover("Advance to serve Tess")
  expect subject(tab) == "Box office"
  tab.tap(css(".station .scene"))
  expect subject(tab) == "Station"
}

// Puts a finger on an element, and slides it whichever way the page has room to scroll.
fn swipe_from(tab: BrowserTab, target: Str) {
  tab.finger_down(target, 10.0, 10.0)
  top = tab.bounding_box(css("h1")).y
  has_room_below = tab.bounding_box(css(".page")).height + top > 800.0
  tab.finger_move(target, 10.0, if has_room_below { -40.0 } else { 60.0 })
  tab.finger_up()
  expect tab.bounding_box(css("h1")).y != top
}

test "swiping down a phone leaves the close-up on the advised line, and a tap picks another" {
  set_time_limit(120s)
  tab = open_phone(390, 700)
  if each(false, true) { turn_sorting_on(tab, by: :finger) }
  for shop in ["bakery", "station"] {
    swipe_from(tab, css(".{shop} .sign"))
    expect subject(tab) == "Post office"
  }

  tab.tap(css(".bakery h2"))
  expect subject(tab) == "Bakery"
}

test "swiping from a verdict leaves the close-up on the threatened line" {
  set_time_limit(120s)
  tab = open_phone(390, 700)
  open_drill(tab, 2)
  tab.tap("Wait")
  swipe_from(tab, css(".station .sign"))
  expect subject(tab) == "Post office"
}

// Every part of every line, and the controls that a finger might come down on elsewhere.
fn places_to_touch(tab: BrowserTab) -> List<Text> {
  var places: List<Text> = [".order-switch label", ".scoreboard button:first-child"]
  for row in 1..=tab.count(css(".line")) {
    for part in [".sign", ".scene", ".moves > :first-child > .move", ":is(.gauge, .cover)"] {
      places.push(".line:nth-child({row} of .line) {part}")
    }

    places.push(".close-up [role=tab]:nth-child({row})")
  }

  places.map(place => css(place)).filter(place => tab.count(place) == 1)
}

test "a swipe changes nothing, wherever it starts, and a tap on any line picks it" {
  set_time_limit(240s)
  tab = open_phone(390, 700)
  for label in each("", "Lessons", "Drills", "Drills Wait").words() { tab.tap(label) }
  before = tab.texts(css("main"))
  places = places_to_touch(tab)
  expect places.size > 12
  for place in places {
    swipe_from(tab, place)
    expect tab.texts(css("main")) == before and tab.count(css(".spotlight")) == 0
  }

  if tab.count(css(".cover")) > 0 { return }
  for name in tab.texts(css(".line h2")) {
    tab.tap(css(".line h2", text: name))
    expect subject(tab) == name
  }
}

test "the tap that calls a drill doesn't pick its line" {
  set_time_limit(120s)
  tab = open_phone(390, 700)
  open_drill(tab, 4)
  tab.tap("Leave a bag by Bea")
  expect tab.is_visible("Right call") and subject(tab) == "Post office"
}

test "the close-up opens on the threatened line, wherever you made your call" {
  tab = open_tab("/")
  tab.click("Bakery close-up")
  open_drill(tab, 4)
  take_turns(tab, ["Leave a bag by Bea"])
  expect tab.texts(css(".close-up h2")) == ["Post office"]
  tab.hover(css(".pharmacy .scene"))
  expect tab.texts(css(".close-up h2")) == ["Pharmacy"]
}
