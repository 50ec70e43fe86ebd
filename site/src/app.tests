import test_tabs { BrowserTab, css, open_tab, wait }
import ./game_keys { all_commands }
import ./page_helpers { layout_widths, open_window, start_day, take_turns }

with test_tabs

test "the street shows five counters, and who is waiting at each" {
  tab = open_tab("/")
  expect tab.texts(css(".line h2"))
    == ["Bakery", "Post office", "Pharmacy", "Box office", "Station"]
  expect tab.texts(css(".bakery .place")) == ["13", "11", "10", "9", "8", "2"]
  expect tab.attribute(css(".bakery .scene"), "aria-label")
    == "Ada, your client, tip 13. Ben, rival client, tip 11, 1 excuse. Cleo, rival client, tip 10. "
      + "Dev, stranger, tip 9. Eve, your client, tip 8, 1 excuse. "
      + "Finn, rival client, tip 2, 1 excuse."
}

test "each counter's sign gives the rules that the rulebook has for it" {
  tab = open_tab("/")
  expect tab.texts(css(".bakery .sign li")) == [
    "Advance serves the first person, if that's your client.",
    "Swap with the person just ahead.",
    "Bag by your client: no rival can take that place.",
  ]
  expect tab.texts(css(".post_office .sign li")) == [
    "Advance serves the first two people.",
    "Swap with the person two places ahead.",
    "Bag by your client: no rival can take or pass that place.",
  ]
  expect tab.texts(css(".pharmacy .sign li")) == [
    "Advance serves the first person.",
    "Swap with the nearest stranger ahead.",
    "Bag by a stranger: no rival can take that place.",
  ]
  expect tab.texts(css(".box_office .sign li")) == [
    "Advance serves your first client and all ahead of them.",
    "Swap with the nearest rival client ahead.",
    "Bag by a rival client: no rival can swap up from there.",
  ]
  expect tab.texts(css(".station .sign li")) == [
    "Advance serves the first person and clears bags away.",
    "Swap to your bag if it's ahead, or else up one place.",
    "Bag by a rival client: marks that place for your swap.",
  ]
}

test "a line offers just the moves that its rules allow" {
  tab = open_tab("/")
  expect tab.count(css(".bakery .move")) == 4
  for label in [
    "Advance to serve Ada",
    "Swap Eve with Dev",
    "Leave a bag by Ada",
    "Leave a bag by Eve",
  ] {
    expect tab.is_visible(label)
  }
}

test "advancing pays both sides' clients once, even on a double click, and changes no other line" {
  tab = open_tab("/")
  bakery = tab.attribute(css(".bakery .scene"), "aria-label")
  tab.double_click("Advance to serve Gia and Hal")
  expect tab.texts(css(".scores dd")) == ["10", "15"]
  expect tab.texts(css(".paid.you")) == ["10"] and tab.texts(css(".paid.rival")) == ["15"]
  expect tab.attribute(css(".bakery .scene"), "aria-label") == bakery
  expect tab.texts(css(".news"))
    == ["You advanced to serve Gia and Hal at the post office. Juno is thinking…"]
  wait(2s)
  expect tab.is_visible("Your turn.") and tab.is_visible("Juno moved here")
}

test "a swap is previewed, and then draws each person in the other's place" {
  tab = open_tab("/")
  (eve, dev) = (css(".bakery .person.you:has(.excuse)"), css(".bakery .person.stranger"))
  eves_place = tab.attribute(eve, "style")
  tab.hover("Swap Eve with Dev")
  expect tab.count(css(".spotlight")) == 2
  tab.click("Swap Eve with Dev")
  expect tab.attribute(dev, "style") == eves_place and tab.count(css(".spotlight")) == 0
}

test "undo restores the start, whether or not the rival has answered" {
  tab = open_tab("/")

  // Pressing a move points at its line, and the close-up stays there after an undo.
  tab.click("Bakery close-up")
  start = tab.texts(css("main"))
  tab.click("Advance to serve Ada")
  wait(each(300ms, 3s))
  tab.click("Undo")
  wait(3s)
  expect tab.texts(css("main")) == start and tab.is_disabled("Undo")
}

test "each undo takes back just one of your turns, with its mark" {
  tab = open_tab("/")
  var screens = List<List<Text>>()
  for label in ["Advance to serve Ada", "Advance to serve Gia and Hal", "Wait"] {
    screens.push(tab.texts(css(".street, .scoreboard, .coach")))
    take_turns(tab, [label])
  }

  for screen in reverse screens {
    tab.click("Undo")
    expect tab.texts(css(".street, .scoreboard, .coach")) == screen
  }
}

test "a line that has closed shows its final order and its takings, and offers no moves" {
  tab = open_tab("/")
  tab.click("Lessons")
  tab.click("Swap Ben with Ada")
  expect tab.texts(css(".all-served")) == ["All served: 9 for you, 2 for your rival."]
  expect tab.texts(css(".bakery .place.you")) == ["9"] and tab.count(css(".leaving")) == 2
  expect tab.texts(css(".bakery .results dd")) == ["+7"] and tab.count(css(".bakery .move")) == 0
}

test "the keys do what the help says, and do nothing while it's open" {
  tab = open_tab("/")
  tab.click("How to play")
  tab.press("w")
  tab.click("Got it")
  expect tab.is_disabled("Undo")
  tab.press("s")
  tab.press("m")
  expect tab.texts(css(".advice .certainty")) == ["Solved"] and tab.count(css(".suggested")) == 1
  tab.press("w")
  tab.press("w")
  expect tab.texts(css(".news")) == ["You waited. Juno is thinking…"]
  tab.press("u")
  expect tab.is_disabled("Undo")
}

test "holding U takes back one turn, and not the whole game" {
  tab = open_tab("/")
  take_turns(tab, ["Advance to serve Ada", "Advance to serve Gia and Hal"])
  tab.key_down("u")
  tab.key_repeat("u")
  tab.key_up("u")
  expect tab.texts(css(".scores dd")) == ["13", "0"]
}

test "a key that's held down does just what one press does" {
  set_time_limit(120s)
  keys = each(all_commands).keys
  (pressing, holding) = (open_tab("/"), open_tab("/", browser: "other"))
  for label in ["Advance to serve Ada", "Advance to serve Gia and Hal"] {
    for tab in [pressing, holding] { tab.click(label) }
    wait(2s)
  }

  pressing.press(keys)
  holding.key_down(keys)
  for _ in 0..3 {
    wait(2s)
    holding.key_repeat(keys)
  }

  holding.key_up(keys)
  expect holding.texts(css("main")) == pressing.texts(css("main"))
}

test "the page survives random use" {
  set_time_limit(120s)
  tab = open_tab("/")
  tab.run_random_steps(80)
  expect tab.count(css(".scores dd")) == 2
}

test "a long day's number doesn't push New game off a phone" {
  tab = open_window(360, 740)
  start_day(tab, 202701081213)
  tab.click("Lessons")
  button = tab.bounding_box("New game")
  expect button.x + button.width <= 360.0
}

test "the page fits a phone, even with the longest name" {
  tab = open_window(360, 740)
  expect not tab.overflows_horizontally(css("html"))
  tab.click("Lessons")
  take_turns(tab, ["Lesson 2"])
  tab.click("Advance to serve Gia and Hal")
  expect not tab.overflows_horizontally(css("html"))
    and not tab.overflows_horizontally(css(".scoreboard"))
}

test "on a small phone, each of a counter's rules takes two rows at most" {
  tab = open_window(320, 740)
  row = tab.bounding_boxes(css(".sign b"))[0].height
  for rule in tab.bounding_boxes(css(".sign li span")) {
    expect rule.width > 250.0 and rule.height < 2.5 * row
  }
}

fn expect_fits(tab: BrowserTab) {
  for width in layout_widths {
    tab.resize(width, 740)
    expect not tab.overflows_horizontally(css("html, .scoreboard, dialog, .receipts div"))
  }
}

test "every screen fits every layout, even on the last day that there is" {
  set_time_limit(120s)
  tab = open_tab("/")
  start_day(tab, Int.max_value(), rival: "Prudence solves the game")
  expect_fits(tab)
  for label in ["How to play", "Got it", "Lessons", "Wait", "Receipts"] {
    take_turns(tab, [label])
    expect_fits(tab)
  }
}
