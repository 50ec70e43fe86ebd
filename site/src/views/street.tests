import test_tabs { css, open_tab }
import ../page_helpers { open_window }

with test_tabs

test "the street shows five counters, and who is waiting at each" {
  tab = open_tab("/")
  expect tab.texts(css(".line h2"))
    == ["Bakery", "Post office", "Pharmacy", "Box office", "Station"]
  expect tab.texts(css(".bakery .place")) == ["13", "11", "10", "9", "8", "2"]
  expect tab.attribute(css(".bakery .scene"), "aria-label")
    == "Ada, your client, tip 13. Ben, rival client, tip 11, 1 excuse. Cleo, rival client, tip 10. "
      + "Dev, stranger, tip 9. Eve, your client, tip 8, 1 excuse. "
      + "Finn, rival client, tip 2, 1 excuse."
}

test "each counter's sign gives the rules that the rulebook has for it" {
  tab = open_tab("/")
  expect tab.texts(css(".bakery .sign li")) == [
    "Advance serves the first person, if that's your client.",
    "Swap with the person just ahead.",
    "Bag by your client: no rival can take that place.",
  ]
  expect tab.texts(css(".post_office .sign li")) == [
    "Advance serves the first two people.",
    "Swap with the person two places ahead.",
    "Bag by your client: no rival can take or pass that place.",
  ]
  expect tab.texts(css(".pharmacy .sign li")) == [
    "Advance serves the first person.",
    "Swap with the nearest stranger ahead.",
    "Bag by a stranger: no rival can take that place.",
  ]
  expect tab.texts(css(".box_office .sign li")) == [
    "Advance serves your first client and all ahead of them.",
    "Swap with the nearest rival client ahead.",
    "Bag by a rival client: no rival can swap up from there.",
  ]
  expect tab.texts(css(".station .sign li")) == [
    "Advance serves the first person and clears bags away.",
    "Swap to your bag if it's ahead, or else up one place.",
    "Bag by a rival client: marks that place for your swap.",
  ]
}

test "a line that has closed shows its final order and its takings, and offers no moves" {
  tab = open_tab("/")
  tab.click("Lessons")
  tab.click("Swap Ben with Ada")
  expect tab.texts(css(".all-served")) == ["All served: 9 for you, 2 for your rival."]
  expect tab.texts(css(".bakery .place.you")) == ["9"] and tab.count(css(".leaving")) == 2
  expect tab.texts(css(".bakery .results dd")) == ["+7"] and tab.count(css(".bakery .move")) == 0
}

test "on a small phone, each of a counter's rules takes two rows at most" {
  tab = open_window(320, 740)
  row = tab.bounding_boxes(css(".sign b"))[0].height
  for rule in tab.bounding_boxes(css(".sign li span")) {
    expect rule.width > 250.0 and rule.height < 2.5 * row
  }
}
