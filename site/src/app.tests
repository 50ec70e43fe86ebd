import test_tabs { css, open_tab }

with test_tabs

test "the street shows five counters, and who is waiting at each" {
  tab = open_tab("/")
  expect tab.texts(css(".line h2"))
    == ["Bakery", "Post office", "Pharmacy", "Box office", "Station"]
  expect tab.texts(css(".bakery .place")) == ["12", "8", "7", "6", "1"]
  expect tab.attribute(css(".bakery .scene"), "aria-label")
    == "Ada, your client, tip 12. Ben, rival client, tip 8, 2 excuses. Cleo, stranger, tip 7. "
      + "Dev, rival client, tip 6, 1 excuse. Eve, your client, tip 1, 1 excuse."
}
