import test_tabs { BrowserTab, css, open_tab }
import ../page_helpers {
  listed, open_phone, open_window, order_switch, take_turns, turn_sorting_on,
}

with test_tabs

fn focused_line(tab: BrowserTab) -> Text { tab.texts(css(".line:focus-within h2")).join("") }

test "Tab goes from the switch through the lines, from the top of the screen down" {
  set_time_limit(120s)
  tab = open_window(each(320, 1280), 740)
  turn_sorting_on(tab, by: :keyboard)
  expect tab.is_focused(order_switch)
  var met = List<Text>()
  for _ in 0..tab.count(css(".move")) {
    tab.press("tab")
    line = focused_line(tab)
    if met.last() != line { met.push(line) }
  }

  expect met == ["Post office", "Box office", "Station", "Pharmacy", "Bakery"]
  tops = tab.bounding_boxes(css(".order-switch, .line")).map(box => box.y)
  for at in 1..tops.size { expect tops[at - 1] < tops[at] }
}

test "a button keeps the focus, and its own line's move, whichever way that line goes" {
  set_time_limit(120s)
  (tab, other) = (open_phone(320, 740), open_tab("/"))
  turn_sorting_on(tab, by: :finger)
  (label, news) = each(
    ("Advance to serve Ada", "You advanced to serve Ada at the bakery."),
    ("Leave a bag by Hal", "You left a bag by Hal at the post office."),
    ("Swap Dot with Cy", "You swapped Dot with Cy at the station."),
  )

  tab.focus(label)
  for top in ["Bakery", "Post office"] {
    other.click(order_switch)
    expect listed(tab).starts_with(top) and tab.is_focused(css("[aria-label='{label}']"))
  }

  tab.press("enter")
  expect tab.has_text(css(".news"), news)
}

test "the switch takes one row of a small phone, right above the lines, even with a drill's note" {
  set_time_limit(120s)
  tab = open_phone(320, 740)
  turn_sorting_on(tab, by: :finger)
  for label in ["Wait", "Lessons", "Drills", "Wait"] {
    take_turns(tab, [label])
    (row, first) = (tab.bounding_box(css(".order-switch")), tab.bounding_boxes(css(".line"))[0])
    expect row.height < 30.0 and 0.0 < first.y - (row.y + row.height) < 15.0
    expect not tab.overflows_horizontally(css("html, .order-switch"))
  }
}
