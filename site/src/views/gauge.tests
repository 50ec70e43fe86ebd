import test_tabs { css, open_tab }
import ../page_helpers { gauge, layout_widths, notes, preview_in, readings, start_day, take_turns }

with test_tabs

// The figures for day 1 come from a separate program.
test "each line quotes its own results and urgency" {
  tab = open_tab("/")
  expect tab.texts(css(".results dd"))
    == ["−2", "−6", "−2", "−1", "−3", "−3", "0", "−5", "−3", "+3", "−3", "+3", "+18", "+10", "+12"]
  expect readings(tab) == ["≈ 2", "≈ 7", "≈ 3.5", "≈ 5", "≈ 4.5"]
  expect tab.attribute(css(".pharmacy .needle"), "style") == "rotate: 63deg;"
}

test "a gauge previews a move, and then follows it" {
  tab = open_tab("/")
  tab.hover("Swap Raj with Otto")
  expect gauge(tab, "pharmacy")[0] == "3.5 → 7.3"
  tab.click("Swap Raj with Otto")
  expect readings(tab) == ["≈ 2", "≈ 7", "≈ 7.3", "≈ 5", "≈ 4.5"]
  expect tab.texts(css(".pharmacy .results dd")) == ["+12", "0", "+1"]
}

test "a move that leaves a settled line settled previews as Settled" {
  tab = open_tab("/")
  start_day(tab, 2, rival: "Stella follows the gauges")
  take_turns(tab, ["Swap Bea with Abe"])
  tab.hover("Advance to serve Bea")
  expect preview_in(tab, "station") == ("Settled", 1)
}

test "a settled line says no hurry when it's the rival who has something to collect" {
  tab = open_tab("/")
  start_day(tab, 28)
  take_turns(tab, ["Advance to serve Ada"])
  expect tab.has_text(css(".news"), "Juno left a bag by Eve")
  expect tab.texts(css(".bakery .gauge :is(p, small, dt, dd)")).join(" ")
    == "Settled no hurry Go 1st 0 Go 2nd 0 As it stands +2 exact lead"
}

test "a line that isn't settled shows its urgency, however low it stands" {
  tab = open_tab("/")
  start_day(tab, 35)
  expect tab.texts(css(".box_office .results dd")) == ["−5", "−9", "−17"]
  expect readings(tab)[3].starts_with("≈ ") and notes(tab)[3] == "urgency"
}

test "a gauge that says to collect fits every layout, as does a preview" {
  set_time_limit(120s)
  tab = open_tab("/")
  start_day(tab, 2)
  take_turns(tab, ["Leave a bag by Otto"])
  for width in layout_widths {
    tab.resize(width, 740)
    tab.focus("Swap Bea with Abe")
    expect tab.texts(css(".collect")) == ["collect 6"]
      and tab.has_text(css(".station .urgency"), "→")
    expect not tab.overflows_horizontally(css("html, .gauge, .gauge div, .urgency"))
    expect not tab.bounding_box(css(".collect")).overlaps(tab.bounding_box(css(".pharmacy .sign")))
  }
}
