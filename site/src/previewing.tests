import test_tabs { BrowserTab, css, open_tab, role, wait }
import ./page_helpers { open_phone, preview_in, turn_sorting_on }

with test_tabs

const abe = "Advance to serve Abe"

test "the button that you stay on previews its next move, after the reply and after Undo" {
  tab = open_tab("/")
  if each(true, false) { tab.click(abe) } else { tab.press_in(abe, "enter") }
  expect preview_in(tab, "station").1 == 0
  wait(2s)
  expect tab.has_text(css(".news"), "Juno swapped Cy with Bea")
  expect preview_in(tab, "station") == ("0 → 1.5", 1) and lights_up(tab, "station", "Cy")
  tab.press("u")
  wait(1s)
  expect preview_in(tab, "station") == ("4.5 → 4.5", 1) and lights_up(tab, "station", "Abe")
}

fn lights_up(tab: BrowserTab, shop: Str, name: Str) -> Bool {
  spotlight = tab.bounding_box(css(".{shop} .spotlight"))
  spotlight.overlaps(tab.bounding_box(css(".{shop} .name", text: name)))
}

test "a button previews its move in the line that the rival has just changed" {
  tab = open_tab("/")
  tab.click("Leave a bag by Ada")
  label = "Advance to serve Gia and Hal"
  if each(true, false) { tab.hover(label) } else { tab.focus(label) }
  wait(2s)
  expect tab.has_text(css(".news"), "Juno swapped Kit with Ida")
  expect preview_in(tab, "post_office") == ("9.5 → 6", 2)
}

test "a button that was only tapped, or clicked and then left, previews nothing" {
  tab = open_tab("/")
  if each(true, false) {
    tab.tap(abe)
  } else {
    tab.click(abe)
    tab.hover(css("h1"))
  }

  wait(2s)
  expect tab.is_focused("Advance to serve Cy") and preview_in(tab, "station") == ("Settled", 0)
  tab.press("u")
  expect preview_in(tab, "station") == ("≈ 4.5", 0)
}

test "a clicked button isn't previewed once its line has been sorted away from the mouse" {
  tab = open_tab("/")
  turn_sorting_on(tab)
  top = tab.bounding_box(css(".station")).y
  tab.click(abe)
  wait(2s)
  expect tab.bounding_box(css(".station")).y > top + 200.0
  expect preview_in(tab, "station") == ("Settled", 0)
}

test "a button that went from under the mouse isn't previewed when Undo brings it back" {
  tab = open_tab("/")
  tab.click("Leave a bag by Ada")
  tab.hover(css("h1"))
  tab.press("u")
  expect tab.is_visible("Leave a bag by Ada") and preview_in(tab, "bakery") == ("≈ 2", 0)
}

test "of two buttons in a line, the one that you came to last is previewed, and then the other" {
  tab = open_tab("/")
  tab.focus("Advance to serve Max")
  tab.hover("Swap Raj with Otto")
  expect preview_in(tab, "pharmacy") == ("3.5 → 7.3", 2)
  tab.hover(css("h1"))
  expect preview_in(tab, "pharmacy") == ("3.5 → 2", 1)
}

test "a held finger previews a move, and makes it only if it lifts without sliding" {
  set_time_limit(120s)
  tab = open_phone(390, 700)
  button = css("[aria-label='Swap Raj with Otto']")
  tab.finger_down(button, 10.0, 10.0)
  expect preview_in(tab, "pharmacy") == ("3.5 → 7.3", 2)
  expect tab.texts(css(".close-up h2")) == ["Post office"]
  if each(true, false) {
    tab.finger_move(button, 10.0, -60.0)
    tab.finger_up()
    expect preview_in(tab, "pharmacy") == ("≈ 3.5", 0) and tab.count(css(".spotlight")) == 0
    expect tab.is_disabled("Undo") and tab.texts(css(".close-up h2")) == ["Post office"]
  } else {
    tab.finger_up()
    expect tab.has_text(css(".news"), "You swapped Raj with Otto at the pharmacy.")
    expect tab.texts(css(".close-up h2")) == ["Pharmacy"]
  }
}

test "a button that was clicked and left is previewed once the keyboard comes back to it" {
  tab = open_tab("/")
  tab.click(abe)
  wait(2s)
  tab.hover(css("h1"))
  expect preview_in(tab, "station") == ("Settled", 0)
  tab.press("tab")
  tab.press("shift+tab")
  expect tab.is_focused(role(:button, "Advance to serve Cy"))
  expect preview_in(tab, "station") == ("0 → 1.5", 1) and tab.count(css(".spotlight")) == 1
}
