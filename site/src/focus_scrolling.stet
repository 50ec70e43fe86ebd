// Keeps the focus in view as the lines change places, for whoever is playing by keyboard.
import browser
import ./sorting

// A tap or a click leaves the focus in a line too, but then the page should stay put.
var is_by_keyboard = false

pub fn note_key() { @is_by_keyboard = true }

pub fn note_pointer() { @is_by_keyboard = false }

// This leaves room for a focus ring, and for the flags on a line's top edge.
const wanted_margin = 12.0

task follow_the_focus {
  restart on sorting.order

  // By then, a drill's verdict has taken the focus out of the lines.
  await next_draw()
  if not @is_by_keyboard { return }
  focused = document.query_selector(".line:focus, .line :focus") else return
  box = focused.get_bounding_client_rect()
  (top, bottom) = (hidden_by_scoreboard(), F64(window.inner_height))
  margin = ((bottom - top - box.height) / 2.0).clamp(0.0, wanted_margin)

  // It goes down until the box's bottom shows, but never leaves the box's top out of view.
  window.scroll_by(top: min(max(box.bottom + margin - bottom, 0.0), box.top - margin - top))
}

// How much of the window's top the scoreboard takes from a line that's scrolled up to it.
fn hidden_by_scoreboard() -> F64 {
  scoreboard = document.element(".scoreboard")
  is_sticky = window.get_computed_style(scoreboard).get_property_value("position") == "sticky"
  if is_sticky { scoreboard.get_bounding_client_rect().height } else { 0.0 }
}
