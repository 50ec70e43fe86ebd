// Which line the close-up shows. You pick one by its tab, by a tap or by moving the mouse over it.
// Until then, it's the advised line, or else a drill's threatened line, or else the first.
import browser
import ./devices { device_of }
import ./drilling
import ./position { urgency_order }
import ./session
import ./shown_advice

// A pick only counts in the game that it was made in, which is told by `session.games_opened`.
data Pick { at: Size, in_game: Int }

var latest: Pick? = none

pub live close_up_line: Size = picked_line() else advised_line() else drilling.drill?.threat else 0

fn picked_line() -> Size? {
  if @latest is some(latest) and latest.in_game == session.games_opened { latest.at } else { none }
}

fn advised_line() -> Size? {
  if not shown_advice.wants_advice { return none }
  if shown_advice.advice?.turn() is some(:act(at, _)) { return at }

  // No line is advised while the rival thinks, but the most urgent is the likeliest to be next.
  urgency_order(session.history.now.parts).first()
}

// You can't help pointing at lines to call a drill, and there's no close-up to steer until then.
pub fn pick(at: Size) {
  if not drilling.is_covered { @latest = Pick { at, in_game: session.games_opened } }
}

// The pointer also enters a line when a dialog closes or the page shifts, and a finger does at the
// start of a swipe. So the pick waits for the mouse to move, or for the mousedown that a tap sends.
pub view PickableLine(at: Size, children: view(), ...section) {
  var has_just_entered = false

  fn arrive() {
    if @has_just_entered { pick(at) }
    @has_just_entered = false
  }

  <section
    ...
    on.pointerenter={@has_just_entered = true}
    on.pointermove={if device_of(browser.event_of(event.handle)).picks_by_moving { arrive() }}
    on.mousedown={arrive()}
  >
    children()
  </section>
}
