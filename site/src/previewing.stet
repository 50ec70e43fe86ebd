// Which move a line previews. On your turn, it's that of the button that's under your mouse or a
// held finger, or that you're on by keyboard. If you're on two, it's the one that you came to last.
import browser
import ./counter { Counter }
import ./devices { device_of }
import ./line { Move }
import ./turns

// Each of these can be on one of a line's buttons at a time. A touch is only on one until it lifts.
type Pointer = hover | touch | keyboard

data Pointing { by: Pointer, move: Move }

fn pointer_of(event: Event?) -> Pointer {
  if device_of(event).can_hover { :hover } else { :touch }
}

// Each line has one of these, which its PreviewButtons keep up to date.
pub helper line_preview(counter: Counter) {
  var pointings: List<Pointing> = []

  pub live move: Move? = if turns.is_yours { @pointings.last()?.move } else { none }

  pub fn point(by: Pointer, move: Move) {
    leave(by)
    @pointings.push(Pointing { by, move })
  }

  pub fn leave(by: Pointer) { @pointings.retain(it => it.by != by) }

  pub fn forget(move: Move) { @pointings.retain(it => it.move != move) }

  // A line that changes places never hears the pointer leave, so this hears it arrive elsewhere.
  task notice_leaving {
    document.on_pointerover(arrival => {
      button = arrival.target?.as<Element>()?.closest(".{counter.name} .move")
      if button is none { leave(pointer_of(arrival)) }
    })

    await sleep(forever)
  }
}

pub view PreviewButton(preview: line_preview, move: Move, children: view(), ...button) {
  // A tap or a click gives a button the focus too, but that doesn't put the keyboard on it.
  var has_focus_by_click = false

  // A button that goes while it's under the pointer never hears the pointer leave.
  task forget_once_gone {
    on_exit(() => preview.forget(move))
    await sleep(forever)
  }

  <button
    ...
    on.pointerenter={preview.point(pointer_of(browser.event_of(event.handle)), move)}
    on.pointerleave={preview.leave(pointer_of(browser.event_of(event.handle)))}
    on.focus={if not @has_focus_by_click { preview.point(:keyboard, move) }}
    on.blur={
      // If it's the window that has lost the focus, this button will get it back as it was.
      if document.has_focus() { @has_focus_by_click = false }
      preview.leave(:keyboard)
    }
    on.mousedown={
      @has_focus_by_click = true
      preview.leave(:keyboard)
    }
    on.click={
      is_by_key = event.click_count == 0
      if is_by_key {
        @has_focus_by_click = false
        preview.point(:keyboard, move)
      }
    }
  >
    children()
  </button>
}
