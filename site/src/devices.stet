// Tells a mouse, a finger and a pen apart, and says how the page treats each.
import browser

// A finger or a pen that moves over a line may be about to scroll, so only a mouse picks the line
// that way. But a pen can hover, so it previews a move as a mouse does.
pub table Device | can_hover: Bool | picks_by_moving: Bool {
  mouse          | true            | true
  finger         | false           | false
  pen            | true            | false
}

pub fn device_of(event: Event?) -> Device {
  match event?.as<browser.PointerEvent>()?.pointer_type {
    some("touch") => :finger
    some("pen") => :pen
    else => :mouse
  }
}
