// A dialog or a notice goes at the first click of a double click, which leaves the second to land
// on whatever was under it. Stet keeps that one from a control, and this is for the jar.
import browser

// In milliseconds, and in pixels, which allow for a finger that slips.
const longest_gap = 500.0
const widest_gap = 50.0

data Click { within: Element, x: F64, y: F64, time: F64 }

// The latest click on a dialog or a notice.
var first: Click? = none

// Whether a press repeats a click on something that has gone. It goes by when the two happened,
// since a slow page may hear of them much later.
pub fn is_stray(event: PointerEvent) -> Bool {
  click = @first else return false
  not click.within.is_connected
    and event.time_stamp - click.time <= longest_gap
    and (event.client_x - click.x).hypot(event.client_y - click.y) <= widest_gap
}

// This is for the page's outermost element.
pub fn lift(event: PointerEvent) {
  target = browser.event_of(event.handle)?.target_element else return
  within = target.closest("dialog, .toast") else return
  @first = Click { within, x: event.client_x, y: event.client_y, time: event.time_stamp }
}
