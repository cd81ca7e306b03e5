// A dialog or a notice goes at the first click of a double click, which leaves the second to land
// on whatever was under it.
import browser

// In milliseconds, and in pixels, which allow for a finger that slips.
const longest_gap = 500.0
const widest_gap = 50.0

data Click { within: Element, x: F64, y: F64, time: F64 }

// The latest click on a dialog or a notice, and whether the latest press was a stray.
var first: Click? = none
var is_straying = false

// Whether a press repeats a click on something that has gone. It goes by when the two happened,
// since a slow page may hear of them much later.
pub fn is_stray(event: PointerEvent) -> Bool {
  click = @first else return false
  not click.within.is_connected
    and event.time_stamp - click.time <= longest_gap
    and (event.client_x - click.x).hypot(event.client_y - click.y) <= widest_gap
}

// These two are for the page's outermost element.
pub fn press(event: PointerEvent) { @is_straying = is_stray(event) }

pub fn lift(event: PointerEvent) {
  target = browser.event_of(event.handle)?.target_element else return
  within = target.closest("dialog, .toast") else return
  @first = Click { within, x: event.client_x, y: event.client_y, time: event.time_stamp }
}

// Keeps a stray's click from every control. Stet does that by itself only if the finger has hardly
// slipped. A key's click has a `detail` of 0.
pub fn guard_controls() {
  // A dialog may keep its presses from `press`, and none of those is a stray.
  document.on_pointerdown(_ => @is_straying = false, capture: true)
  document.on_click(click => {
    if not @is_straying or click.detail == 0 { return }
    click.stop_propagation()
    click.prevent_default()
  }, capture: true)
}
