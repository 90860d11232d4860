// Makes a double-click on a button do just what one click does. The first click can put another
// button, a question or the plate under the pointer. Stet drops the second if that happens at once,
// but here it takes until the next frame.
import browser

// From one click's release to the next one's press, in milliseconds. Clicks that are 0.3 s apart
// are within it, and those that are 0.6 s apart aren't, even if the button is held for a moment.
const longest_gap = 400.0

// How many pixels a hand may slip between the two.
const mouse_slip = 8.0
const finger_slip = 24.0

data Click { x: F64, y: F64, time: F64 }

// The latest click, if it was on a button or repeated one that was.
var last: Click? = none
var is_repeating = false

// This goes by the event's own time, since the first click may have kept the page busy.
pub fn is_repeat(press: PointerEvent) -> Bool {
  click = @last else return false
  slip = max((press.client_x - click.x).abs(), (press.client_y - click.y).abs())
  press.time_stamp - click.time <= longest_gap
    and slip <= if press.touch { finger_slip } else { mouse_slip }
}

pub fn hear_press(event: PointerEvent) { @is_repeating = is_repeat(event) }

pub fn hear_release(event: PointerEvent) {
  button = browser.event_of(event.handle)?.target_element?.closest("button")
  @last = if event.button == 0 and (@is_repeating or button is not none) {
    Click { x: event.client_x, y: event.client_y, time: event.time_stamp }
  } else {
    none
  }
}

// These listeners capture, so a repeat reaches no button and doesn't move the focus.
pub fn drop_repeats() {
  window.on_mousedown(event => drop_if_repeating(event), capture: true)
  window.on_click(event => drop_if_repeating(event), capture: true)
}

// A click that a key makes has a `detail` of zero.
fn drop_if_repeating(event: MouseEvent) {
  if not @is_repeating or event.detail == 0 { return }
  event.prevent_default()
  event.stop_propagation()
}
