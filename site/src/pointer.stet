// Turns away a click or a tap that was meant for something which has gone from under it. A button
// that can cost a star is marked with `data-costs`.
import browser
import page { Rect }

// A press this soon after Skip has gone, and within this many pixels of it, was meant for Skip.
const late_time = 1s
const late_margin = 10.0

// Where and when the pointer went down, from the window's corner. A click's own position won't do,
// since the browser moves a tap onto the nearest button.
data Press { x: F64, y: F64, time: MonotonicTime }

data LastSeen { box: Rect, time: MonotonicTime }

var latest: Press? = none
var vanished_skip: LastSeen? = none

// Call this just before Skip may leave the page.
pub fn remember_skip() {
  box = page.rect("#skip") else return
  @vanished_skip = LastSeen { box, time: Clock.monotonic() }
}

// These listeners capture, so they run before any control's own.
pub fn watch() {
  document.on_pointerdown(event => note_press(event), capture: true)
  document.on_mousedown(event => turn_away_if_stray(event), capture: true)
  document.on_click(event => turn_away_if_stray(event), capture: true)
}

fn note_press(event: MouseEvent) {
  @latest = Press { x: event.client_x, y: event.client_y, time: Clock.monotonic() }
}

// Stopping the mousedown keeps the focus where it was. A click with no count is the keyboard's.
fn turn_away_if_stray(event: MouseEvent) {
  if event.detail == 0 { return }
  press = @latest else return
  costs = event.target_element?.closest("[data-costs]") is not none
  if costs and is_late_for_skip(press) {
    event.prevent_default()
    event.stop_propagation()
  }
}

fn is_late_for_skip(press: Press) -> Bool {
  LastSeen { box, time } = @vanished_skip else return false
  press.time - time <= late_time
    and box.x - late_margin <= press.x <= box.x + box.width + late_margin
    and box.y - late_margin <= press.y <= box.y + box.height + late_margin
}
