// Stops a key or a click from changing something that it wasn't aimed at.
import browser

// Chromium keeps one list of undo steps for the whole page, and takes the last, wherever the focus
// is. It tells that step's field first, which lets a step elsewhere be refused.
pub fn keep_undo_at_focus(handle: EventHandle) {
  input = browser.event_of(handle)?.as<InputEvent>() else return
  if not input.input_type.starts_with("history") { return }
  field = input.target?.as<Element>() else return
  owner = field.closest(".segment, .whole-file") else field
  if not owner.contains(document.active_element) { input.prevent_default() }
}

const double_click_ms = 500.0
const slip_pixels = 24.0

// Stet drops a second click that lands on another control, but only if the browser counts the two
// as a double-click. It doesn't if the mouse slips a few pixels between them. A key has no count.
pub fn is_second_click(first: PointerEvent, second: PointerEvent) -> Bool {
  second.click_count > 0
    and second.time_stamp - first.time_stamp < double_click_ms
    and (second.client_y - first.client_y).abs() < slip_pixels
}
