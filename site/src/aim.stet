// Stops a key or a click from changing something that it wasn't aimed at.
import browser
import page

// A view gives this class to each part of the page whose fields Ctrl+Z may reach from one another.
// A field that's in no such part is on its own.
pub const undo_scope: Literal = "undo-scope"

// Chromium keeps one list of undo steps for the whole page, and takes the last, wherever the focus
// is. It tells that step's field first, which lets a step elsewhere be refused.
pub fn keep_undo_at_focus(handle: EventHandle) {
  input = browser.event_of(handle)?.as<InputEvent>() else return
  if not input.input_type.starts_with("history") { return }
  field = input.target?.as<Element>() else return
  scope = field.closest(".{undo_scope}") else field
  if not scope.contains(document.active_element) { input.prevent_default() }
}

// A field keeps its undo steps until its key changes, and Ctrl+Z would run them into whatever the
// page has put there since. So when the page replaces what's in a field, it gives it a new key.
pub fn new_key() -> Text { page.uuid() }

// The cue to convert and the time in the picture share this key.
pub var converter_key = new_key()

pub fn renew_converter_key() { @converter_key = new_key() }

// A new key replaces its field, which would lose the focus. Window.focus waits until the page has
// been drawn, so it finds the new field.
pub fn keep_focus_through_new_key(id: Str) {
  if document.active_element?.id == id { Window.focus(id) }
}

const double_click_ms = 500.0
const slip_pixels = 24.0

var last_removal: PointerEvent? = none

// Removing a segment may put another one's Remove under the pointer. So this returns false for the
// second half of a double-click, and otherwise notes the click.
pub fn accept_removal(click: PointerEvent) -> Bool {
  if @last_removal is some(last) and is_second_click(last, click) { return false }
  @last_removal = click
  true
}

// Stet drops a second click that lands on another control, but only if the browser counts the two
// as a double-click. It doesn't if the mouse slips a few pixels between them. A key has no count.
fn is_second_click(first: PointerEvent, second: PointerEvent) -> Bool {
  second.click_count > 0
    and second.time_stamp - first.time_stamp < double_click_ms
    and (second.client_y - first.client_y).abs() < slip_pixels
}
