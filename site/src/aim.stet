// Stops a key or a click from changing something that it wasn't aimed at.
import browser

// Chromium keeps one list of undo steps for the whole page, and takes the last, wherever the focus
// is. It tells that step's field first, which lets a step elsewhere be refused.
pub fn keep_undo_at_focus(handle: EventHandle) {
  input = browser.event_of(handle)?.as<InputEvent>() else return
  if not input.input_type.starts_with("history") { return }
  field = input.target?.as<Element>() else return
  owner = field.closest(".segment, .whole-file") else field
  if not owner.contains(document.active_element) { input.prevent_default() }
}
