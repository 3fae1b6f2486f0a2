import test_tabs { BrowserTab, css, wait }
import ./helpers { downloaded, open_episode, open_file, press_each, with_file }

with test_tabs

// This goes by the keys, so that Ctrl+Z can undo it.
fn clear(tab: BrowserTab, field: Str) {
  tab.focus(field)
  press_each(tab, "ctrl+a backspace")
}

// The browser counts these as two single clicks, as it does when the mouse slips between them.
fn click_twice(tab: BrowserTab) {
  for _ in 0..2 {
    tab.pointer_down()
    tab.pointer_up()
    wait(150ms)
  }
}

const edited = "Late cue of segment 2 in the file"

// What happens after segment 2 is edited, and in which segment that edit can then be undone. Remove
// leaves the focus in the segment before, but a Ctrl+Z straight after it isn't meant for that one.
table Change        | clicks: Str                     | place: Int? {
  nothing           | ""                              | 2
  added_before      | "Add a segment after segment 1" | 3
  next_removed      | "Remove segment 3"              | none
  removed           | "Remove segment 2"              | none
  replaced          | "An episode with breaks"        | none
  replaced_and_back | "A recut episode, Undo"         | none
}

test "whatever happens to the segments, Ctrl+Z only undoes an edit in the one that had it" {
  set_time_limit(120s)
  change = each(Change.all)
  tab = open_episode()
  clear(tab, edited)
  for button in change.clicks.split_text(", ").filter(it => not it.is_empty()) { tab.click(button) }

  address = tab.address()
  if change != :nothing { tab.press("ctrl+z") }
  for number in 1..=tab.count(css(".segment")) {
    if number != change.place {
      tab.press_in("Late cue of segment {number} in the file", "ctrl+z")
    }
  }

  expect tab.address() == address
  if change.place is some(number) {
    tab.press_in("Early cue of segment {number} in the picture", "ctrl+z")
    expect tab.value("Late cue of segment {number} in the file") == "01:28:45:20"
  }
}

test "Ctrl+Z doesn't put a removed segment's cue into the next one" {
  tab = open_episode()
  clear(tab, "Early cue of segment 2 in the file")
  tab.click("Remove segment 2")
  tab.press("ctrl+z")
  expect tab.value("Early cue of segment 2 in the file") == "01:30:00:00"
}

test "Ctrl+Z undoes an edit of this file, and doesn't bring in the last one" {
  tab = with_file("01:10:00;00 Old\n")
  clear(tab, "Caption file")
  open_file(tab, "01:30:00;00 New\n")
  expect tab.is_focused("Caption file")
  tab.press("ctrl+z")
  expect downloaded(tab) == "01:29:58:06 New\n"

  tab.press_in("Caption file", "x")
  expect tab.value("Caption file").has('x')
  tab.press("ctrl+z")
  expect tab.value("Caption file") == "01:30:00;00 New\n"
}

test "however captions are edited and then replaced, Ctrl+Z leaves the new ones alone" {
  set_time_limit(120s)
  tab = open_episode()
  tab.click("To a whole file")
  open_file(tab, "01:10:00:00 One\n01:11:00:00 Two")
  tab.focus("Caption file")
  press_each(tab, each("ctrl+a x", "ctrl+end shift+home backspace"))
  edited_text = tab.value("Caption file")
  open_file(tab, "01:40:00:00 New")

  // Undo replaces the captions too.
  is_undone = each(false, true)
  if is_undone {
    clear(tab, "Caption file")
    tab.click("Undo")
  }

  tab.focus("Caption file")
  press_each(tab, "ctrl+z ctrl+z ctrl+shift+z")
  expect tab.value("Caption file") == if is_undone { edited_text } else { "01:40:00:00 New" }
}

test "Ctrl+Z in the captions leaves the form alone, and in the form it leaves the captions" {
  tab = open_episode()
  tab.click("To a whole file")
  tab.paste(edited, " ")
  address = tab.address()
  open_file(tab, "01:10:00:00 One")
  tab.press_in("Caption file", "ctrl+z")
  expect tab.address() == address

  press_each(tab, "ctrl+end s")
  tab.press_in(edited, "ctrl+z")
  expect tab.value("Caption file") == "01:10:00:00 Ones" and tab.address() == address
}

test "Ctrl+Z doesn't run an old cue to convert into one that the page has put there" {
  tab = open_episode()
  clear(tab, "Cue to convert")
  tab.click("The evening news")
  tab.press_in("Cue to convert", "ctrl+z")
  expect tab.value("Cue to convert") == "01:31:00;02"

  press_each(tab, "end backspace 5")
  tab.click("Next frame")
  tab.focus("Cue to convert")
  press_each(tab, "ctrl+z ctrl+z")
  expect tab.value("Cue to convert") == "01:31:00;06"
}

test "a double-click on Remove takes one segment, and a later click takes another" {
  tab = open_episode()
  tab.point_at("Remove segment 2", 40.0, 12.0)
  click_twice(tab)
  tab.type("Cue to convert", "01:40:00:00")
  expect tab.count(css(".segment")) == 2 and tab.texts(css("output")) == ["01:41:32;14"]
  wait(2s)
  tab.click("Remove segment 2")
  expect tab.count(css(".segment")) == 1
}

// Removing a segment moves the form, and may scroll it, so anything can come under the pointer.
test "wherever Remove is in the window, a double-click on it does just what a click does" {
  set_time_limit(120s)
  (button, is_counted) = (each("Remove segment 2", "Remove segment 3"), each(true, false))
  tab = open_episode()
  tab.click(button)
  expected = tab.address()

  for height in [30.0, 400.0, 750.0] {
    tab.reload()
    tab.click("An episode with breaks")
    tab.hover(button)
    tab.scroll_by(button, 0.0, tab.bounding_box(button).y - height)
    wait(1s)
    tab.point_at(button, 40.0, 12.0)
    if is_counted { tab.double_click(button) } else { click_twice(tab) }
    expect (height, tab.address()) == (height, expected)
  }
}

test "a double-click on a button that stays where it is still presses it twice" {
  tab = open_episode()
  tab.double_click("Next frame")
  expect tab.value("Cue to convert") == "01:20:00:04"
  tab.double_click("Add a segment after segment 1")
  expect tab.count(css(".segment")) == 5
}
