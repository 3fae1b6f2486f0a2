import test_tabs { BrowserTab, css }
import ./helpers { clear, open_episode, press_each }

with test_tabs

const edited = "Late cue of segment 2 in the file"

// What happens after segment 2 is edited, and in which segment that edit can then be undone. Remove
// leaves the focus in the segment before, but a Ctrl+Z straight after it isn't meant for that one.
table Change        | clicks: Str                     | place: Int? {
  nothing           | ""                              | 2
  added_before      | "Add a segment after segment 1" | 3
  next_removed      | "Remove segment 3"              | none
  removed           | "Remove segment 2"              | none
  replaced          | "An episode with breaks"        | none
  replaced_and_back | "A recut episode, Undo"         | none
}

test "whatever happens to the segments, Ctrl+Z only undoes an edit in the one that had it" {
  set_time_limit(120s)
  change = each(Change.all)
  tab = open_episode()
  clear(tab, edited)
  for button in change.clicks.split_text(", ").filter(it => not it.is_empty()) { tab.click(button) }

  address = tab.address()
  if change != :nothing { tab.press("ctrl+z") }
  for number in 1..=tab.count(css(".segment")) {
    if number != change.place {
      tab.press_in("Late cue of segment {number} in the file", "ctrl+z")
    }
  }

  expect tab.address() == address
  if change.place is some(number) {
    tab.press_in("Early cue of segment {number} in the picture", "ctrl+z")
    expect tab.value("Late cue of segment {number} in the file") == "01:28:45:20"
  }
}

fn open_captions(tab: BrowserTab, text: Str) {
  tab.add_file("cues.txt", "text/plain", text.bytes)
  tab.drop_files(css(".whole-file"), ["cues.txt"])
}

test "however captions are edited and then replaced, Ctrl+Z leaves the new ones alone" {
  set_time_limit(120s)
  tab = open_episode()
  tab.click("To a whole file")
  open_captions(tab, "01:10:00:00 One\n01:11:00:00 Two")
  tab.focus("Caption file")
  press_each(tab, each("ctrl+a x", "ctrl+end shift+home backspace"))
  edited_text = tab.value("Caption file")
  open_captions(tab, "01:40:00:00 New")

  // Undo replaces the captions too.
  is_undone = each(false, true)
  if is_undone {
    clear(tab, "Caption file")
    tab.click("Undo")
  }

  tab.focus("Caption file")
  press_each(tab, "ctrl+z ctrl+z ctrl+shift+z")
  expect tab.value("Caption file") == if is_undone { edited_text } else { "01:40:00:00 New" }
}

test "Ctrl+Z in the captions leaves the form alone, and in the form it leaves the captions" {
  tab = open_episode()
  tab.click("To a whole file")
  tab.paste(edited, " ")
  address = tab.address()
  open_captions(tab, "01:10:00:00 One")
  tab.press_in("Caption file", "ctrl+z")
  expect tab.address() == address

  press_each(tab, "ctrl+end s")
  tab.press_in(edited, "ctrl+z")
  expect tab.value("Caption file") == "01:10:00:00 Ones" and tab.address() == address
}

test "Ctrl+Z doesn't run an old cue to convert into one that the page has put there" {
  tab = open_episode()
  clear(tab, "Cue to convert")
  tab.click("The evening news")
  tab.press_in("Cue to convert", "ctrl+z")
  expect tab.value("Cue to convert") == "01:31:00;02"

  press_each(tab, "end backspace 5")
  tab.click("Next frame")
  tab.focus("Cue to convert")
  press_each(tab, "ctrl+z ctrl+z")
  expect tab.value("Cue to convert") == "01:31:00;06"
}
