import test_tabs { BrowserTab, css }
import ../helpers { caption_marks, downloaded, marked, open_file, press_each, with_file }

with test_tabs

// Clicks where the page draws the only mark, so far along it from 0 to 1.
fn click_in_mark(tab: BrowserTab, along: F64) {
  (field, mark) = (tab.bounding_box("Caption file"), tab.bounding_box(caption_marks()))
  tab.point_at(
    "Caption file",
    mark.x + along * mark.width - field.x,
    mark.y + mark.height / 2.0 - field.y,
  )
  tab.pointer_down()
  tab.pointer_up()
}

test "after a stray CR, deleting the marked line deletes the cut cue" {
  tab = with_file(
    "01:10:00:00 One\rmore\r\n01:20:00:00 Two\r\n01:29:45:00 Cut\r\n01:40:00:00 Four\r\n"
  )
  tab.click("An episode with breaks")
  expect tab.has_text(css(".complaint"), "Line 4, 01:29:45:00.")
  expect tab.texts(css(`[data-line="4"] [class*=mark]`)) == ["01:29:45:00"]

  click_in_mark(tab, 1.0)
  press_each(tab, "home shift+down delete")
  expect downloaded(tab) == "01:10:00;18 One\nmore\n01:22:01;10 Two\n01:41:32;14 Four\n"
}

test "after a direction mark, a frame number is retyped where it's shown" {
  tab = with_file("\u{200e}01:20:00;00 01:20:02;45 Two, and more")
  click_in_mark(tab, 1.0)
  press_each(tab, "backspace backspace 1 5")
  expect downloaded(tab) == "\u{200e}01:19:58:24 01:20:01:09 Two, and more"
}

// Some of these have no width, some are drawn as a box, and some turn the line round.
const unseen = "\u{feff}\u{200b}\u{200d}\u{ad}\u{e0041}\u{1}\u{c}\u{85}\u{2028}\u{200e}\u{200f}\u{61c}\u{202b}\u{202e}\u{2067}"

test "whatever unseen characters a line has, an edit lands where it's shown, and they're kept" {
  set_time_limit(120s)
  tab = with_file("")
  words = each("Two", "שתיים")
  for character in unseen.chars {
    before = "One\n{character}{character}01:20:00:00 {character}{words} "
    open_file(tab, "{before}1:20:02:45 and {character}more")
    click_in_mark(tab, 0.5)
    tab.press("x")
    expect tab.value("Caption file") == "{before}1:20:x02:45 and {character}more"
  }
}

test "a byte-order mark that's left at the top of the captions doesn't move a mark" {
  tab = with_file("01:10:00;00 One\n\u{feff}01:20:02;45 Two")
  tab.press_in("Caption file", "ctrl+home")
  press_each(tab, "shift+end delete delete")
  expect tab.value("Caption file") == "\u{feff}01:20:02;45 Two" and marked(tab) == ["01:20:02;45"]
}
