import test_tabs { css, open_tab }
import ../helpers { enter }

with test_tabs

const non_drop_file = "01:00:00:00 01:00:00;00 02:00:00:27 02:00:04;15"

test "a skipped label is refused, and no old answer is left showing" {
  tab = open_tab("/")
  enter(tab, non_drop_file, "29.97 DF")
  expect tab.count(css(".headline")) == 1

  tab.type("Late cue in the picture", "02:01:00:01")
  expect tab.texts(css(".complaint"))
    == ["Late cue: Drop-frame skips this label: 02:00:59;29 is followed by 02:01:00;02."]
  expect tab.attribute("Late cue in the picture", "aria-invalid") == "true"
  expect tab.is_visible("Please stand by") and tab.count(css(".headline")) == 0

  tab.type("Frame rate of the picture", "29.97 NDF")
  expect tab.count(css(".complaint")) == 0 and not tab.is_visible("Please stand by")
}

test "choosing a rate checks the labels that are already there" {
  tab = open_tab("/")
  enter(tab, non_drop_file, "29.97 DF")
  tab.type("Frame rate of the file", "25")
  expect tab.texts(css(".complaint"))
    == ["Late cue: At 25, the frames of a second run from 00 to 24."]
  tab.type("Frame rate of the file", "Not sure: try them all")
  expect tab.count(css(".complaint")) == 0
}

test "cues in the wrong order are refused" {
  tab = open_tab("/")
  enter(tab, "02:00:00:00 01:00:00:00 01:00:00:00 02:00:00:00", "25")
  expect tab.texts(css(".complaint"))
    == ["Late cue: The late cue has to come after the early one, by less than 12 hours."]
  expect tab.is_visible("Please stand by")
}

test "a half-typed label stays in its field, and a blank one gets no complaint" {
  tab = open_tab("/")
  tab.type("Early cue in the file", "01:00:0")
  expect tab.value("Early cue in the file") == "01:00:0"
  expect tab.texts(css(".complaint")) == ["Early cue: Write it as HH:MM:SS:FF, or as eight digits."]
  tab.type("Early cue in the file", "")
  expect tab.count(css(".complaint")) == 0 and tab.is_visible("Please stand by")
}

test "a label that 59.94 skips is refused, once the other cue leaves no other drop-frame rate" {
  tab = open_tab("/")
  enter(tab, "01:01:00;02 01:01:00:02 02:00:00;45 01:59:57:13", "59.94 NDF")
  expect tab.texts(css(".complaint")) == [
    "Early cue: Drop-frame skips this label: 01:00:59;59 is followed by 01:01:00;04. If this isn't drop-frame, use colons.",
  ]
}

test "when both cues of a side are refused, each complaint says which it's about" {
  side = each("file", "picture")
  tab = open_tab("/")
  tab.type("Early cue in the {side}", "24:00:00:00")
  tab.type("Late cue in the {side}", "01:58")
  expect tab.texts(css(".of-{side} .complaint")) == [
    "Early cue: Hours stop at 23, and no other part goes past 59.",
    "Late cue: Write it as HH:MM:SS:FF, or as eight digits.",
  ]
}
