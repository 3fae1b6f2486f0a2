import test_tabs { css, open_tab, wait }
import ../helpers { enter, enter_segment, enter_segments, open_episode }

with test_tabs

const non_drop_file = "01:00:00:00 01:00:00;00 02:00:00:27 02:00:04;15"

test "a skipped label is refused, and no old answer is left showing" {
  tab = open_tab("/")
  enter(tab, non_drop_file, "29.97 DF")
  expect tab.count(css(".headline")) == 1

  tab.type("Late cue in the picture", "02:01:00:01")
  expect tab.texts(css(".complaint"))
    == ["Late cue: Drop-frame skips this label: 02:00:59;29 is followed by 02:01:00;02."]
  expect tab.attribute("Late cue in the picture", "aria-invalid") == "true"
  expect tab.is_visible("Please stand by") and tab.count(css(".headline")) == 0

  tab.type("Frame rate of the picture", "29.97 NDF")
  expect tab.count(css(".complaint")) == 0 and not tab.is_visible("Please stand by")
}

test "choosing a rate checks the labels that are already there" {
  tab = open_tab("/")
  enter(tab, non_drop_file, "29.97 DF")
  tab.type("Frame rate of the file", "25")
  expect tab.texts(css(".complaint"))
    == ["Late cue: At 25, the frames of a second run from 00 to 24."]
  tab.type("Frame rate of the file", "Not sure: try them all")
  expect tab.count(css(".complaint")) == 0
}

test "cues in the wrong order are refused" {
  tab = open_tab("/")
  enter(tab, "02:00:00:00 01:00:00:00 01:00:00:00 02:00:00:00", "25")
  expect tab.texts(css(".complaint"))
    == ["Late cue: The late cue has to come after the early one, by less than 12 hours."]
  expect tab.is_visible("Please stand by")
}

test "a half-typed label stays in its field, and a blank one gets no complaint" {
  tab = open_tab("/")
  tab.type("Early cue in the file", "01:00:0")
  expect tab.value("Early cue in the file") == "01:00:0"
  expect tab.texts(css(".complaint")) == ["Early cue: Write it as HH:MM:SS:FF, or as eight digits."]
  tab.type("Early cue in the file", "")
  expect tab.count(css(".complaint")) == 0 and tab.is_visible("Please stand by")
}

test "a label that 59.94 skips is refused, once the other cue leaves no other drop-frame rate" {
  tab = open_tab("/")
  enter(tab, "01:01:00;02 01:01:00:02 02:00:00;45 01:59:57:13", "59.94 NDF")
  expect tab.texts(css(".complaint")) == [
    "Early cue: Drop-frame skips this label: 01:00:59;59 is followed by 01:01:00;04. If this isn't drop-frame, use colons.",
  ]
}

test "when both cues of a side are refused, each complaint says which it's about" {
  side = each("file", "picture")
  tab = open_tab("/")
  tab.type("Early cue in the {side}", "24:00:00:00")
  tab.type("Late cue in the {side}", "01:58")
  expect tab.texts(css(".of-{side} .complaint")) == [
    "Early cue: Hours stop at 23, and no other part goes past 59.",
    "Late cue: Write it as HH:MM:SS:FF, or as eight digits.",
  ]
}

test "a missing early cue, half a late cue or no late cue at all holds up the diagnosis" {
  side = each("file", "picture")
  tab = open_episode()
  tab.type("Early cue of segment 3 in the {side}", "")
  expect tab.is_visible("Enter segment 3's early cue, in the file and in the picture.")

  enter_segments(
    tab,
    ["01:00:20;05 01:00:20;05", "01:22:05;00 01:22:17;00 01:43:12;18 01:43:24;18"],
    "29.97 DF",
  )
  expect tab.count(css(".headline")) == 1
  tab.type("Late cue of segment 2 in the {side}", "")
  expect tab.is_visible("Segment 2 has half a late cue. Enter it on both sides, or clear it.")
  tab.type("Late cue of segment 2 in the {if side == "file" { "picture" } else { "file" }}", "")
  expect tab.is_visible("Enter a late cue in at least one segment.")
  expect tab.count(css(".headline")) == 0 and tab.count(css(".complaint")) == 0
}

test "an early cue that doesn't follow the previous segment is refused, and its segment named" {
  (side, label) = each(("file", "01:10:00:00"), ("picture", "01:09:00:00"))
  tab = open_tab("/")
  enter_segments(
    tab,
    [
      "01:00:00:00 01:00:00:00 01:10:00:00 01:10:00:02",
      "01:12:00:00 01:15:00:00 01:22:00:00 01:24:59:23",
    ],
    "25",
  )
  tab.type("Frame rate of the file", "25")
  tab.type("Early cue of segment 2 in the {side}", label)
  expect tab.texts(css(".complaint")) == [
    "Early cue of segment 2: It's out of order. Each cue has to come after the one before it, and less than 12 hours after the first.",
  ]
  expect tab.attribute("Early cue of segment 2 in the {side}", "aria-invalid") == "true"
  expect tab.is_visible("The diagnosis appears once every timecode is valid.")
}

test "a late cue that's refused on both sides isn't taken for a blank one" {
  tab = open_episode()
  enter_segment(tab, 3, "01:30:00:00 01:31:31;26 01:40 01:41")
  expect tab.count(css(".complaint")) == 2 and tab.is_visible("Please stand by")
}

test "a label in any segment rules out rates, counts for its punctuation, or is refused" {
  tab = open_tab("/")
  enter_segments(
    tab,
    ["01:00:20:05 01:00:20;05 01:10:20:05 01:10:20;05", "01:22:05:10 01:22:17;00"],
    "29.97 DF",
  )
  expect tab.count(css(".ranking .success")) == 7
  expect tab.texts(css(".name"))[0].starts_with("No. 1 24 → 29.97 DF")

  tab.type("Early cue of segment 2 in the file", "01:22:05:27")
  expect tab.has_text(css(".untried"), "they weren't tried: 23.976, 24, 25.")
  expect tab.count(css(".ranking .success")) == 5
  expect tab.texts(css(".name"))[0].starts_with("No. 1 29.97 DF → 29.97 DF")

  tab.type("Early cue of segment 2 in the file", "01:22:05;10")
  expect tab.texts(css(".choice"))[0] == "No. 1 29.97 DF → 29.97 DF, a plain offset"

  tab.type("Early cue of segment 2 in the file", "01:22:00;01")
  expect tab.texts(css(".complaint")) == [
    "Early cue of segment 2: Drop-frame skips this label: 01:21:59;29 is followed by 01:22:00;02. If this isn't drop-frame, use colons.",
  ]
}

test "a segment can be added after any other, and any but the first can be removed" {
  tab = open_tab("/")
  tab.click("Cues too close")
  tab.click("Add a segment after a break or a cut")
  enter_segment(tab, 2, "01:10:00:00 01:12:00:00 01:10:45:00 01:12:45:00")
  expect tab.is_visible("Too close to call") and tab.has_text(css(".headline"), "10 corrections")
  expect tab.has_text(css(".story"), "The cues are only 45 s apart")

  tab.click("Add a segment after segment 1")
  expect tab.is_visible("Please stand by") and tab.is_focused("Early cue of segment 2 in the file")
  expect tab.value("Early cue of segment 2 in the file") == ""
  expect tab.value("Early cue of segment 3 in the file") == "01:10:00:00"

  tab.click("Remove segment 2")
  expect tab.is_visible("Too close to call") and not tab.is_visible("Remove segment 1")
  wait(1s)
  tab.click("Remove segment 2")
  expect tab.has_text(css(".story"), "only 30 s apart") and tab.is_focused("Early cue in the file")
}

test "with 20 segments, no more can be added" {
  set_time_limit(120s)
  tab = open_episode()
  for _ in 3..20 { tab.click("Add a segment after segment 1") }
  expect tab.count(css(".segment")) == 20 and tab.count(css(".add-segment:disabled")) == 20
  tab.click("Remove segment 20")
  expect tab.count(css(".segment")) == 19 and tab.count(css(".add-segment:disabled")) == 0
}
