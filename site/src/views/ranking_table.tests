import test_tabs { css, open_tab }
import ../helpers { enter, enter_segments, open_episode }
import ../rules/helpers as rule_helpers { news }

with test_tabs

test "the ranking says where each explanation puts the late cue" {
  tab = open_tab("/")
  enter(tab, news, "29.97 NDF")
  expect tab.texts(css(".name")) == [
    "No. 1 29.97 DF → 29.97 NDF, drop-frame mix-up",
    "No. 2 30 → 29.97 NDF, same speed",
    "No. 3 50 → 29.97 NDF, same speed",
    "No. 4 60 → 29.97 NDF, same speed",
    "No. 6 59.94 NDF → 29.97 NDF, same speed",
    "No. 8 50 → 29.97 NDF, slowed down 4.1%",
  ]
  expect tab.texts(css(".predicted"))
    == ["01:58:07:11", "01:58:07:14", "01:58:07:04", "01:58:07:01", "01:58:10:15", "02:00:34:00"]
  expect tab.texts(css(".miss")) == [
    "exact", "3 frames late", "7 frames early", "10 frames early", "94 frames late",
    "4,399 frames late",
  ]
  expect tab.texts(css(".ranking .badge"))
    == ["Fits", "Ruled out", "Ruled out", "Ruled out", "Ruled out", "Ruled out"]
  expect tab.texts(css(".assumed"))[0]
    == "Assumes a change of rate, a rare rate for the file, misleading punctuation in the file."
  expect tab.texts(css(".untried")) == [
    "The file has a label that doesn't exist at these rates, so they weren't tried: 23.976, 24, 25.",
  ]

  tab.type("Allow a miss of", "6 frames: scrubbed by ear")
  expect tab.count(css(".ranking .success")) == 2
}

test "the rates that lack one of the picture's labels are named" {
  tab = open_tab("/")
  enter(tab, "01:00:00:00 01:00:00:27 01:50:00:00 01:50:00:27", "Not sure: try them all")
  tab.type("Frame rate of the file", "29.97 NDF")
  expect tab.texts(css(".untried")) == [
    "The picture has a label that doesn't exist at these rates, so they weren't tried: 23.976, 24, 25.",
  ]
}

test "every explanation that fits is listed, however many there are" {
  tab = open_tab("/")
  enter(tab, "01:00:00:00 01:00:00:00 01:00:01:00 01:00:01:00", "Not sure: try them all")
  tab.type("Allow a miss of", "15 frames: paused by hand")

  // Each of the 100 pairs of rates has two, but for the 25 + 9 + 4 pairs that share a speed.
  written = tab.texts(css(".name")) + tab.texts(css(".twins"))
  expect written.sum(text => text.split_text("→").size - 1) == 162
  expect tab.count(css(".ranking .success")) == tab.count(css(".name"))
}

test "giving both rates leaves only their explanations" {
  tab = open_tab("/")
  enter(tab, "01:00:00:00 10:00:00:00 02:40:00:00 11:36:00:00", "25")
  tab.type("Frame rate of the file", "24")
  expect tab.texts(css(".name")) == ["No. 1 24 → 25, sped up 4.2%", "No. 2 24 → 25, same speed"]
  expect not tab.is_visible("Show all that were ruled out")
}

test "a choice stays in sight, until the cues change" {
  offset = "29.97 NDF → 29.97 NDF, a plain offset"
  tab = open_tab("/")
  enter(tab, news, "29.97 NDF")
  tab.click("Show all that were ruled out")
  expect tab.count(css(".name")) == 8

  tab.click(offset)
  tab.click("Show fewer")
  expect tab.count(css(".name")) == 7 and tab.is_checked(offset)

  tab.type("Late cue in the picture", "01:58:07:10")
  expect tab.count(css(".name")) == 6 and tab.is_checked("29.97 DF → 29.97 NDF, drop-frame mix-up")
}

test "cues that are typed as bare digits don't count against drop-frame" {
  tab = open_tab("/")
  enter(tab, "01004802 01004802 01581000 01580615", "29.97 NDF")
  expect tab.texts(css(".choice"))[0] == "No. 1 29.97 DF → 29.97 NDF, drop-frame mix-up"
}

test "a row says so just when it fits only by the larger allowance" {
  note = "Fits only by the larger allowance: 3 picture frames, for 1 frame of the file."
  tab = open_tab("/")
  enter(tab, "01:00:46:12 01:00:46;32 01:55:52:03 01:55:55;28", "59.94 DF")
  tab.type("Frame rate of the file", "23.976")
  tab.type("Allow a miss of", "1 frame: both cues are on cuts")

  // The late cue is predicted at frame 30.
  for frame in 26..=34 {
    tab.type("Late cue in the picture", "01:55:55;{frame}")
    expect (frame, tab.texts(css(".allowance")).join(""))
      == (frame, if frame is 27 | 28 | 32 | 33 { note } else { "" })
  }
}

test "a row names the segment of its largest miss, and puts that segment's late cue" {
  tab = open_episode()
  expect tab.texts(css(".name"))[..2]
    == ["No. 1 23.976 → 29.97 DF, same speed", "No. 2 29.97 NDF → 29.97 DF, drop-frame mix-up"]
  expect tab.texts(css(".miss"))[..2] == ["exact in segment 1", "5 frames early in segment 2"]
  expect tab.texts(css(".predicted"))[..2] == ["01:11:31;05", "01:30:47;14"]
  expect tab.texts(css(".ranking .badge"))[..2] == ["Fits", "Ruled out"]
}

test "a tie goes to the earliest segment, and a miss in any segment rules a row out" {
  tab = open_tab("/")
  enter_segments(
    tab,
    [
      "01:00:00:00 01:00:00:00 01:10:00:00 01:10:00:02",
      "01:12:00:00 01:15:00:00 01:22:00:00 01:24:59:23",
    ],
    "25",
  )
  tab.type("Frame rate of the file", "25")
  expect tab.is_visible("Fits") and tab.texts(css(".miss")) == ["2 frames early in segment 1"]

  tab.type("Late cue of segment 2 in the picture", "01:24:59:22")
  expect tab.is_visible("Nothing fits")
  expect tab.texts(css(".miss")) == ["3 frames late in segment 2"]
}
