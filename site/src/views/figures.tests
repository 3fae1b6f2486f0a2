import test_tabs { css, open_tab }
import ../helpers { enter_segments, open_episode }

with test_tabs

test "each segment has its offset, its correction, any miss, and what was added or cut before it" {
  tab = open_episode()
  for _ in 0..2 {
    expect tab.texts(css(".headline"))
      == ["The file was timed at 23.976, and the picture runs at 29.97 DF."]
    expect tab.texts(css(".added")) == ["3,600 frames (2 min) added", "900 frames (30.030 s) cut"]
    expect tab.texts(css(".offset"))
      == ["on time 0 frames", "2 min 1 s early 3,620 frames", "1 min 32 s early 2,754 frames"]
    expect tab.texts(css(".segment-miss")) == ["exact", "exact", "no late cue"]
    expect tab.texts(css(".formula")) == [
      "picture frame = (file frame − 86,640) × 5/4 + 108,192",
      "picture frame = (file frame − 103,680) × 5/4 + 133,092",
      "picture frame = (file frame − 129,600) × 5/4 + 164,592",
    ]
    expect tab.texts(css(".figure")) == ["3.604 s earlier"]
    tab.reload()
  }

  tab.click("29.97 NDF → 29.97 DF, drop-frame mix-up")
  expect tab.texts(css(".segment-miss")) == ["3 frames early", "5 frames early", "no late cue"]
  expect tab.has_text(css(".caveat"), "It puts the late cue 5 frames early in segment 2.")
}

test "a first segment with no late cue still has a correction" {
  tab = open_tab("/")
  enter_segments(
    tab,
    ["01:00:20;05 01:00:20;05", "01:22:05;00 01:22:17;00 01:43:12;18 01:43:24;18"],
    "29.97 DF",
  )
  expect tab.has_text(css(".headline"), "call for 2 corrections.")
  expect tab.is_checked("29.97 DF → 29.97 DF, a plain offset")
  expect tab.texts(css(".segment-miss")) == ["no late cue", "exact"]
  expect tab.texts(css(".added")) == ["360 frames (12.012 s) added"]
}

test "a segment only has a note about midnight if its cues can be on the other side" {
  tab = open_tab("/")
  enter_segments(
    tab,
    [
      "23:50:00:00 10:00:00:00 23:58:00:00 10:08:00:00",
      "23:59:00:00 10:10:00:00",
      "00:02:00:00 10:15:00:00",
    ],
    "25",
  )
  expect tab.texts(css(".midnight"))
    == List.filled(2, "After midnight, first add 2,160,000 to the file frame.")
}
