import test_tabs { css, open_tab }
import ../helpers { enter, enter_segments, open_episode }
import ../rules/explanation { Explanation }
import ../rules/helpers as rule_helpers { at, meeting, news, numbers_in }
import ../rules/label { Label }
import ../rules/model

with test_tabs

test "a drop-frame file on a non-drop picture starts on time and ends late" {
  tab = open_tab("/")
  enter(tab, news, "29.97 NDF")
  expect tab.texts(css(".figure")) == ["on time", "3.604 s later", "3.537 s late"]
  expect tab.texts(css(".in-frames")) == ["0 frames", "108 frames", "106 frames"]
  expect tab.texts(css(".formula")) == ["picture frame = (file frame − 109,334) × 1 + 109,442"]

  tab.click("50 → 29.97 NDF, same speed")
  expect tab.texts(css(".formula"))
    == ["picture frame = (file frame − 182,402) × 600/1001 + 109,442"]
}

test "the other way round, and across midnight, the captions run early" {
  tab = open_tab("/")
  enter(tab, "23:30:00:00 23:29:59;00 00:30:00:27 00:30:03;15", "29.97 DF")
  expect tab.texts(css(".figure")) == ["1.001 s late", "3.604 s earlier", "2.603 s early"]
  expect tab.texts(css(".midnight")) == ["After midnight, first add 2,592,000 to the file frame."]
}

test "the captions of a film that was sped up get later each hour, whatever their offset" {
  tab = open_tab("/")
  enter(tab, "01:00:31:04 10:00:29:23 02:41:17:20 11:37:14:18", "25")
  expect tab.texts(css(".figure"))
    == ["8 h 59 min 59 s early", "2 min 24 s later", "8 h 55 min 57 s early"]
}

test "the captions of a program that was slowed down get earlier each hour" {
  tab = open_tab("/")
  enter(tab, "10:00:00:00 01:00:00;00 10:48:00:00 01:50:03;00", "29.97 DF")
  tab.type("Frame rate of the file", "25")
  expect tab.texts(css(".figure"))[1] == "2 min 34 s earlier"
}

test "each segment has its offset, its correction, any miss, and what was added or cut before it" {
  tab = open_episode()
  for _ in 0..2 {
    expect tab.texts(css(".headline"))
      == ["The file was timed at 23.976, and the picture runs at 29.97 DF."]
    expect tab.texts(css(".added")) == ["3,600 frames (2 min) added", "900 frames (30.030 s) cut"]
    expect tab.texts(css(".offset"))
      == ["on time 0 frames", "2 min 1 s early 3,620 frames", "1 min 32 s early 2,754 frames"]
    expect tab.texts(css(".segment-miss")) == ["exact", "exact", "no late cue"]
    expect tab.texts(css(".formula")) == [
      "picture frame = (file frame − 86,640) × 5/4 + 108,192",
      "picture frame = (file frame − 103,680) × 5/4 + 133,092",
      "picture frame = (file frame − 129,600) × 5/4 + 164,592",
    ]
    expect tab.texts(css(".figure")) == ["3.604 s earlier"]
    tab.reload()
  }

  tab.click("29.97 NDF → 29.97 DF, drop-frame mix-up")
  expect tab.texts(css(".segment-miss")) == ["3 frames early", "5 frames early", "no late cue"]
  expect tab.has_text(css(".caveat"), "It puts the late cue 5 frames early in segment 2.")
}

test "a first segment with no late cue still has a correction" {
  tab = open_tab("/")
  enter_segments(
    tab,
    ["01:00:20;05 01:00:20;05", "01:22:05;00 01:22:17;00 01:43:12;18 01:43:24;18"],
    "29.97 DF",
  )
  expect tab.has_text(css(".headline"), "call for 2 corrections.")
  expect tab.is_checked("29.97 DF → 29.97 DF, a plain offset")
  expect tab.texts(css(".segment-miss")) == ["no late cue", "exact"]
  expect tab.texts(css(".added")) == ["360 frames (12.012 s) added"]
}

test "the formula says what to do past midnight, even if both cues come before it" {
  tab = open_tab("/")
  enter(tab, "23:00:00:00 10:00:00:00 23:50:00:00 10:48:00:00", "25")
  expect tab.texts(css(".midnight")) == ["After midnight, first add 2,073,600 to the file frame."]
}

test "the formula, with its note, gives the model's answer all round the clock" {
  hour = each(0, 1, 11, 12, 23)
  truth = Explanation { file: :fps_24, picture: :fps_25, transfer: :new_speed }
  (early, late) = ("{hour.zero_pad(2)}:00:00:00", "{hour.zero_pad(2)}:50:00:00")
  tab = open_tab("/")
  enter(tab, "{early} 10:00:00:00 {late} 10:48:00:00", "25")
  [file_anchor, ratio, picture_anchor] =
    numbers_in(tab.texts(css(".formula"))[0]) else panic("unreadable")
  note = tab.texts(css(".midnight")).join("")

  for step in -11..=12 {
    cue = Label { ..at(early), hours: (hour + step).floor_mod(24) }
    var frame = model.frame_of(cue, truth.file) else panic("the cue is valid")
    if hour + step >= 24 and note.starts_with("After midnight, first add") {
      frame += numbers_in(note)[0]
    }

    if hour + step < 0 and note.starts_with("Before midnight, first take") {
      frame -= numbers_in(note)[0]
    }

    expect model.label_of((frame - file_anchor) * ratio + picture_anchor, truth.picture)
      == model.convert(cue, truth, meeting(early, "10:00:00:00"))
  }
}

test "a segment only has a note about midnight if its cues can be on the other side" {
  tab = open_tab("/")
  enter_segments(
    tab,
    [
      "23:50:00:00 10:00:00:00 23:58:00:00 10:08:00:00",
      "23:59:00:00 10:10:00:00",
      "00:02:00:00 10:15:00:00",
    ],
    "25",
  )
  expect tab.texts(css(".midnight"))
    == List.filled(2, "After midnight, first add 2,160,000 to the file frame.")
}
