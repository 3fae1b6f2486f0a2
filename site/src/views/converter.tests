import test_tabs { BrowserTab, css, open_tab }
import ../helpers { enter, enter_segments, open_episode }
import ../rules/helpers as rule_helpers { at, news, numbers_in }
import ../rules/model
import ../rules/rate { Rate }

with test_tabs

test "the working for a drop-frame cue takes off the skipped labels" {
  tab = open_tab("/")
  enter(tab, news, "29.97 NDF")
  tab.type("Cue to convert", "01:31:00;02")
  expect tab.texts(css("output")) == ["01:30:58:06"]
  expect tab.texts(css(".working p")) == [
    "01:31:00;02 is 5,460 s × 30 + 2 = 163,802",
    "less 2 labels skipped in each of 82 minutes = 163,638",
    "163,638 − 109,334 = 54,304",
    "30000/1001 fps ÷ 30000/1001 fps = 1",
    "54,304 × 1 = 54,304",
    "54,304 + 109,442 = 163,746",
    "163,746 = 5,458 s × 30 + 6, which is 01:30:58:06",
  ]
}

test "the working shows an exact fraction, a cue before the early one, and midnight" {
  tab = open_tab("/")
  enter(tab, "10:00:00:00 00:00:00;00 11:00:00:00 01:00:00;00", "29.97 DF")
  tab.type("Frame rate of the file", "25")
  tab.type("Cue to convert", "09:59:50:00")
  expect tab.texts(css(".working p")) == [
    "09:59:50:00 is 35,990 s × 25 + 0 = 899,750",
    "899,750 − 900,000 = −250",
    "30000/1001 fps ÷ 25 fps = 1200/1001",
    "−250 × 1200/1001 = −299 701/1001, which rounds to −300",
    "−300 + 0 = −300",
    "plus a day of 2,589,408, across midnight = 2,589,108",
    "2,589,108 + 2 labels skipped in each of 1,296 minutes = 2,591,700",
    "2,591,700 = 86,390 s × 30 + 0, which is 23:59:50;00",
  ]
}

test "a skipped label can't be typed, or stepped onto" {
  tab = open_tab("/")
  enter(tab, news, "29.97 NDF")
  tab.type("Cue to convert", "01:31:00:01")
  expect tab.texts(css(".complaint"))
    == ["Drop-frame skips this label: 01:30:59;29 is followed by 01:31:00;02."]
  expect tab.texts(css("output")) == ["--:--:--:--"]
  expect tab.count(css(".working")) == 0 and tab.is_disabled("Next frame")

  tab.type("Cue to convert", "01305929")
  tab.click("Next frame")
  expect tab.value("Cue to convert") == "01:31:00;02"
  tab.click("Previous frame")
  expect tab.value("Cue to convert") == "01:30:59;29"
  expect tab.texts(css("output")) == ["01:30:58:05"]
}

test "when several explanations fit, the answer of each is given" {
  tab = open_tab("/")
  enter(tab, "01:00:00:00 01:00:00;00 02:00:00:00 02:00:03;18", "29.97 DF")
  tab.type("Cue to convert", "01:00:10:20")
  expect tab.texts(css(".answers li"))
    == ["01:00:10;20 No. 1", "01:00:10;25 No. 2", "01:00:10;10 No. 3"]
  tab.click("23.976 → 29.97 DF, same speed")
  expect tab.texts(css("output")) == ["01:00:10;25"]

  tab.click("59.94 NDF → 29.97 DF, same speed")
  tab.type("Cue to convert", "01:00:10:40")
  expect tab.texts(css(".answers li")) == ["no such cue No. 1, 2", "01:00:10;20 No. 3"]
}

test "the film strips show a skip only where there is one" {
  tab = open_tab("/")
  tab.type("Cue to convert", "01:31:00;02")
  expect tab.texts(css(".of-file li"))
    == ["59;28", "59;29", "00–01 skipped", "00;02", "00;03", "00;04"]
  expect tab.texts(css(".of-picture li")) == ["58:04", "58:05", "58:06", "58:07", "58:08"]
  expect tab.texts(css(".middle")) == ["00;02", "58:06"]

  tab.type("Cue to convert", "00:00:00;00")
  expect tab.texts(css(".of-file li")) == ["59;28", "59;29", "00;00", "00;01", "00;02"]
}

test "the working shows pulldown, and a picture that passes midnight" {
  tab = open_tab("/")
  enter(tab, "10:00:00:00 23:30:00:00 10:48:00:00 00:20:00:00", "29.97 NDF")
  tab.type("Cue to convert", "10:48:00:00")
  expect tab.texts(css(".working p"))[2..] == [
    "the picture has 5 for every 4 of the file's frames",
    "72,000 × 5/4 = 90,000",
    "90,000 + 2,538,000 = 2,628,000",
    "less a day of 2,592,000, across midnight = 36,000",
    "36,000 = 1,200 s × 30 + 0, which is 00:20:00:00",
  ]
}

test "a skipped label with a semicolon is refused, though the row in use is non-drop" {
  tab = open_tab("/")
  enter(tab, "01:00:48:02 01:00:48;02 01:58:07:11 01:58:10;27", "29.97 DF")
  expect tab.is_checked("29.97 NDF → 29.97 DF, drop-frame mix-up")
  tab.type("Cue to convert", "01:31:00;00")
  expect tab.texts(css("output")) == ["--:--:--:--"]
  expect tab.texts(css(".complaint")) == [
    "Drop-frame skips this label: 01:30:59;29 is followed by 01:31:00;02. If this isn't drop-frame, use colons.",
  ]

  for (cue, answer) in [
    ("01:31:00:00", "01:31:01;26"), ("01:30:00;00", "01:30:01;24"), ("01:31:00;02", "01:31:01;28"),
  ] {
    tab.type("Cue to convert", cue)
    expect tab.texts(css("output")) == [answer]
  }

  tab.click("59.94 NDF → 29.97 DF, same speed")
  expect tab.texts(css("output")) == ["--:--:--:--"]
  expect tab.has_text(css(".complaint"), "01:30:59;59 is followed by 01:31:00;04.")
}

test "whichever row is in use, no row answers for a skipped label unless its rate was chosen" {
  set_time_limit(120s)
  given = each("Not sure: try them all", "29.97 NDF", "59.94 DF", "60")
  tab = open_tab("/")
  enter(tab, "01:00:00:00 01:00:00:00 01:00:01:00 01:00:01:00", "25")
  tab.type("Frame rate of the file", given)

  // With cues this close, every row fits.
  names = tab.texts(css(".name")).map(it => "{it.cut(' ').1?.cut(' ').1 else ""}")
  rates = names.map(name => {
    Rate.all.first_where(rate => name.starts_with("{rate.title} →")) else panic("unreadable")
  })

  cue = each("01:31:00;01", "01:31:00;02", "01:31:00;03", "01:31:00;04", "01:31:00:01")
  tab.type("Cue to convert", cue)
  answered = rates.map(rate => model.is_converted(at(cue), cue.has(';'), rate, rate.title == given))
  for row, name in names {
    tab.click(name)
    expect (name, tab.texts(css("output")) != ["--:--:--:--"]) == (name, answered[row])
    if answered[row] {
      listed = tab.texts(css(".answers li")).filter(it => not it.starts_with("no such cue"))
      places = listed.flat_map(it => numbers_in(it))
      expect List.filled_by(names.size, i => places.has(i + 1)) == answered
    }
  }
}

test "a cue that lands before the picture's zero keeps its answer, under a warning" {
  tab = open_tab("/")
  enter(tab, "00:00:20;00 00:00:16;12 00:50:20;00 00:50:16;12", "29.97 DF")
  tab.type("Frame rate of the file", "29.97 DF")
  tab.type("Cue to convert", "00:00:03;17")
  expect tab.texts(css("output")) == ["23:59:59;29"]
  expect tab.texts(css(".before-zero"))
    == ["This cue lands before the picture's zero, on the day before."]

  tab.type("Cue to convert", "00:00:03;18")
  expect tab.texts(css("output")) == ["00:00:00;00"] and tab.count(css(".before-zero")) == 0
}

test "cues before a break stay as they are, and those after it move" {
  tab = open_tab("/")
  enter_segments(
    tab,
    ["01:00:20;05 01:00:20;05", "01:22:05;00 01:22:17;00 01:43:12;18 01:43:24;18"],
    "29.97 DF",
  )
  for (cue, answer) in [
    ("00:59:58;00", "00:59:58;00"), ("01:22:04;29", "01:22:04;29"),
    ("01:22:05;00", "01:22:17;00"), ("01:22:30;00", "01:22:42;00"),
  ] {
    tab.type("Cue to convert", cue)
    expect tab.texts(css("output")) == [answer]
  }
}

test "the working names the cue's segment, and measures from its early cue" {
  tab = open_episode()
  tab.type("Cue to convert", "01:20:00:02")
  expect tab.texts(css("output")) == ["01:22:01;13"]
  expect tab.texts(css(".step"))[1] == "Measure from segment 2's early cue"
  expect tab.texts(css(".working p"))[1..5] == [
    "115,202 − 103,680 = 11,522",
    "30000/1001 fps ÷ 24000/1001 fps = 5/4",
    "11,522 × 5/4 = 14,402 2/4, which rounds to 14,403",
    "14,403 + 133,092 = 147,495",
  ]
}

test "a cut cue gets a reason and no answer, and can be stepped out of" {
  tab = open_episode()
  for cue in ["01:29:30:01", "01:29:59:23"] {
    tab.type("Cue to convert", cue)
    expect tab.texts(css("output")) == ["--:--:--:--"] and tab.count(css(".working")) == 0
    expect tab.texts(css(".cut"))
      == ["This cue was cut from the picture: it would land after segment 3's early cue."]
  }

  tab.click("Next frame")
  expect tab.value("Cue to convert") == "01:30:00:00"
  expect tab.texts(css("output")) == ["01:31:31;26"] and tab.count(css(".cut")) == 0
}

// The next early cue is 15,000 frames on in the picture. This cue is 14,640 frames on at 24 and
// 15,250 at 25, so only the film that was sped up keeps it.
test "the list of answers says which rows cut a cue, whichever row is in use" {
  tab = open_tab("/")
  enter_segments(
    tab,
    ["01:00:00:00 01:00:00:00 01:00:01:00 01:00:01:00", "01:20:00:00 01:10:00:00"],
    "25",
  )
  tab.type("Frame rate of the file", "24")
  tab.type("Cue to convert", "01:10:10:00")
  for row in ["24 → 25, same speed", "24 → 25, sped up 4.2%"] {
    tab.click(row)
    expect tab.texts(css(".answers li")) == ["cut No. 1", "01:09:45:15 No. 2"]
  }
}

test "only a cue before the first early cue is warned of as landing before zero" {
  tab = open_tab("/")
  enter_segments(
    tab,
    ["00:00:20:00 00:00:10:00 00:10:20:00 00:10:10:00", "00:20:00:00 00:22:00:00"],
    "25",
  )
  for (cue, warnings) in [("00:00:09:00", 1), ("00:19:59:00", 0), ("00:20:00:00", 0)] {
    tab.type("Cue to convert", cue)
    expect tab.count(css(".before-zero")) == warnings
  }
}

// Returns the answer for a time from the picture, and all that's said about it.
fn find(tab: BrowserTab, time: Str) -> List<Text> {
  tab.click("From the picture")
  tab.type("Time in the picture", time)
  tab.texts(css("output")) + tab.texts(css(".converter .stack p"))
}

const no_answer = "--:--:--:--"

test "a time from the picture gives the file's label, and names no segment if there's only one" {
  tab = open_tab("/")
  expect tab.texts(css("[role=tab]")) == ["To any cue", "From the picture", "To a whole file"]
  expect find(tab, "") == [no_answer]
  expect tab.has_text(css(".readouts .of-picture"), "In the picture, at 29.97 NDF")
  expect tab.has_text(css(".readouts .of-file"), "In the file, at 29.97 DF")
  expect find(tab, "01:00:48:02") == ["01:00:48;02"]
  expect find(tab, "01:58:07:11") == ["01:58:10;27"]
  expect find(tab, "01:30:58:05") == ["01:30:59;29"]
  expect find(tab, "01305806") == ["01:31:00;02"]
}

test "a time in a film that was sped up is found, unless the picture has no such frame" {
  tab = open_tab("/")
  tab.click("A film on European TV")
  expect find(tab, "02:00:00:00") == ["02:02:30:00"]
  expect find(tab, "02:00:00:24") == ["02:02:31:00"]
  expect find(tab, "02:00:00:25") == [no_answer, "At 25, the frames of a second run from 00 to 24."]
}

test "a time's answer names its segment, and a skipped label is refused" {
  tab = open_episode()
  expect find(tab, "01:05:00;02") == ["01:04:59:18", "It's in segment 1."]
  expect find(tab, "01:22:01;12") == ["01:20:00:02", "It's in segment 2."]
  expect find(tab, "01:22:01;13") == ["01:20:00:02", "It's in segment 2."]
  expect find(tab, "01:41:32;14") == ["01:40:00:00", "It's in segment 3."]
  expect find(tab, "01:21:00;00")
    == [no_answer, "Drop-frame skips this label: 01:20:59;29 is followed by 01:21:00;02."]
}

test "under a guess of 60, an early cue is the only skipped label with a semicolon that's found" {
  tab = open_tab("/")
  enter(tab, "01:00:00:00 01:31:00;02 01:00:01:00 01:31:01;02", "Not sure: try them all")
  tab.type("Frame rate of the file", "25")
  tab.click("25 → 60, same speed")
  expect find(tab, "01:31:00;02") == ["01:00:00:00"]
  expect find(tab, "01:31:00;03") == [
    no_answer,
    "Drop-frame skips this label: 01:30:59;59 is followed by 01:31:00;04. If this isn't drop-frame, use colons.",
  ]
}

test "the times on each side of a cut are 30 seconds apart in the file" {
  tab = open_episode()
  expect find(tab, "01:31:31;25") == ["01:29:29:23", "It's in segment 2."]
  expect find(tab, "01:31:31;26") == ["01:30:00:00", "It's in segment 3."]
}

test "a time in an added break gets a reason and no answer" {
  expect find(open_episode(), "01:13:00;02") == [
    no_answer,
    "This time is in what was added to the picture before segment 2, so it has no place in the file.",
  ]
}

test "a time goes by the row in use, and is kept apart from the cue through a reload" {
  tab = open_episode()
  expect find(tab, "01:22:01;13")[0] == "01:20:00:02" and tab.count(css(".caveat")) == 0
  tab.click("29.97 NDF → 29.97 DF, drop-frame mix-up")
  expect tab.texts(css("output")) == ["01:20:00:03"]
  expect tab.has_text(css(".caveat"), "which is ruled out")

  tab.type("Time in the picture", "01:41:32;14")
  tab.reload()
  expect tab.value("Cue to convert") == "01:20:00:02"
  tab.click("Next frame")
  tab.click("From the picture")
  expect tab.value("Time in the picture") == "01:41:32;14"
}

test "a time that's half way between two of the file's frames goes to the later" {
  tab = open_tab("/")
  enter(tab, "10:00:00:00 10:00:00:00 10:30:00:00 10:30:00:00", "50")
  tab.type("Frame rate of the file", "25")
  expect find(tab, "10:10:00:01") == ["10:10:00:01"]
  expect find(tab, "10:10:00:02") == ["10:10:00:01"]
  expect find(tab, "10:10:00:49") == ["10:10:01:00"]
  expect find(tab, "09:59:59:49") == ["10:00:00:00"]
  expect find(tab, "09:59:59:47") == ["09:59:59:24"]
}

test "a time's answer goes round at the file's midnight" {
  tab = open_tab("/")
  enter(tab, "23:50:00:00 10:00:00:00 23:58:00:00 10:08:00:00", "25")
  tab.type("Frame rate of the file", "25")
  expect find(tab, "09:59:00:00") == ["23:49:00:00"]
  expect find(tab, "10:09:59:24") == ["23:59:59:24"]
  expect find(tab, "10:10:00:00") == ["00:00:00:00"]
}

test "a time outlasts a change to the form, and an example clears it until that's undone" {
  tab = open_tab("/")
  expect find(tab, "01:30:58:05") == ["01:30:59;29"]

  // Without the click, the time's field would go while it's still being typed in.
  tab.click("Late cue in the file")
  tab.type("Late cue in the file", "")
  tab.type("Late cue in the file", "01:58:10;28")
  expect tab.value("Time in the picture") == "01:30:58:05"
  tab.click("A film on European TV")
  expect tab.value("Time in the picture") == ""
  tab.click("Undo")
  expect tab.value("Time in the picture") == "01:30:58:05"
}
