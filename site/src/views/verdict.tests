import test_tabs { css, open_tab }
import ../helpers { converted, enter, enter_segments, open_episode }
import ../rules/helpers as rule_helpers { news, numbers_in }

with test_tabs

test "a drop-frame file on a non-drop picture is named, whichever row is in use" {
  tab = open_tab("/")
  enter(tab, news, "29.97 NDF")
  expect tab.texts(css(".headline")) == ["The file counts in drop-frame, and the picture doesn't."]
  expect tab.has_text(css(".story"), "The nearest rival misses by 3 frames.")
  expect tab.count(css(".caveat")) == 0

  tab.click("50 → 29.97 NDF, same speed")
  expect tab.texts(css(".caveat"))[0]
    == "Using 50 → 29.97 NDF, same speed, which is ruled out. It puts the late cue 7 frames early."
  expect tab.texts(css(".headline")) == ["The file counts in drop-frame, and the picture doesn't."]
}

test "a non-drop file on a drop-frame picture is named, across midnight" {
  tab = open_tab("/")
  enter(tab, "23:30:00:00 23:29:59;00 00:30:00:27 00:30:03;15", "29.97 DF")
  expect tab.texts(css(".headline")) == ["The picture counts in drop-frame, and the file doesn't."]
}

test "a change of rate says whose timecode is slow" {
  tab = open_tab("/")
  enter(tab, "01:00:00:00 10:00:00:00 02:40:00:00 11:40:06:00", "25")
  tab.type("Frame rate of the file", "23.976")
  expect tab.texts(css(".headline"))
    == ["The file was timed at 23.976, and the picture runs at 25."]
  expect tab.has_text(css(".story"), "exactly 24000/1001 frames a second, and the picture at 25.")
  expect tab.has_text(css(".story"), "the file's is 0.1% slow")
}

test "a change of rate says when it's the picture's timecode that's slow" {
  tab = open_tab("/")
  enter(tab, "10:00:00:00 01:00:00:00 10:50:03:00 01:50:00:00", "23.976")
  tab.type("Frame rate of the file", "25")
  expect tab.has_text(
    css(".story"),
    "The file's timecode keeps up with the clock, and the picture's is 0.1% slow.",
  )
  expect converted(tab, "10:25:00:00") == "01:24:58:12"
}

test "a change of rate between timecodes that keep pace only renumbers the frames" {
  tab = open_tab("/")
  enter(tab, "10:00:00:00 01:00:00;00 10:50:00:00 01:50:00;00", "29.97 DF")
  tab.type("Frame rate of the file", "25")
  expect tab.has_text(
    css(".story"),
    "Their timecodes keep pace, but the frames within each second have to be renumbered.",
  )
  expect converted(tab, "10:20:00:12") == "01:20:00;14"
}

test "a film that was sped up is named, with the twin that no cue could tell from it" {
  tab = open_tab("/")
  enter(tab, "01:00:31:04 10:00:29:23 02:41:17:20 11:37:14:18", "25")
  expect tab.texts(css(".headline"))
    == ["The program was sped up 4.3% on its way from 23.976 to 25."]
  expect tab.has_text(css(".story"), "go by at 1001/960 of the speed")
  expect tab.has_text(css(".story"), "Same correction as 24 → 25, sped up 4.2%.")
}

test "a program that was slowed down is named" {
  tab = open_tab("/")
  enter(tab, "10:00:00:00 01:00:00;00 10:48:00:00 01:50:03;00", "29.97 DF")
  tab.type("Frame rate of the file", "25")
  expect tab.texts(css(".headline"))
    == ["The program was slowed down 4.1% on its way from 25 to 29.97 DF."]
  expect converted(tab, "10:24:00:00") == "01:25:01;16"
}

test "when nothing fits, the nearest miss isn't passed off as the answer" {
  tab = open_tab("/")
  enter(tab, "01:00:20;05 01:00:20;05 01:43:12;18 01:43:24;18", "29.97 DF")
  expect tab.is_visible("Nothing fits")
  expect tab.texts(css(".caveat"))[0]
    == "Using 23.976 → 29.97 DF, same speed, which is ruled out. It puts the late cue 279 frames early."
}

test "when the cues are too close, no one explanation is passed off as the answer" {
  tab = open_tab("/")
  enter(tab, "01:00:05:10 01:00:06:22 01:00:35:12 01:00:36:24", "29.97 NDF")
  expect tab.texts(css(".headline")) == ["13 explanations fit, and call for 10 corrections."]
  expect tab.count(css(".ranking .success")) == 10

  // A leeway of 167 + 600 + 300 ms takes 17.8 minutes to use up, at 3.604 s an hour.
  expect tab.has_text(css(".story"), "The cues are only 30 s apart. Cues 18 min or more apart")
  expect tab.texts(css(".caveat"))[0]
    == "Using 29.97 NDF → 29.97 NDF, a plain offset, which is one of 10 corrections that fit."
}

test "when all that fit drift alike, the page doesn't ask for more distance" {
  tab = open_tab("/")
  enter(tab, "01:00:00:00 01:00:00;00 02:00:00:00 02:00:03;18", "29.97 DF")
  expect tab.texts(css(".headline")) == ["6 explanations fit, and call for 3 corrections."]
  expect tab.has_text(css(".story"), "more distance won't help")
  tab.type("Frame rate of the file", "23.976")
  expect tab.is_visible("One correction fits")
}

test "cues aren't called too close when more distance won't help" {
  tab = open_tab("/")
  enter(tab, "01:00:10:05 01:00:10:05 01:58:00:07 01:58:00:07", "Not sure: try them all")
  expect tab.texts(css(".status")) == ["The cues can't settle the rates"]
  expect tab.has_text(css(".headline"), "call for 38 corrections.")
  expect tab.has_text(css(".story"), "more distance won't help")

  tab.click("Cues too close")
  expect tab.texts(css(".status")) == ["Too close to call"]
}

test "the headline has the number of explanations that the ranking marks as fitting" {
  tab = open_tab("/")
  late = each("01:00:01:00", "01:00:30:12", "02:00:00:00")
  enter(tab, "01:00:00:00 01:00:00:00 {late} {late}", each("25", "Not sure: try them all"))
  named = tab.texts(css(".choice"))[..tab.count(css(".ranking .success"))].join(" ")
  expect numbers_in(tab.texts(css(".headline"))[0])[0] == named.split_text("→").size - 1
}

test "cuts in a picture that has more frames than the file don't rule out the truth" {
  tab = open_tab("/")
  enter(tab, "01:00:46:12 01:00:46;32 01:55:52:03 01:55:55;28", "59.94 DF")
  tab.type("Frame rate of the file", "23.976")
  tab.type("Allow a miss of", "1 frame: both cues are on cuts")
  expect tab.texts(css(".status")) == ["One correction fits"]
  expect tab.texts(css(".predicted"))[0] == "01:55:55;30"
  expect tab.texts(css(".miss"))[0] == "2 frames late"

  for late in ["01:55:55;27", "01:55:55;33"] {
    tab.type("Late cue in the picture", late)
    expect tab.texts(css(".status")) == ["One correction fits"]
  }

  tab.type("Late cue in the picture", "01:55:55;26")
  expect tab.texts(css(".status")) == ["Nothing fits"]
}

test "when nothing fits, a segment is offered after the one that's missed" {
  tab = open_tab("/")
  tab.click("A recut episode")
  tab.click("Add a segment")
  expect tab.is_focused("Early cue of segment 2 in the file")

  episode = open_episode()
  episode.type("Late cue of segment 2 in the picture", "01:31:07;19")
  expect episode.has_text(css(".story"), "a break or a cut between segment 2's cues")
  episode.click("Add a segment")
  expect episode.is_focused("Early cue of segment 3 in the file")
  expect episode.value("Early cue of segment 4 in the file") == "01:30:00:00"
}

test "a plain offset isn't said to be the same on both sides of a break" {
  tab = open_tab("/")
  enter_segments(tab, ["01000000 01000000 01100000 01100000", "01120000 01150000"], "25")
  tab.type("Frame rate of the file", "25")
  expect tab.has_text(css(".story"), "Any offset is the same for every cue in a segment.")
  tab.click("Remove segment 2")
  expect tab.has_text(css(".story"), "Any offset is the same for every cue.")
}
