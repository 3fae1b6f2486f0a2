import test_tabs { css, open_tab }
import ../helpers { downloaded, enter, enter_segments, marked, with_file }
import ../rules/explanation { Explanation }
import ../rules/helpers as rule_helpers { evening_news, meeting, slips_of }
import ../rules/model

with test_tabs

// What refuses a file.

test "a file with a skipped label can't be downloaded until that's mended" {
  tab = open_tab("/")
  tab.click("To a whole file")
  tab.type("Caption file", "01:10:00;00 One\n01:11:00;00 Two")
  expect tab.texts(css(".complaint"))
    == ["Line 2, 01:11:00;00. Drop-frame skips this label: 01:10:59;29 is followed by 01:11:00;02."]
  expect not tab.is_visible("Download")

  tab.type("Caption file", "01:10:00;00 One\n01:11:00;02 Two")
  expect tab.is_visible("Download")
}

test "a skipped label with a semicolon refuses its file, until a rate that has it is chosen" {
  tab = with_file("01:30:00;00 One\n01:31:00;00 Two")
  enter(tab, "01:00:48:02 01:00:48;02 01:58:07:11 01:58:10;27", "29.97 DF")
  expect tab.texts(css(".complaint")) == [
    "Line 2, 01:31:00;00. Drop-frame skips this label: 01:30:59;29 is followed by 01:31:00;02. If this isn't drop-frame, use colons.",
  ]
  expect not tab.is_visible("Download")

  tab.type("Frame rate of the file", "29.97 NDF")
  expect downloaded(tab) == "01:30:01;24 One\n01:31:01;26 Two"
}

test "a file with a mistyped timecode can't be downloaded, and the advice suits a file" {
  tab = open_tab("/")
  tab.click("To a whole file")
  tab.type("Caption file", "01:00:10:00 One\n01:30:10.00 Two\n01:30:1000 Three")
  expect tab.texts(css(".tally")) == ["Nothing was corrected. Mend 2 timecodes first."]
  expect tab.texts(css(".complaint")) == [
    "Line 2, 01:30:10.00. Write it as HH:MM:SS:FF.",
    "Line 3, 01:30:1000. Write it as HH:MM:SS:FF.",
  ]
  expect not tab.is_visible("Download")
}

test "each kind of slip in a line is marked and listed once, in order" {
  tab = with_file("01:10:00;00 One\n01:20:10;00 l:30:12;00 Two\n01:30:10.00 l1:30:12;00 Three")
  expect tab.texts(css(".tally")) == ["Nothing was corrected. Mend 3 timecodes first."]
  expect marked(tab) == ["l:30:12;00", "01:30:10.00", "l1:30:12;00"]
  expect tab.texts(css(".complaint")) == [
    "Line 2, l:30:12;00. Write it as HH:MM:SS:FF.",
    "Line 3, 01:30:10.00. Write it as HH:MM:SS:FF.",
    "Line 3, l1:30:12;00. Write it as HH:MM:SS:FF.",
  ]
}

test "a mistyped cue after a lone CR refuses its file" {
  tab = with_file("01:10:00;00 \"One\nmore\"\r01:20:00 Two\r")
  expect tab.texts(css(".complaint")) == ["Line 3, 01:20:00. Write it as HH:MM:SS:FF."]

  expect downloaded(with_file("01:10:00;00 \"One\nmore\"\r01:20:00;00 Two\r"))
    == "01:09:59:12 \"One\nmore\"\r01:19:58:24 Two\r"
}

test "a cue with other separators is left as it is, with no mark or warning" {
  tab = with_file("01:10:00;00 One\n01-30-10-00 Two")
  expect downloaded(tab) == "01:09:59:12 One\n01-30-10-00 Two"
  expect marked(tab).is_empty() and tab.count(css(".whole-file .alert")) == 0
}

test "cut cues refuse a file, and once they're deleted, a line that spans segments only warns" {
  (one, three) = ("01:11:58:00 01:12:02:00 One", "01:40:00:00 01:40:02:12 Three")
  tab = with_file("{one}\n01:29:45:00 01:29:48:00 Two\n{three}")
  tab.click("An episode with breaks")
  why = "This cue was cut from the picture: it would land after segment 3's early cue."
  expect tab.texts(css(".tally")) == ["Nothing was corrected. Delete 2 cut cues."]
  expect tab.texts(css(".complaint"))
    == ["Line 2, 01:29:45:00. {why}", "Line 2, 01:29:48:00. {why}"]
  expect marked(tab) == ["01:29:45:00", "01:29:48:00"] and not tab.is_visible("Download")

  tab.type("Caption file", "{one}\n{three}")
  expect tab.has_text(css(".whole-file .alert"), "Check 1 line that spans segments.")
  expect tab.texts(css(".spanning")) == ["Line 1, 01:11:58:00 01:12:02:00"]
  expect marked(tab) == ["01:11:58:00 01:12:02:00"]
  expect downloaded(tab) == "01:11:58;20 01:14:02;26 One\n01:41:32;14 01:41:34;29 Three"
}

test "cut cues are counted and listed apart from mistyped ones, however many of those come first" {
  tab = with_file("01:10:00.00\n".repeat(6) + "01:29:45:00\n".repeat(7))
  tab.click("An episode with breaks")
  expect tab.texts(css(".tally"))
    == ["Nothing was corrected. Mend 6 timecodes first. Delete 7 cut cues."]
  expect tab.texts(css(".complaint")).count(it => it.contains("was cut")) == 5
  expect marked(tab).size == 13
}

test "a file that's out of the early cue's reach is corrected once the advice is followed" {
  set_time_limit(120s)
  tab = open_tab("/")
  tab.click("To a whole file")
  tab.type("Caption file", "01:00:48;02\n13:00:47;00\n13:00:49;00")
  expect tab.has_text(css(".whole-file .alert"), "runs out between 13:00:47;00 and 13:00:49;00.")
  expect not tab.is_visible("Download")

  enter(tab, "01:58:10;27 01:58:07:11 02:58:10;27 02:58:03:23", "29.97 NDF")
  expect downloaded(tab) == "01:00:48:02\n13:00:03:24\n13:00:05:24"
}

test "a file that passes the 12-hour point is refused with two segments, and corrected with one" {
  set_time_limit(120s)
  tab = with_file("11:49:00:00 One\n11:51:00:00 Two")
  enter_segments(
    tab,
    ["23:50:00:00 10:00:00:00 23:58:00:00 10:08:00:00", "00:02:00:00 10:15:00:00"],
    "25",
  )
  tab.type("Frame rate of the file", "25")
  expect tab.has_text(css(".whole-file .alert"), "runs out between 11:49:00:00 and 11:51:00:00.")
  expect not tab.is_visible("Download")

  tab.click("Remove segment 2")
  expect downloaded(tab) == "21:59:00:00 One\n22:01:00:00 Two"
}

test "a second segment limits a file to 12 hours, though nothing was added before it" {
  tab = with_file("12:59:00:00 One\n13:01:00:00 Two")
  enter_segments(
    tab,
    ["01:00:00:00 01:00:00:00 01:10:00:00 01:10:00:00", "01:12:00:00 01:12:00:00"],
    "25",
  )
  tab.type("Frame rate of the file", "25")
  expect tab.texts(css(".added")) == ["nothing"]
  expect tab.texts(css(".whole-file .alert")) == [
    "Nothing was corrected. A correction reaches 12 hours each way from the first early cue, and that runs out between 12:59:00:00 and 13:01:00:00. Correct the parts on each side of that separately.",
  ]
  expect not tab.is_visible("Download")
}

// Durations.

test "a duration follows its in and out, and is never warned of" {
  tab = with_file("01:20:00:02 01:20:02:04 00:00:02:02\n01:20:00:00 01:20:02:02 00:00:02:02")
  tab.click("An episode with breaks")
  expect downloaded(tab)
    == "01:22:01;13 01:22:03;15 00:00:02;02\n01:22:01;10 01:22:03;13 00:00:02;03"
  expect tab.count(css(".whole-file .alert")) == 0

  tab.type("Caption file", "01:11:58:00 01:12:02:00 00:00:04:00")
  expect downloaded(tab) == "01:11:58;20 01:14:02;26 00:02:04;04"
  expect tab.count(css(".whole-file .alert")) == 1
  expect tab.texts(css(".spanning")) == ["Line 1, 01:11:58:00 01:12:02:00"]
}

test "if a duration's out was cut, only the out is listed" {
  tab = with_file("01:29:29:00 01:29:31:00 00:00:02:00 One")
  tab.click("An episode with breaks")
  expect tab.texts(css(".tally")) == ["Nothing was corrected. Delete 1 cut cue."]
  expect tab.texts(css(".complaint")) == [
    "Line 1, 01:29:31:00. This cue was cut from the picture: it would land after segment 3's early cue.",
  ]
  expect marked(tab) == ["01:29:31:00"]
}

test "a duration that has no out refuses its file, and is marked" {
  tab = with_file(`<p begin="01:30:10:00" dur="00:00:02:00">One</p>`)
  tab.click("A film on European TV")
  expect tab.texts(css(".complaint")) == [
    "Line 1, 00:00:02:00. This is a duration, which can't be corrected. Give an end time instead.",
  ]
  expect marked(tab) == ["00:00:02:00"] and not tab.is_visible("Download")
}

// What only warns.

test "a mistyped out-cue isn't left behind without a word" {
  tab = open_tab("/")
  tab.click("To a whole file")
  tab.type("Caption file", "01:30:10:00 01:30:12 One\n01:30:20:00 01:30L22:00 Two")
  expect tab.texts(css(".doubt")) == ["Line 1, 01:30:12", "Line 2, 01:30L22:00"]

  tab.type("Caption file", "01:30:10:00 01:30:12:00 One")
  expect tab.count(css(".whole-file .alert")) == 0
}

test "wherever a spoiled cue is in its line, it refuses the file or is pointed out" {
  set_time_limit(120s)
  news = evening_news()
  layout = each(
    "01:30:10:00 CUE One",
    "7,01:30:10:00,CUE,One",
    "CUE,01:30:10:00,One",
    "IN:01:30:10:00 OUT:CUE",
    `<p begin="CUE" end="01:30:10:00">♪</p>`,
  )
  spoiled = slips_of("01:30:12:00")
    + slips_of("1:30:12:00")
    + ["01:30:12", "1:30:12", "01301200", "01.30.12.00"]
  lines = spoiled.map(cue => layout.replace("CUE", cue))
  passed_over = lines.filter(line => retime(line, news) is :corrected(_, 1))

  // At the start of a line, they all refuse the file.
  expect passed_over.is_empty() == layout.starts_with("CUE")
  if passed_over.is_empty() { return }

  tab = with_file(passed_over.join("\n"))
  expect tab.has_text(css(".whole-file"), "Check {passed_over.size.with_commas()} times that")
}

test "cues that land before the picture's zero are pointed out, and are still downloaded" {
  tab = with_file("23:59:50;00 A\n00:00:00;00 B\n00:00:03;17 C\n00:00:03;18 D")
  enter(tab, "00:00:20;00 00:00:16;12 00:50:20;00 00:50:16;12", "29.97 DF")
  tab.type("Frame rate of the file", "29.97 DF")
  expect tab.texts(css(".whole-file .alert")) == [
    "Check 2 cues that land before the picture's zero, on the day before. If the picture starts at 00:00:00, that puts the file out of order.",
  ]
  expect tab.texts(css(".before-zero")) == ["Line 2, 00:00:00;00", "Line 3, 00:00:03;17"]

  expect downloaded(tab) == "23:59:46;12 A\n23:59:56;12 B\n23:59:59;29 C\n00:00:00;00 D"
}

test "a cue is warned of just when it crosses midnight backward in the picture alone" {
  set_time_limit(120s)
  (file_early, picture_early) =
    (each("00:00:10:00", "10:00:00:00"), each("00:00:04:00", "23:59:58:00"))
  truth = Explanation { file: :fps_24, picture: :fps_25, transfer: :same_speed }
  pin = meeting(file_early, picture_early)
  start = model.frame_of(pin.file, truth.file) else panic("the cue is valid")
  cues = [-7200, -241, -240, -97, -96, -1, 0, 48, 7200].map(
    step => model.label_of(start + step, truth.file)
  )
  late = cues[cues.size - 1]
  seen_at = model.convert(late, truth, pin) else panic("the cue is valid")

  tab = with_file(cues.map(cue => cue.write(false)).join("\n"))
  enter(tab, "{file_early} {picture_early} {late.write(false)} {seen_at.write(false)}", "25")
  tab.type("Frame rate of the file", "24")
  listed = tab.texts(css(".before-zero"))
  tab.click("To any cue")
  for i, cue in cues {
    (written, is_due) = (cue.write(false), model.lands_before_zero(cue, truth, pin))
    tab.type("Cue to convert", written)
    expect (written, listed.has("Line {i + 1}, {written}"), tab.is_visible(css(".before-zero")))
      == (written, is_due, is_due)
  }
}

test "cues on either side of a lone CR aren't a line that spans segments" {
  tab = with_file("01:10:00:00 One\n01:11:00:00 Two\r01:20:00:00 Three\r")
  tab.click("An episode with breaks")
  expect tab.is_visible("Download") and tab.count(css(".whole-file .alert")) == 0
}

test "both warnings show together, and each cue is counted and marked, though few are listed" {
  tab = with_file("00:00:00;00 00:00:02;00 It's 12:30:15\n".repeat(3) + "00:00:04;00")
  enter(tab, "00:00:20;00 00:00:16;12 00:50:20;00 00:50:16;12", "29.97 DF")
  [doubts, cues] = tab.texts(css(".whole-file .alert")) else panic("there should be two warnings")
  expect doubts.starts_with("Check 3 times that") and cues.starts_with("Check 6 cues that")
  expect tab.count(css(".doubt")) == 3 and tab.count(css(".before-zero")) == 5
  expect marked(tab).join(" ") == "00:00:00;00 00:00:02;00 12:30:15 ".repeat(3).trim()
}

test "a doubtful time inside a line that spans segments is marked just once" {
  tab = with_file("01:11:58:00 12:30:15 01:12:02:00 One")
  tab.click("An episode with breaks")
  expect tab.count(css(".doubt")) == 1 and tab.count(css(".spanning")) == 1
  expect marked(tab).join("").replace(" ", "") == "01:11:58:0012:30:1501:12:02:00"
}
