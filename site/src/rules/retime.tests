import ./helpers { seen }
import ./ranking { rank }

fn to_drop_frame(file: Str) -> Retimed {
  retime(file, rank(seen("01:00:00:00 01:00:00;00 02:00:00:27 02:00:04;15", :fps_29_97_df))[0])
}

test "only the timecodes change" {
  before = "Scenarist_SCC V1.0\r\n\r\n01:01:00:00\t9420 94ae\r\nIN:1:00:10:00,02:00:00:00: ♪ at 12:30:15 ♪\n"
  after = "Scenarist_SCC V1.0\r\n\r\n01:01:00;02\t9420 94ae\r\nIN:01:00:10;00,02:00:03;18: ♪ at 12:30:15 ♪\n"
  expect to_drop_frame(before) == :corrected(after, 3)
}

test "one bad label refuses the whole file" {
  expect to_drop_frame("01:00:01:00 ok\né 01:00:02:30\n01:00:3:00") == :refused([
    Problem { line: 2, start: 3, written: "01:00:02:30", refusal: :no_such_frame(:fps_29_97_ndf) },
    Problem { line: 3, start: 0, written: "01:00:3:00", refusal: :misshapen },
  ])
}

expect to_drop_frame("1\n00:00:01,500 --> 00:00:03,000\nHello") == :no_timecodes

test "a correction that does nothing leaves any file as it was" (cues: List<(Label, Text)>) {
  unchanged = rank(seen("01:00:00:00 01:00:00:00 02:00:00:59 02:00:00:59", :fps_60))[0]
  lines = cues.map(
    ((label, words)) => "{label.write(false)} {words.replace(":", ": ").replace(";", "; ")}"
  )
  file = "00:00:00:00\n{lines.join("\n")}"
  expect retime(file, unchanged) == :corrected(file, cues.size + 1)
}
