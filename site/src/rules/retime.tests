import ./correction { Meeting }
import ./entry { read_entry }
import ./evidence { Clues, Evidence }
import ./explanation { Explanation }
import ./helpers {
  Cue, Edits, at, cue_among, episode, evening_news, meeting, pin_at, points_into, problem_at, seen,
  to_drop_frame, trial_among, trial_at,
}
import ./model
import ./ranking { rank }
import ./rate { Rate }
import ./trial { trial_of }
import ./warnings { doubts_in }

test "only the timecodes change" {
  before = "Scenarist_SCC V1.0\r\n\r\n01:01:00:00\t9420 94ae\r\nIN:1:00:10:00,02:00:00:00: ♪ at 12:30:15 ♪\n"
  after = "Scenarist_SCC V1.0\r\n\r\n01:01:00;02\t9420 94ae\r\nIN:01:00:10;00,02:00:03;18: ♪ at 12:30:15 ♪\n"
  expect to_drop_frame(before) == :corrected(after, 3)
}

test "one bad label refuses the whole file" {
  expect to_drop_frame("01:00:01:00 ok\né 01:00:02:30\n01:00:3:00") == :refused([
    problem_at(2, 3, "01:00:02:30", :invalid(:no_such_frame(:fps_29_97_ndf))),
    problem_at(3, 0, "01:00:3:00", :mistyped),
  ])
}

expect to_drop_frame("WEBVTT\n\n00:00:01.500 --> 00:00:03.000\nHello") == :no_timecodes
expect to_drop_frame("1\n00:00:01,500 --> 00:00:03,000\nHello") == :no_timecodes

// Breaks up any timecode in the words, and keeps one that has no marks off the start of a line.
fn without_cues(words: Str) -> Text {
  lines = words.replace(":", ": ").replace(";", "; ").split('\n').list().map(line => {
    opening = line.trim().replace(".", "").first_bytes(8)
    if read_entry(opening, none) is :accepted(_) { "- {line}" } else { "{line}" }
  })

  lines.join("\n")
}

test "a correction that does nothing leaves any file as it was" (cues: List<(Label, Text)>) {
  unchanged = rank(seen("01:00:00:00 01:00:00:00 02:00:00:59 02:00:00:59", :fps_60))[0]
  lines = cues.map(((label, words)) => "{label.write(false)} {without_cues(words)}")
  file = "00:00:00:00\n{lines.join("\n")}"
  expect retime(file, unchanged) == :corrected(file, cues.size + 1)
}

test "every cue of a file moves to where the model puts it" (
  truth: Explanation,
  frames: (u32, u32),
  cues: List<Cue>,
) {
  pin = pin_at(frames, truth)
  is_drop_frame = truth.picture.title.ends_with(" DF")

  // Each cue follows the early one, so that no two neighbors are more than 12 hours apart.
  written = cues.map(cue => "{pin.file.write(false)} {cue.written(truth)}")
  moved = cues.map(cue => {
    label = model.convert(model.label_of(cue.frame, truth.file), truth, pin)
      else panic("the cue is valid")
    "{pin.picture.write(is_drop_frame)} {label.write(is_drop_frame)}{cue.filler.text}"
  })

  expected: Retimed = if cues.is_empty() {
    :no_timecodes
  } else {
    :corrected(moved.join(""), 2 * cues.size)
  }

  expect retime(written.join(""), trial_at(pin, truth)) == expected
}

test "one bad cue among any good ones refuses the file, and is pointed out" (
  truth: Explanation,
  earlier: List<Cue>,
  later: List<Cue>,
) {
  written = each("01:30:10.00", "01:30:1000", "01:30:10:0", "01:30:10:00:00", "24:00:00:00")
  before = "00:00:00:00\n{earlier.map(cue => cue.written(truth)).join("")}"
  file = "{before}{written} {later.map(cue => cue.written(truth)).join("")}"
  :refused([problem]) = retime(file, trial_at(pin_at((0, 100), truth), truth))
    else panic("it should have just one problem")

  lines = before.split('\n').list()
  expect (problem.excerpt.line, problem.excerpt.start) == (lines.size, lines[lines.size - 1].size)
  expect problem.excerpt.written == written
}

// These run together into labels, near misses and other things.
table Scrap | text: Str {
  label     | "01:30:10:00"
  time      | "01:30:10"
  part      | ":15"
  digit     | "7"
  mark      | ";"
  stop      | "."
  letter    | "O"
  space     | " "
  wide      | "♪"
  new_line  | "\n"
}

test "any jumble is either corrected or has its problems pointed out" (scraps: List<Scrap>) {
  file = scraps.map(scrap => scrap.text).join("")
  match to_drop_frame(file) {
    :out_of_reach(_, _) => panic("these labels are all within seven hours")
    :no_timecodes => expect not file.contains("01:30:10:00")
    :corrected(text, _) => {
      expect not text.contains("01:30:10:00")
      expect without_labels(text) == without_labels(file)
      expect doubts_in(file).all(doubt => points_into(file, doubt))
    }
    :refused(problems) => expect problems.all(problem => points_into(file, problem.excerpt))
  }
}

fn without_labels(text: [u8]) -> List<u8> { text.filter(byte => byte is not '0'..='9' | ':' | ';') }

test "a label near a skip refuses its file just when it should, under any rate and any marks" {
  (rate, is_chosen) = (each(Rate.all), each(true, false))
  evidence = Evidence {
    ..seen("01:00:00:00 01:00:00:00 02:00:00:00 02:00:00:00", none),
    file: Clues { rate: if is_chosen { rate } else { none } },
  }

  explanation = Explanation { file: rate, picture: :fps_25, transfer: :same_speed }
  trial = trial_of(explanation, evidence) else panic("every rate has these labels")
  for clock in ["01:31:00:", "01:31:00;", "01;31:00:", "01:30:00;", "01:31:01;"] {
    for frames in 0..=4 {
      written = "{clock}0{frames}"
      expect (written, retime("01:00:00:00 {written}", trial) is :corrected(_, _))
        == (written, model.is_converted(at(written), written.has(';'), rate, is_chosen))
    }
  }
}

test "a file that runs on for more than 12 hours from the early cue isn't corrected" {
  expect to_drop_frame("12:59:59:00 One\n13:00:01:00 Two")
    == :out_of_reach(at("12:59:59:00"), at("13:00:01:00"))
}

test "a file that goes back over the 12-hour point isn't corrected either" {
  expect retime("13:10:00;00 Two\n12:50:00;00 One", evening_news())
    == :out_of_reach(at("13:10:00;00"), at("12:50:00;00"))
}

// This counts the frames as they're played, and never by the shorter way round the clock.
test "however long a broadcast is, each cue lands where it's played, or the file is refused" (
  truth: Explanation,
  frames: (u32, u32),
  minutes_before: u16,
  minutes_after: u16,
) {
  minute = model.frames_before(1, truth.file)
  (first, last) = (-(Int(minutes_before) % 900) * minute, Int(minutes_after) % 900 * minute)
  in_order = List.filled_by(31, i => first + (last - first) * i / 30)
  steps = if each(false, true) { in_order.reversed() } else { in_order }
  cues = steps.map(step => model.label_of(Int(frames.0) + step, truth.file).write(false))
  retimed = retime(cues.join("\n"), trial_at(pin_at(frames, truth), truth))

  if retimed is :corrected(text, _) {
    for i, line in text.lines() {
      played = Int(frames.1) + model.frames_on_air(steps[i], truth)
      expect Label.parse(line) == model.label_of(played, truth.picture)
    }
  } else {
    expect max(-first, last) >= model.frames_before(12 * 60, truth.file)
  }
}

test "a correction with no drift reaches all round the clock" {
  offset = rank(seen("01:00:00:00 01:00:02:00 02:00:00:24 02:00:02:24", :fps_25))[0]
  expect retime("12:59:59:00 13:00:01:00", offset) == :corrected("13:00:01:00 13:00:03:00", 2)
}

fn with_breaks() -> Trial { rank(seen(episode, :fps_29_97_df))[0] }

test "cut cues refuse their file, which is corrected once they're deleted" {
  (one, three) = ("01:11:58:00 01:12:02:00 One", "01:40:00:00 01:40:02:12 Three")
  expect retime("{one}\n01:29:45:00 01:29:48:00 Two\n{three}", with_breaks()) == :refused([
    problem_at(2, 0, "01:29:45:00", :cut(1)),
    problem_at(2, 12, "01:29:48:00", :cut(1)),
  ])
  expect retime("{one}\n{three}", with_breaks())
    == :corrected("01:11:58;20 01:14:02;26 One\n01:41:32;14 01:41:34;29 Three", 4)
}

test "with several segments, a file that passes the 12-hour point is refused though nothing drifts" {
  truth = Explanation { file: :fps_25, picture: :fps_25, transfer: :same_speed }
  first = meeting("23:50:00:00", "10:00:00:00")
  second = meeting("00:02:00:00", each("10:15:00:00", "10:12:00:00"))
  file = "11:49:00:00 One\n11:51:00:00 Two"
  expect retime(file, trial_among([first, second], truth))
    == :out_of_reach(at("11:49:00:00"), at("11:51:00:00"))
  expect retime(file, trial_at(first, truth)) == :corrected("21:59:00:00 One\n22:01:00:00 Two", 2)
}

test "in any segments, a file is refused for just the cues that the model cuts, or else follows it" (
  truth: Explanation,
  edits: Edits,
  steps: List<(u8, i16)>,
) {
  pins = edits.pins(truth)
  cues = [pins[0].file] + steps.map(((which, step)) => cue_among(pins, which, step, truth))
  cut = cues.filter(cue => model.convert_among(cue, truth, pins) is none)
  kept = cues.filter(cue => not cut.has(cue))

  trial = trial_among(pins, truth)
  if not cut.is_empty() {
    :refused(problems) = retime(after_first_pin(cues, pins), trial) else panic("it wasn't refused")
    expect problems.map(it => at(it.excerpt.written)) == cut
      and problems.all(it => it.reason is :cut(_))
  }

  :corrected(text, _) = retime(after_first_pin(kept, pins), trial) else panic("it was refused")
  expect text.lines().map(line => Label.parse(line.cut(' ').1 else ""))
    == kept.map(cue => model.convert_among(cue, truth, pins))
}

// Each cue follows the first early cue, so that no two neighbors are more than 12 hours apart.
fn after_first_pin(cues: [Label], pins: [Meeting]) -> Text {
  cues.map(cue => "{pins[0].file.write(false)} {cue.write(false)}").join("\n")
}
