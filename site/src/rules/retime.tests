import ./correction { Meeting }
import ./entry { read_entry }
import ./evidence { Clues, Evidence }
import ./explanation { Explanation }
import ./helpers {
  Edits, at, episode, evening_news, meeting, pin_at, problem_at, seen, to_drop_frame, trial_among,
  trial_at,
}
import ./model
import ./ranking { rank, trial_of }
import ./rate { Rate }

test "only the timecodes change" {
  before = "Scenarist_SCC V1.0\r\n\r\n01:01:00:00\t9420 94ae\r\nIN:1:00:10:00,02:00:00:00: ♪ at 12:30:15 ♪\n"
  after = "Scenarist_SCC V1.0\r\n\r\n01:01:00;02\t9420 94ae\r\nIN:01:00:10;00,02:00:03;18: ♪ at 12:30:15 ♪\n"
  expect to_drop_frame(before) == :corrected(after, 3)
}

test "one bad label refuses the whole file" {
  expect to_drop_frame("01:00:01:00 ok\né 01:00:02:30\n01:00:3:00") == :refused([
    problem_at(2, 3, "01:00:02:30", :invalid(:no_such_frame(:fps_29_97_ndf))),
    problem_at(3, 0, "01:00:3:00", :mistyped),
  ])
}

expect to_drop_frame("WEBVTT\n\n00:00:01.500 --> 00:00:03.000\nHello") == :no_timecodes
expect to_drop_frame("1\n00:00:01,500 --> 00:00:03,000\nHello") == :no_timecodes

// Breaks up any timecode in the words, and keeps one that has no marks off the start of a line.
fn without_cues(words: Str) -> Text {
  lines = words.replace(":", ": ").replace(";", "; ").split('\n').list().map(line => {
    opening = line.trim().replace(".", "").first_bytes(8)
    if read_entry(opening, none) is :accepted(_) { "- {line}" } else { "{line}" }
  })

  lines.join("\n")
}

test "a correction that does nothing leaves any file as it was" (cues: List<(Label, Text)>) {
  unchanged = rank(seen("01:00:00:00 01:00:00:00 02:00:00:59 02:00:00:59", :fps_60))[0]
  lines = cues.map(((label, words)) => "{label.write(false)} {without_cues(words)}")
  file = "00:00:00:00\n{lines.join("\n")}"
  expect retime(file, unchanged) == :corrected(file, cues.size + 1)
}

// What may come after a cue in a generated file.
table Filler | text: Str {
  space      | " "
  comma      | ","
  arrow      | " --> "
  new_line   | "\n"
  scc        | "\t9420 94ae\r\n\r\n"
  song       | ": ♪ é at 12:30:15 ♪\n"
}

data Cue { frame: u32, has_semicolon: Bool, is_short: Bool, filler: Filler }

fn Cue.written(self, truth: Explanation) -> Text {
  full = model.label_of(@frame, truth.file).write(@has_semicolon)
  "{if @is_short { full.strip_prefix("0") else full } else { full }}{@filler.text}"
}

test "every cue of a file moves to where the model puts it" (
  truth: Explanation,
  frames: (u32, u32),
  cues: List<Cue>,
) {
  pin = pin_at(frames, truth)
  is_drop_frame = truth.picture.title.ends_with(" DF")

  // Each cue follows the early one, so that no two neighbors are more than 12 hours apart.
  written = cues.map(cue => "{pin.file.write(false)} {cue.written(truth)}")
  moved = cues.map(cue => {
    label = model.convert(model.label_of(cue.frame, truth.file), truth, pin)
      else panic("the cue is valid")
    "{pin.picture.write(is_drop_frame)} {label.write(is_drop_frame)}{cue.filler.text}"
  })

  expected: Retimed = if cues.is_empty() {
    :no_timecodes
  } else {
    :corrected(moved.join(""), 2 * cues.size)
  }

  expect retime(written.join(""), trial_at(pin, truth)) == expected
}

test "one bad cue among any good ones refuses the file, and is pointed out" (
  truth: Explanation,
  earlier: List<Cue>,
  later: List<Cue>,
) {
  written = each("01:30:10.00", "01:30:1000", "01:30:10:0", "01:30:10:00:00", "24:00:00:00")
  before = "00:00:00:00\n{earlier.map(cue => cue.written(truth)).join("")}"
  file = "{before}{written} {later.map(cue => cue.written(truth)).join("")}"
  :refused([problem]) = retime(file, trial_at(pin_at((0, 100), truth), truth))
    else panic("it should have just one problem")

  lines = before.split('\n').list()
  expect (problem.excerpt.line, problem.excerpt.start) == (lines.size, lines[lines.size - 1].size)
  expect problem.excerpt.written == written
}

// These run together into labels, near misses and other things.
table Scrap | text: Str {
  label     | "01:30:10:00"
  time      | "01:30:10"
  part      | ":15"
  digit     | "7"
  mark      | ";"
  stop      | "."
  letter    | "O"
  space     | " "
  wide      | "♪"
  new_line  | "\n"
}

test "any jumble is either corrected or has its problems pointed out" (scraps: List<Scrap>) {
  file = scraps.map(scrap => scrap.text).join("")
  match to_drop_frame(file) {
    :out_of_reach(_, _) => panic("these labels are all within seven hours")
    :no_timecodes => expect not file.contains("01:30:10:00")
    :corrected(text, _) => {
      expect not text.contains("01:30:10:00")
      expect without_labels(text) == without_labels(file)
      expect doubts_in(file).all(doubt => points_into(file, doubt))
    }
    :refused(problems) => expect problems.all(problem => points_into(file, problem.excerpt))
  }
}

fn points_into(file: Str, excerpt: Excerpt) -> Bool {
  line = file.split('\n').list()[excerpt.line - 1]
  not excerpt.written.is_empty() and line[excerpt.start..].starts_with(excerpt.written)
}

fn without_labels(text: [u8]) -> List<u8> { text.filter(byte => byte is not '0'..='9' | ':' | ';') }

test "a file that runs on for more than 12 hours from the early cue isn't corrected" {
  expect to_drop_frame("12:59:59:00 One\n13:00:01:00 Two")
    == :out_of_reach(at("12:59:59:00"), at("13:00:01:00"))
}

test "a file that goes back over the 12-hour point isn't corrected either" {
  expect retime("13:10:00;00 Two\n12:50:00;00 One", evening_news())
    == :out_of_reach(at("13:10:00;00"), at("12:50:00;00"))
}

// This counts the frames as they're played, and never by the shorter way round the clock.
test "however long a broadcast is, each cue lands where it's played, or the file is refused" (
  truth: Explanation,
  frames: (u32, u32),
  minutes_before: u16,
  minutes_after: u16,
) {
  minute = model.frames_before(1, truth.file)
  (first, last) = (-(Int(minutes_before) % 900) * minute, Int(minutes_after) % 900 * minute)
  in_order = List.filled_by(31, i => first + (last - first) * i / 30)
  steps = if each(false, true) { in_order.reversed() } else { in_order }
  cues = steps.map(step => model.label_of(Int(frames.0) + step, truth.file).write(false))
  retimed = retime(cues.join("\n"), trial_at(pin_at(frames, truth), truth))

  if retimed is :corrected(text, _) {
    for i, line in text.lines() {
      played = Int(frames.1) + model.frames_on_air(steps[i], truth)
      expect Label.parse(line) == model.label_of(played, truth.picture)
    }
  } else {
    expect max(-first, last) >= model.frames_before(12 * 60, truth.file)
  }
}

test "a correction with no drift reaches all round the clock" {
  offset = rank(seen("01:00:00:00 01:00:02:00 02:00:00:24 02:00:02:24", :fps_25))[0]
  expect retime("12:59:59:00 13:00:01:00", offset) == :corrected("13:00:01:00 13:00:03:00", 2)
}

test "a label near a skip refuses its file just when it should, under any rate and any marks" {
  (rate, is_chosen) = (each(Rate.all), each(true, false))
  evidence = Evidence {
    ..seen("01:00:00:00 01:00:00:00 02:00:00:00 02:00:00:00", none),
    file: Clues { rate: if is_chosen { rate } else { none } },
  }

  explanation = Explanation { file: rate, picture: :fps_25, transfer: :same_speed }
  trial = trial_of(explanation, evidence) else panic("every rate has these labels")
  for clock in ["01:31:00:", "01:31:00;", "01;31:00:", "01:30:00;", "01:31:01;"] {
    for frames in 0..=4 {
      written = "{clock}0{frames}"
      expect (written, retime("01:00:00:00 {written}", trial) is :corrected(_, _))
        == (written, model.is_converted(at(written), written.has(';'), rate, is_chosen))
    }
  }
}

fn labels_in(line: Str) -> List<Label> {
  timecode_spans(line).filter_map(span => read_entry(line[span.start..span.end], :fps_60).label())
}

test "each cue that the model lands before zero is found, wherever it is in its file" (
  truth: Explanation,
  frames: (u32, u32),
  cues: List<Cue>,
) {
  pin = pin_at((frames.0, frames.1 / each(1, 10_000)), truth)
  file = cues.map(cue => cue.written(truth)).join("")
  found = cues_before_zero(file, trial_at(pin, truth))
  labels = file.lines().flat_map(line => model.cues_among(labels_in(line), truth.file).list())
  expect found.filter_map(it => read_entry(it.written, truth.file).label())
    == labels.filter(label => model.lands_before_zero(label, truth, pin))
  expect found.all(it => points_into(file, it))
}

fn with_breaks() -> Trial { rank(seen(episode, :fps_29_97_df))[0] }

test "cut cues refuse their file, which is corrected once they're deleted" {
  (one, three) = ("01:11:58:00 01:12:02:00 One", "01:40:00:00 01:40:02:12 Three")
  expect retime("{one}\n01:29:45:00 01:29:48:00 Two\n{three}", with_breaks()) == :refused([
    problem_at(2, 0, "01:29:45:00", :cut(1)),
    problem_at(2, 12, "01:29:48:00", :cut(1)),
  ])
  expect retime("{one}\n{three}", with_breaks())
    == :corrected("01:11:58;20 01:14:02;26 One\n01:41:32;14 01:41:34;29 Three", 4)
}

test "with several segments, a file that passes the 12-hour point is refused though nothing drifts" {
  truth = Explanation { file: :fps_25, picture: :fps_25, transfer: :same_speed }
  first = meeting("23:50:00:00", "10:00:00:00")
  second = meeting("00:02:00:00", each("10:15:00:00", "10:12:00:00"))
  file = "11:49:00:00 One\n11:51:00:00 Two"
  expect retime(file, trial_among([first, second], truth))
    == :out_of_reach(at("11:49:00:00"), at("11:51:00:00"))
  expect retime(file, trial_at(first, truth)) == :corrected("21:59:00:00 One\n22:01:00:00 Two", 2)
}

// Returns a label within so many frames of one of the early cues.
fn cue_among(pins: [Meeting], which: u8, step: i16, truth: Explanation) -> Label {
  start =
    model.frame_of(pins[Int(which) % pins.size].file, truth.file) else panic("a pin isn't valid")
  model.label_of(start + step, truth.file)
}

test "in any segments, a file is refused for just the cues that the model cuts, or else follows it" (
  truth: Explanation,
  edits: Edits,
  steps: List<(u8, i16)>,
) {
  pins = edits.pins(truth)
  cues = [pins[0].file] + steps.map(((which, step)) => cue_among(pins, which, step, truth))
  cut = cues.filter(cue => model.convert_among(cue, truth, pins) is none)
  kept = cues.filter(cue => not cut.has(cue))

  trial = trial_among(pins, truth)
  if not cut.is_empty() {
    :refused(problems) = retime(after_first_pin(cues, pins), trial) else panic("it wasn't refused")
    expect problems.map(it => at(it.excerpt.written)) == cut
      and problems.all(it => it.reason is :cut(_))
  }

  :corrected(text, _) = retime(after_first_pin(kept, pins), trial) else panic("it was refused")
  expect text.lines().map(line => Label.parse(line.cut(' ').1 else ""))
    == kept.map(cue => model.convert_among(cue, truth, pins))
}

// Each cue follows the first early cue, so that no two neighbors are more than 12 hours apart.
fn after_first_pin(cues: [Label], pins: [Meeting]) -> Text {
  cues.map(cue => "{pins[0].file.write(false)} {cue.write(false)}").join("\n")
}

test "just the lines that the model finds in more than one segment are pointed out, once each" (
  truth: Explanation,
  edits: Edits,
  steps: List<List<(u8, i16)>>,
) {
  pins = edits.pins(truth)
  lines = steps.map(line => line.map(((which, step)) => cue_among(pins, which, step, truth)))
  file = lines.map(cues => cues.map(cue => cue.write(false)).join(" é ")).join("\n")
  found = lines_across_segments(file, trial_among(pins, truth))
  spans = lines.map(line => {
    Set.of(model.cues_among(line, truth.file).map(cue => model.segment_of(cue, truth, pins))).size
      > 1
  })

  expect found.map(it => it.line)
    == List.filled_by(lines.size, i => i + 1).filter(n => spans[n - 1])
  expect found.all(it => points_into(file, it))
}

fn film() -> Trial {
  rank(seen("01:00:31:04 01:00:29:23 02:41:17:20 02:37:14:18", :fps_25))[0]
}

test "a duration becomes the frames between its corrected in and out" {
  expect retime("01:30:10:00 01:30:12:00 00:00:02:00 One", film())
    == :corrected("01:28:57:15 01:28:59:13 00:00:01:23 One", 3)
  expect retime("01:30:10:00 01:30:12:00 01:30:14:00", film())
    == :corrected("01:28:57:15 01:28:59:13 01:29:01:11", 3)
}

test "in any segments, an in, an out and a third timecode become what the model says" (
  truth: Explanation,
  edits: Edits,
  which: u8,
  step: i16,
  length: u16,
) {
  pins = edits.pins(truth)
  trial = trial_among(pins, truth)
  start = cue_among(pins, which, step, truth)
  frame = model.frame_of(start, truth.file) else panic("the cue is valid")

  // A third timecode that's a frame out is a cue, and so is one that has a fourth after it.
  three = [
    start,
    model.label_of(frame + length, truth.file),
    model.label_of(Int(length) + each(0, 1, -1), truth.file),
  ]
  labels = if each(false, true) { three[..] + [start] } else { three.list() }
  line = labels.map(label => label.write(false)).join(", ")
  cues = model.cues_among(labels, truth.file)
  retimed = retime(line, trial)
  match retimed {
    :corrected(text, _) => expect labels_in(text) == model.convert_line(labels, truth, pins)
    :refused(problems) => expect problems.map(it => at(it.excerpt.written))
      == cues.filter(cue => model.convert_among(cue, truth, pins) is none)
    else => {}
  }

  // The line passes the 12-hour point just if its cues do.
  expect (retimed is :out_of_reach(_, _))
    == (retime(cues.map(cue => cue.write(false)).join("\n"), trial) is :out_of_reach(_, _))
  expect retimed != :no_timecodes
  expect cues_before_zero(line, trial).map(it => at(it.written)) == cues.filter(
    cue => model.segment_of(cue, truth, pins) == 0 and model.lands_before_zero(cue, truth, pins[0])
  )
  expect lines_across_segments(line, trial).is_empty()
    == (Set.of(cues.map(cue => model.segment_of(cue, truth, pins))).size == 1)
}

test "a duration runs through midnight, and is never cut or beyond the 12-hour point" {
  truth = Explanation { file: :fps_25, picture: :fps_25, transfer: :same_speed }
  cut_at_midnight = [meeting("23:50:00:00", "10:00:00:00"), meeting("00:02:00:00", "10:10:01:00")]
  expect retime("23:59:58:00 00:00:00:10 00:00:02:10", trial_among(cut_at_midnight, truth))
    == :corrected("10:09:58:00 10:10:00:10 00:00:02:10", 3)

  at_noon = trial_at(meeting("12:00:00:00", "12:00:00:00"), Explanation {
    ..truth,
    transfer: :same_speed,
    file: :fps_23_976,
  })

  expect retime("12:00:00:00 12:00:02:00 00:00:02:00\n12:00:04:00", at_noon)
    == :corrected("12:00:00:00 12:00:02:00 00:00:02:00\n12:00:04:00", 4)
}

test "a timecode straight after dur= refuses its file, even where it could be checked" {
  before = each("", `begin="01:30:10:00" `, `begin="01:30:10:00" end="01:30:12:00" `) + `dur="`
  :refused([problem]) = retime(before + `00:00:02:00"`, film()) else panic("it has one problem")
  expect (problem.excerpt.start, problem.excerpt.written) == (before.size, "00:00:02:00")
    and not problem.is_cut()
}
