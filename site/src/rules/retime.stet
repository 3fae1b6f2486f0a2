// Corrects every timecode in a caption file, and leaves the rest of its text as it is.
import ./entry { Refusal, read_entry }
import ./label { Label, is_mark }
import ./ranking { Trial }

// A refused label. Lines count from 1, and `start` is where in its line the label begins.
pub data Problem { line: Size, start: Size, written: Text, refusal: Refusal }

// A file that was only partly corrected could go to air unnoticed, so it's all or nothing.
pub type Retimed = corrected(text: Text, count: Int) | refused(List<Problem>) | no_timecodes

pub fn retime(file: Str, trial: Trial) -> Retimed {
  var lines = List<Text>(), problems = List<Problem>(), count = 0
  for line in file.split('\n') {
    var new_line = "", copied = 0
    for (start, end) in timecode_spans(line) {
      written = line[start..end]
      new_line.add(line[copied..start])
      match read_entry(written, trial.explanation.file) {
        :accepted(cue) => new_line.add(corrected(cue, trial))
        :refused(refusal) =>
          problems.push(Problem { line: lines.size + 1, start, written, refusal })
      }

      copied = end
      count += 1
    }

    lines.push(new_line + line[copied..])
  }

  if not problems.is_empty() { return :refused(problems) }
  if count == 0 { :no_timecodes } else { :corrected(lines.join("\n"), count) }
}

fn corrected(cue: Label, trial: Trial) -> Text {
  moved =
    trial.correction.convert(cue) else panic("the file's rate has every label that it accepts")
  trial.explanation.picture.counting.write(moved.label)
}

// Finds each run of four or more numbers that are joined by colons or semicolons. That takes in
// mistyped labels too, so that they're refused and not passed over.
fn timecode_spans(line: [u8]) -> List<(Size, Size)> {
  var spans = List<(Size, Size)>(), at = 0
  while at < line.size {
    start = at
    while at < line.size and (line[at].is_digit() or (at > start and joins_digits(line, at))) {
      at += 1
    }

    if line[start..at].count(byte => is_mark(byte)) >= 3 { spans.push((start, at)) }
    at += 1
  }

  spans
}

fn joins_digits(line: [u8], at: Int) -> Bool {
  is_mark(line[at]) and at + 1 < line.size and line[at + 1].is_digit()
}
