// Corrects every timecode in a caption file, and leaves the rest of its text as it is.
import ./entry { Refusal, read_entry }
import ./label { Label }
import ./ranking { Trial }
import ./scan { Span, mistyped_spans, timecode_spans }

// A refused label. Lines count from 1, and `start` is where in its line the label begins.
pub data Problem { line: Size, start: Size, written: Text, refusal: Refusal }

// The form takes eight bare digits, but in a file they could be any number, so they aren't advised.
pub fn Problem.message(self) -> Text {
  if @refusal == :misshapen { "Write it as HH:MM:SS:FF." } else { @refusal.message() }
}

// A file that was only partly corrected could go to air unnoticed, so it's all or nothing.
pub type Retimed = corrected(text: Text, count: Int) | refused(List<Problem>) | no_timecodes

pub fn retime(file: Str, trial: Trial) -> Retimed {
  lines = file.split('\n').list().map(line => retime_line(line, trial))
  count = lines.sum(line => line.count)

  // This comes first, so that an SRT file isn't taken for one that's full of slips.
  if count == 0 { return :no_timecodes }

  var problems = List<Problem>()
  for i, line in lines {
    for fault in line.faults {
      Fault { start, written, refusal } = fault
      problems.push(Problem { line: i + 1, start, written, refusal })
    }
  }

  if not problems.is_empty() { return :refused(problems) }
  :corrected(lines.map(line => line.text).join("\n"), count)
}

// `text` is only of use if there are no faults.
data RetimedLine { text: Text, count: Size, faults: List<Fault> }
data Fault { start: Size, written: Text, refusal: Refusal }

fn retime_line(line: Str, trial: Trial) -> RetimedLine {
  spans = timecode_spans(line)
  var text = "", faults = List<Fault>(), copied = 0
  for span in spans {
    faults.append(mistyped(line, Span { start: copied, end: span.start }))
    text.add(line[copied..span.start])
    written = line[span.start..span.end]
    match read_entry(written, trial.explanation.file) {
      :accepted(cue) => text.add(corrected(cue, trial))
      :refused(refusal) => faults.push(Fault { start: span.start, written, refusal })
    }

    copied = span.end
  }

  faults.append(mistyped(line, Span { start: copied, end: line.size }))
  RetimedLine { text: text + line[copied..], count: spans.size, faults }
}

fn mistyped(line: Str, gap: Span) -> List<Fault> {
  mistyped_spans(line, gap).map(span => {
    Fault { start: span.start, written: line[span.start..span.end], refusal: :misshapen }
  })
}

fn corrected(cue: Label, trial: Trial) -> Text {
  moved =
    trial.correction.convert(cue) else panic("the file's rate has every label that it accepts")
  trial.explanation.picture.counting.write(moved.label)
}
