// Corrects every timecode in a caption file, and leaves the rest of its text as it is.
import ./entry { Entry, Refusal }
import ./label { Label }
import ./ranking { Trial }
import ./scan { Span, has_label_at, timecode_spans }
import ./slips { doubtful_spans, ends_in_lettered_label, has_no_near_miss, mistyped_spans }
import ./timeline { Placement }

// A part of the file to point out. Lines count from 1, and `start` is where in its line it begins.
pub data Excerpt { line: Size, start: Size, written: Text }

// A label that's refused or was cut, or a duration that can't be corrected.
pub data Problem { line: Size, start: Size, written: Text, refusal: Refusal }

pub fn Problem.excerpt(self) -> Excerpt {
  Excerpt { line: @line, start: @start, written: @written }
}

pub fn Problem.is_cut(self) -> Bool { @refusal is :cut(_) }

// The form takes eight bare digits, but in a file they could be any number, so they aren't advised.
pub fn Problem.message(self) -> Text {
  if @refusal == :misshapen { "Write it as HH:MM:SS:FF." } else { @refusal.message() }
}

// A file that was only partly corrected could go to air unnoticed, so it's all or nothing.
pub type Retimed =
  | corrected(text: Text, count: Int)
  | refused(List<Problem>)
  | no_timecodes
  // Between these two cues, the file passes the point that's 12 hours from the first early cue.
  | out_of_reach(before: Label, after: Label)

pub fn retime(file: Str, trial: Trial) -> Retimed {
  spec originals = file.split('\n').list()
  spec found = originals.sum(line => timecode_spans(line).size)
  spec is_all_sound = every line in originals { is_sound(line, trial) }
  claim (result is :no_timecodes) == (found == 0)
  claim (result is :corrected(_, _))
    == (found > 0 and is_all_sound and first_jump(file, trial) is none)
  claim if result is :corrected(text, tally) {
    text == originals.map(line => rewritten(line, trial)).join("\n") and tally == found
  }

  claim if result is :refused(listed) { not listed.is_empty() }

  lines = file.split('\n').list().map(line => retime_line(line, trial))
  count = lines.sum(line => line.count)

  // This comes first, so that an SRT file isn't taken for one that's full of slips.
  if count == 0 { return :no_timecodes }

  var problems = List<Problem>()
  for i, line in lines {
    for fault in line.faults {
      Fault { start, written, refusal } = fault
      problems.push(Problem { line: i + 1, start, written, refusal })
    }
  }

  if not problems.is_empty() { return :refused(problems) }
  if first_jump(file, trial) is some((before, after)) { return :out_of_reach(before, after) }
  :corrected(lines.map(line => line.text).join("\n"), count)
}

// Returns the first two neighboring cues that the correction would tear apart.
fn first_jump(file: Str, trial: Trial) -> (Label, Label)? {
  cues = file.split('\n').list().flat_map(line => {
    cue_spans(line, trial).filter_map(span => placed_at(span, line, trial))
  })

  for i in 1..cues.size {
    (before, after) = (cues[i - 1], cues[i])
    if trial.timeline.jumps_between(before, after) { return (before.cue, after.cue) }
  }

  none
}

// Finds what's left as it is, since it may be dialogue, though it may also be a mistyped cue.
pub fn doubts_in(file: Str) -> List<Excerpt> { excerpts(file, line => doubtful_spans(line)) }

pub fn cues_before_zero(file: Str, trial: Trial) -> List<Excerpt> {
  excerpts(file, line => cue_spans(line, trial).filter(span => {
    placed_at(span, line, trial) is some(placed) and trial.timeline.lands_before_zero(placed)
  }))
}

// Finds each line that would hold a caption through a break, and points out the first two of its
// timecodes that are in different segments.
pub fn lines_across_segments(file: Str, trial: Trial) -> List<Excerpt> {
  if not trial.timeline.has_several() { return [] }
  excerpts(file, line => {
    spans = cue_spans(line, trial)
    segments = spans.map(span => placed_at(span, line, trial)?.segment)
    at = segments.find_where(segment => segment != segments[0]) else return []
    [Span { start: spans[at - 1].start, end: spans[at].end }]
  })
}

// Finds a line's timecodes, apart from a duration.
fn cue_spans(line: Str, trial: Trial) -> List<Span> {
  var spans = timecode_spans(line)
  if ends_in_duration(spans, line, trial) { spans.truncate(2) }
  spans
}

fn ends_in_duration(spans: [Span], line: Str, trial: Trial) -> Bool {
  claim result == is_in_out_and_duration(spans, line, trial)

  if spans.size != 3 { return false }
  start = placed_at(spans[0], line, trial) else return false
  end = placed_at(spans[1], line, trial) else return false
  length = placed_at(spans[2], line, trial) else return false
  length.file_frame == trial.explanation.file.counting.wrap(end.file_frame - start.file_frame)
}

fn placed_at(span: Span, line: Str, trial: Trial) -> Placement? {
  trial.place(line[span.start..span.end])
}

fn excerpts(file: Str, spans_in: fn(Str) -> List<Span>) -> List<Excerpt> {
  var found = List<Excerpt>()
  for i, line in file.split('\n').list() {
    for span in spans_in(line) {
      found.push(Excerpt { line: i + 1, start: span.start, written: line[span.start..span.end] })
    }
  }

  found
}

// Whether each of the line's timecodes gets an answer, and there's no mistyped one round them.
spec fn is_sound(line: Str, trial: Trial) -> Bool {
  spans = timecode_spans(line)
  (every i in 0..spans.size { answer(i, spans, line, trial) is not none })
    and every i in 0..=spans.size { mistyped_spans(line, gap_before(i, spans, line)).is_empty() }
}

// The line with each timecode converted, and all that's round them kept.
spec fn rewritten(line: Str, trial: Trial) -> [u8] {
  spans = timecode_spans(line)
  rewritten_through(spans.size, spans, line, trial)
    + line.bytes[gap_before(spans.size, spans, line).start..]
}

spec fn rewritten_through(count: Int, spans: [Span], line: Str, trial: Trial) -> [u8] {
  require 0 <= count <= spans.size and spans == timecode_spans(line)

  if count == 0 { return "" }
  gap = gap_before(count - 1, spans, line)
  rewritten_through(count - 1, spans, line, trial)
    + line.bytes[gap.start..gap.end]
    + (answer(count - 1, spans, line, trial)
        .map(label => trial.explanation.picture.counting.write(label))
      else "")
}

// A cue gets the answer that it would alone, and a duration gets the frames from its corrected in
// to its corrected out. One that follows dur=" gets none.
spec fn answer(i: Int, spans: [Span], line: Str, trial: Trial) -> Label? {
  require 0 <= i < spans.size and spans == timecode_spans(line)

  if line.bytes[..spans[i].start].ends_with(`dur="`) { return none }
  if not (i == 2 and is_in_out_and_duration(spans, line, trial)) {
    return alone(spans[i], line, trial)
  }

  trial.explanation.picture.counting.duration(
    try alone(spans[0], line, trial),
    try alone(spans[1], line, trial),
  )
}

spec fn alone(span: Span, line: Str, trial: Trial) -> Label? {
  trial.place(line[span.start..span.end])?.moved?.label
}

// Whether there are just three timecodes, and playing the third's frames from the first reaches the
// second, on that day or the next.
spec fn is_in_out_and_duration(spans: [Span], line: Str, trial: Trial) -> Bool {
  [a, b, c] = spans else return false
  start = trial.place(line[a.start..a.end])?.file_frame else return false
  end = trial.place(line[b.start..b.end])?.file_frame else return false
  length = trial.place(line[c.start..c.end])?.file_frame else return false
  start + length == end or start + length == end + trial.explanation.file.counting.frames_per_day()
}

// The last gap comes before the end of the line.
spec fn gap_before(i: Int, spans: [Span], line: Str) -> Span {
  require 0 <= i <= spans.size

  Span {
    start: if i == 0 { 0 } else { spans[i - 1].end },
    end: if i == spans.size { line.size } else { spans[i].start },
  }
}

// `text` is only of use if there are no faults.
data RetimedLine { text: Text, count: Size, faults: List<Fault> }
data Fault { start: Size, written: Text, refusal: Refusal }

fn retime_line(line: Str, trial: Trial) -> RetimedLine {
  claim result.count == timecode_spans(line).size
  claim result.faults.is_empty() == is_sound(line, trial)
  claim if result.faults.is_empty() { result.text == rewritten(line, trial) }

  spans = timecode_spans(line)
  var text = "", faults = List<Fault>(), copied = 0
  for done, span in spans {
    invariant copied == gap_before(done, spans, line).start
    invariant faults.is_empty() == every i in 0..done {
      answer(i, spans, line, trial) is not none
        and mistyped_spans(line, gap_before(i, spans, line)).is_empty()
    }

    invariant if faults.is_empty() { text == rewritten_through(done, spans, line, trial) }

    faults.append(mistyped(line, Span { start: copied, end: span.start }))
    text.add(line[copied..span.start])
    written = line[span.start..span.end]
    match corrected(done, spans, line, trial) {
      some(:accepted(label)) => text.add(trial.explanation.picture.counting.write(label))
      some(:refused(refusal)) => faults.push(Fault { start: span.start, written, refusal })
      none => {}
    }

    copied = span.end
  }

  faults.append(mistyped(line, Span { start: copied, end: line.size }))
  RetimedLine { text: text + line[copied..], count: spans.size, faults }
}

fn mistyped(line: Str, gap: Span) -> List<Fault> {
  mistyped_spans(line, gap).map(span => {
    Fault { start: span.start, written: line[span.start..span.end], refusal: :misshapen }
  })
}

// Returns the picture's label for one of a line's timecodes, or why it has none. A duration gets
// neither if its in or its out was cut, since the fault is that cue's.
fn corrected(i: Size, spans: [Span], line: Str, trial: Trial) -> Entry? {
  proved require i < spans.size and spans == timecode_spans(line)
  claim result?.label() == answer(i, spans, line, trial)
  claim if result is none {
    i == 2 and (answer(0, spans, line, trial) is none or answer(1, spans, line, trial) is none)
  }

  span = spans[i]
  if line.bytes[..span.start].ends_with(`dur="`) { return :refused(:duration) }
  if i == 2 and ends_in_duration(spans, line, trial) {
    start = try placed_at(spans[0], line, trial)?.moved
    end = try placed_at(spans[1], line, trial)?.moved
    return :accepted(try trial.explanation.picture.counting.duration(start.label, end.label))
  }

  corrected_cue(line[span.start..span.end], trial)
}

fn corrected_cue(written: Str, trial: Trial) -> Entry {
  placed = trial.place(written) else {
    :refused(refusal) = trial.read_cue(written) else panic("a label that's accepted has a place")
    return :refused(refusal)
  }

  if placed.moved is some(moved) { :accepted(moved.label) } else { :refused(:cut(placed.segment)) }
}

// In a file that comes back as corrected, no label is left as it was, and nor is a near miss. No
// label has had a letter left in place of its first digit.
pub proof fn no_cue_is_left_behind(line: Str, trial: Trial) {
  spec spans = timecode_spans(line)
  claim every i in 0..=spans.size {
    gap = gap_before(i, spans, line)
    if is_sound(line, trial) and mistyped_spans(line, gap) returns _ {
      has_no_near_miss(line, gap.start, gap.end)
        and not ends_in_lettered_label(line, gap)
        and every at in gap.start..gap.end { not has_label_at(line, at) }
    }
  }
}
