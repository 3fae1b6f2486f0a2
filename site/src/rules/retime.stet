// Corrects every timecode in a caption file, and leaves the rest of its text as it is.
import ./label { Label }
import ./lookup { place_cue }
import ./problem { Excerpt, Problem, Reason }
import ./role { cues_in, is_in_out_and_duration, role_of }
import ./scan { Span, has_label_at, timecode_spans }
import ./slips { ends_in_lettered_label, has_no_near_miss, mistyped_spans }
import ./timeline { Placement }
import ./trial { Trial }

// A file that was only partly corrected could go to air unnoticed, so it's all or nothing.
pub type Retimed =
  | corrected(text: Text, count: Int)
  | refused(List<Problem>)
  | no_timecodes
  // Between these two cues, the file passes the point that's 12 hours from the first early cue.
  | out_of_reach(before: Label, after: Label)

pub fn retime(file: Str, trial: Trial) -> Retimed {
  spec originals = file.split('\n').list()
  spec found = originals.sum(line => timecode_spans(line).size)
  spec is_all_sound = every line in originals { is_sound(line, trial) }
  claim (result is :no_timecodes) == (found == 0)
  claim (result is :corrected(_, _))
    == (found > 0 and is_all_sound and first_jump(file, trial) is none)
  claim if result is :corrected(text, tally) {
    text == originals.map(line => rewritten(line, trial)).join("\n") and tally == found
  }

  claim if result is :refused(listed) { not listed.is_empty() }

  written = file.split('\n').list()
  lines = List.filled_by(written.size, i => retime_line(i + 1, written[i], trial))
  count = lines.sum(line => line.count)
  prove every i, line in lines { line.problems.is_empty() == is_sound(originals[i], trial) }

  // This comes first, so that an SRT file isn't taken for one that's full of slips.
  if count == 0 { return :no_timecodes }

  var problems = List<Problem>()
  for line in lines { problems.extend(line.problems) }
  prove problems.is_empty() == is_all_sound
  if not problems.is_empty() { return :refused(problems) }
  if first_jump(file, trial) is some((before, after)) { return :out_of_reach(before, after) }
  :corrected(lines.map(line => line.text).join("\n"), count)
}

// `text` is only of use if there are no problems.
data RetimedLine { text: Text, count: Size, problems: List<Problem> }

fn retime_line(number: Size, line: Str, trial: Trial) -> RetimedLine {
  claim result.count == timecode_spans(line).size
  claim result.problems.is_empty() == is_sound(line, trial)
  claim if result.problems.is_empty() { result.text == rewritten(line, trial) }

  spans = timecode_spans(line)
  var text = "", problems = List<Problem>(), copied = 0
  for done, span in spans {
    invariant copied == gap_before(done, spans, line).start
    invariant problems.is_empty() == every i in 0..done {
      answer(i, spans, line, trial) is not none
        and mistyped_spans(line, gap_before(i, spans, line)).is_empty()
    }

    invariant if problems.is_empty() { text == rewritten_through(done, spans, line, trial) }

    problems.append(mistyped(number, line, Span { start: copied, end: span.start }))
    text.add(line[copied..span.start])
    match corrected(done, spans, line, trial) {
      :becomes(label) => text.add(trial.explanation.picture.counting.write(label))
      :refused(reason) => problems.push(Problem { excerpt: Excerpt(number, line, span), reason })
      :duration_of_a_cut_cue => {}
    }

    copied = span.end
  }

  problems.append(mistyped(number, line, Span { start: copied, end: line.size }))
  RetimedLine { text: text + line[copied..], count: spans.size, problems }
}

fn mistyped(number: Size, line: Str, gap: Span) -> List<Problem> {
  mistyped_spans(line, gap).map(span => {
    Problem { excerpt: Excerpt(number, line, span), reason: :mistyped }
  })
}

// A cut cue is listed as the problem, so its duration isn't.
type Outcome = becomes(Label) | refused(Reason) | duration_of_a_cut_cue

fn corrected(i: Size, spans: [Span], line: Str, trial: Trial) -> Outcome {
  proved require i < spans.size and spans == timecode_spans(line)
  claim answer(i, spans, line, trial) == if result is :becomes(label) { some(label) } else { none }
  claim if result is :duration_of_a_cut_cue {
    i == 2 and (answer(0, spans, line, trial) is none or answer(1, spans, line, trial) is none)
  }

  match role_of(i, spans, line, trial) {
    :cue(placed) => {
      moved = placed.moved else return :refused(:cut(placed.segment))
      :becomes(moved.label)
    }
    :duration(start, end) => {
      (some(from), some(to)) = (start.moved, end.moved) else return :duration_of_a_cut_cue
      length = trial.explanation.picture.counting.duration(from.label, to.label)
      :becomes(length else panic("the picture has both labels"))
    }
    :unusable(reason) => :refused(reason)
  }
}

// Returns the first two neighboring cues that the correction would tear apart.
fn first_jump(file: Str, trial: Trial) -> (Label, Label)? {
  var previous: Placement? = none
  for line in file.split('\n') {
    for cue in cues_in(line, trial) {
      if previous is some(before) and trial.timeline.jumps_between(before, cue.placed) {
        return (before.cue, cue.placed.cue)
      }

      previous = cue.placed
    }
  }

  none
}

// Whether each of the line's timecodes gets an answer, and there's no mistyped one round them.
spec fn is_sound(line: Str, trial: Trial) -> Bool {
  spans = timecode_spans(line)
  (every i in 0..spans.size { answer(i, spans, line, trial) is not none })
    and every i in 0..=spans.size { mistyped_spans(line, gap_before(i, spans, line)).is_empty() }
}

// The line with each timecode converted, and all that's round them kept.
spec fn rewritten(line: Str, trial: Trial) -> [u8] {
  spans = timecode_spans(line)
  rewritten_through(spans.size, spans, line, trial)
    + line.bytes[gap_before(spans.size, spans, line).start..]
}

spec fn rewritten_through(count: Int, spans: [Span], line: Str, trial: Trial) -> [u8] {
  require 0 <= count <= spans.size and spans == timecode_spans(line)

  if count == 0 { return "" }
  gap = gap_before(count - 1, spans, line)
  rewritten_through(count - 1, spans, line, trial)
    + line.bytes[gap.start..gap.end]
    + (answer(count - 1, spans, line, trial)
        .map(label => trial.explanation.picture.counting.write(label))
      else "")
}

// A cue gets the answer that it would alone, and a duration gets the frames from its corrected in
// to its corrected out. One that follows dur=" gets none.
spec fn answer(i: Int, spans: [Span], line: Str, trial: Trial) -> Label? {
  require 0 <= i < spans.size and spans == timecode_spans(line)

  if line.bytes[..spans[i].start].ends_with(`dur="`) { return none }
  if not (i == 2 and is_in_out_and_duration(spans, line, trial)) {
    return alone(spans[i], line, trial)
  }

  trial.explanation.picture.counting.duration(
    try alone(spans[0], line, trial),
    try alone(spans[1], line, trial),
  )
}

spec fn alone(span: Span, line: Str, trial: Trial) -> Label? {
  place_cue(line[span.start..span.end], trial)?.moved?.label
}

// The last gap comes before the end of the line.
spec fn gap_before(i: Int, spans: [Span], line: Str) -> Span {
  require 0 <= i <= spans.size

  Span {
    start: if i == 0 { 0 } else { spans[i - 1].end },
    end: if i == spans.size { line.size } else { spans[i].start },
  }
}

// In a file that comes back as corrected, no label is left as it was, and nor is a near miss. No
// label has had a letter left in place of its first digit.
pub proof fn no_cue_is_left_behind(line: Str, trial: Trial) {
  spec spans = timecode_spans(line)
  claim every i in 0..=spans.size {
    gap = gap_before(i, spans, line)
    if is_sound(line, trial) and mistyped_spans(line, gap) returns _ {
      has_no_near_miss(line, gap.start, gap.end)
        and not ends_in_lettered_label(line, gap)
        and every at in gap.start..gap.end { not has_label_at(line, at) }
    }
  }
}
