// Says what each of a line's timecodes stands for: a cue, a duration, or nothing that can be used.
import ./counting
import ./lookup { place_cue, read_cue }
import ./problem { Reason }
import ./scan { Span, timecode_spans }
import ./timeline { Placement }
import ./trial { Trial }

pub type Role =
  | cue(Placement)
  // It's the third of three timecodes, and gives the frames from the first to the second.
  | duration(start: Placement, end: Placement)
  | unusable(Reason)

// `spans` are all of the line's timecodes.
pub fn role_of(i: Size, spans: [Span], line: Str, trial: Trial) -> Role {
  require i < spans.size

  span = spans[i]
  if line.bytes[..span.start].ends_with(`dur="`) { return :unusable(:lone_duration) }
  if i == 2 and in_and_out(spans, line, trial) is some((start, end)) {
    return :duration(start, end)
  }

  match read_cue(line[span.start..span.end], trial) {
    :accepted(cue) => :cue(trial.timeline.place(cue) else panic("the file's rate has the label"))
    :refused(refusal) => :unusable(Reason.of(refusal))
  }
}

// Returns the line's first two timecodes, if it has just one more, and that's their duration.
fn in_and_out(spans: [Span], line: Str, trial: Trial) -> (Placement, Placement)? {
  claim (result is not none) == is_in_out_and_duration(spans, line, trial)

  [a, b, c] = spans else return none
  start = try place_cue(line[a.start..a.end], trial)
  end = try place_cue(line[b.start..b.end], trial)
  length = try place_cue(line[c.start..c.end], trial)
  file = trial.explanation.file.counting
  proof counting.way_forward(file, start.file_frame, end.file_frame)
  if length.file_frame == file.wrap(end.file_frame - start.file_frame) {
    (start, end)
  } else {
    none
  }
}

// Whether there are just three timecodes, and playing the third's frames from the first reaches the
// second, on that day or the next.
pub spec fn is_in_out_and_duration(spans: [Span], line: Str, trial: Trial) -> Bool {
  [a, b, c] = spans else return false
  start = place_cue(line[a.start..a.end], trial)?.file_frame else return false
  end = place_cue(line[b.start..b.end], trial)?.file_frame else return false
  length = place_cue(line[c.start..c.end], trial)?.file_frame else return false
  start + length == end or start + length == end + trial.explanation.file.counting.frames_per_day()
}

pub data PlacedCue { span: Span, placed: Placement }

pub fn cues_in(line: Str, trial: Trial) -> List<PlacedCue> {
  spans = timecode_spans(line)
  var cues = List<PlacedCue>()
  for i, span in spans {
    if role_of(i, spans, line, trial) is :cue(placed) { cues.push(PlacedCue { span, placed }) }
  }

  cues
}
