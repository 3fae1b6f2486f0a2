import ./explanation { Explanation }
import ./helpers { Edits, at, cue_among, labels_in, meeting, seen, trial_among, trial_at }
import ./model
import ./ranking { rank }
import ./retime { retime }
import ./warnings { cues_before_zero, lines_across_segments }

fn film() -> Trial {
  rank(seen("01:00:31:04 01:00:29:23 02:41:17:20 02:37:14:18", :fps_25))[0]
}

test "a duration becomes the frames between its corrected in and out" {
  expect retime("01:30:10:00 01:30:12:00 00:00:02:00 One", film())
    == :corrected("01:28:57:15 01:28:59:13 00:00:01:23 One", 3)
  expect retime("01:30:10:00 01:30:12:00 01:30:14:00", film())
    == :corrected("01:28:57:15 01:28:59:13 01:29:01:11", 3)
}

test "in any segments, an in, an out and a third timecode become what the model says" (
  truth: Explanation,
  edits: Edits,
  which: u8,
  step: i16,
  length: u16,
) {
  pins = edits.pins(truth)
  trial = trial_among(pins, truth)
  start = cue_among(pins, which, step, truth)
  frame = model.frame_of(start, truth.file) else panic("the cue is valid")

  // A third timecode that's a frame out is a cue, and so is one that has a fourth after it.
  three = [
    start,
    model.label_of(frame + length, truth.file),
    model.label_of(Int(length) + each(0, 1, -1), truth.file),
  ]
  labels = if each(false, true) { three[..] + [start] } else { three.list() }
  line = labels.map(label => label.write(false)).join(", ")
  cues = model.cues_among(labels, truth.file)
  retimed = retime(line, trial)
  match retimed {
    :corrected(text, _) => expect labels_in(text) == model.convert_line(labels, truth, pins)
    :refused(problems) => expect problems.map(it => at(it.excerpt.written))
      == cues.filter(cue => model.convert_among(cue, truth, pins) is none)
    else => {}
  }

  // The line passes the 12-hour point just if its cues do.
  expect (retimed is :out_of_reach(_, _))
    == (retime(cues.map(cue => cue.write(false)).join("\n"), trial) is :out_of_reach(_, _))
  expect retimed != :no_timecodes
  expect cues_before_zero(line, trial).map(it => at(it.written)) == cues.filter(
    cue => model.segment_of(cue, truth, pins) == 0 and model.lands_before_zero(cue, truth, pins[0])
  )
  expect lines_across_segments(line, trial).is_empty()
    == (Set.of(cues.map(cue => model.segment_of(cue, truth, pins))).size == 1)
}

test "a duration runs through midnight, and is never cut or beyond the 12-hour point" {
  truth = Explanation { file: :fps_25, picture: :fps_25, transfer: :same_speed }
  cut_at_midnight = [meeting("23:50:00:00", "10:00:00:00"), meeting("00:02:00:00", "10:10:01:00")]
  expect retime("23:59:58:00 00:00:00:10 00:00:02:10", trial_among(cut_at_midnight, truth))
    == :corrected("10:09:58:00 10:10:00:10 00:00:02:10", 3)

  at_noon = trial_at(meeting("12:00:00:00", "12:00:00:00"), Explanation {
    ..truth,
    transfer: :same_speed,
    file: :fps_23_976,
  })

  expect retime("12:00:00:00 12:00:02:00 00:00:02:00\n12:00:04:00", at_noon)
    == :corrected("12:00:00:00 12:00:02:00 00:00:02:00\n12:00:04:00", 4)
}

test "a timecode straight after dur= refuses its file, even where it could be checked" {
  before = each("", `begin="01:30:10:00" `, `begin="01:30:10:00" end="01:30:12:00" `) + `dur="`
  :refused([problem]) = retime(before + `00:00:02:00"`, film()) else panic("it has one problem")
  expect (problem.excerpt.start, problem.excerpt.written) == (before.size, "00:00:02:00")
    and not problem.is_cut()
}
