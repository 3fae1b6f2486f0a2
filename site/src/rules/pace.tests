import ./correction { Correction, Meeting }
import ./evidence { Clues, Segment }
import ./explanation { Explanation }
import ./helpers { seen }
import ./model
import ./ranking { rank }
import ./sheet { Tolerance }

fn fitting(evidence: Evidence) -> List<Trial> { rank(evidence).filter(trial => trial.fits) }

test "following the advice leaves just one pace" (
  truth: Explanation,
  start: u16,
  offset: u16,
  extra: u8,
  knows_picture: Bool,
) {
  correction = Correction { scaling: truth.scaling(), file_anchor: start, picture_anchor: offset }
  counting = truth.file.counting
  close = Evidence {
    segments: ending_at(meeting_after(20 * counting.base, correction), correction),
    file: Clues {},
    picture: Clues { rate: if knows_picture { truth.picture } else { none } },
    tolerance: 2,
  }

  minutes = minutes_to_separate(fitting(close), close) else return
  late = meeting_after(minutes * 60 * counting.base + extra, correction)
  left = fitting(Evidence { ..close, segments: ending_at(late, correction) })
  expect not left.is_empty() and left.all(trial => is_same_pace(trial, left[0]))
}

fn ending_at(late: Meeting, correction: Correction) -> List<Segment> {
  [Segment { early: meeting_after(0, correction), late }]
}

fn meeting_after(frames: Int, correction: Correction) -> Meeting {
  file = correction.scaling.from.label_of(correction.file_anchor + frames)
  Meeting { file, picture: correction.convert(file)?.label else panic("the file has no such cue") }
}

test "the advice allows for rivals that these two cues happen to rule out" {
  close = Evidence {
    ..seen("00:00:00:00 00:00:02:00 00:00:03:16 00:00:05:23", none),
    file: Clues { rate: :fps_29_97_ndf },
    tolerance: 6,
  }

  // A leeway of 501 + 600 + 300 ms takes 23.4 minutes to use up, at 3.6 s an hour.
  expect minutes_to_separate(fitting(close), close) == 24
}

test "the advice holds for any gap and tolerance, with cues that are as far out as it allows" (
  truth: Explanation,
  frames: (u16, u16),
  gaps: (u16, u8),
  slips: (u8, u8),
  given: (Bool, Bool),
) {
  (tolerance, counting) = (each(Tolerance.all).frames, truth.file.counting)
  correction = Correction {
    scaling: truth.scaling(),
    file_anchor: frames.0,
    picture_anchor: frames.1,
  }

  allowed = model.allowance(tolerance, truth)
  mistimed = [slips.0, slips.1].map(slip => Correction {
    ..correction,
    picture_anchor: Int(frames.1) + Int(slip) % (2 * allowed + 1) - allowed,
  })

  close = Evidence {
    segments: ending_at(meeting_after(100 + Int(gaps.0) / each(1, 256), mistimed[0]), correction),
    file: Clues { rate: if given.0 { truth.file } else { none } },
    picture: Clues { rate: if given.1 { truth.picture } else { none } },
    tolerance,
  }

  minutes = minutes_to_separate(fitting(close), close) else return
  expect minutes * 60 > close.span()
  late = meeting_after(minutes * 60 * counting.base + gaps.1, mistimed[1])
  left = fitting(Evidence { ..close, segments: ending_at(late, correction) })
  expect not left.is_empty() and left.all(trial => is_same_pace(trial, left[0]))
}

// In seconds of the picture's labels: how far the late cue moves for a second of the file's labels,
// and for one frame of each side, and how far from there it may be seen and still fit.
data Reach { second: F64, file_frame: F64, picture_frame: F64, miss: F64 }

fn reach_of(explanation: Explanation, evidence: Evidence) -> Reach {
  ratio = explanation.ratio()
  picture_frame = 3600.0 / F64(model.frames_before(60, explanation.picture))
  file_frame = picture_frame * F64(ratio.top) / F64(ratio.bottom)
  second = file_frame * F64(model.frames_before(60, explanation.file)) / 3600.0
  miss = picture_frame * (F64(evidence.allowance(ratio)) + 0.5)
  Reach { second, file_frame, picture_frame, miss }
}

// How far one side's labels can favor one reading of them over another. Its two cues may be at
// opposite ends of their seconds, and of drop-frame's wander, which spans 1.8 minutes' skips.
fn disagreement(a: Rate, a_frame: F64, b: Rate, b_frame: F64) -> F64 {
  highest = F64(min(a.counting.base, b.counting.base) - 1)
  wander = 1.8 * (F64(a.counting.skips) * a_frame - F64(b.counting.skips) * b_frame).abs()
  highest * (a_frame - b_frame).abs() + wander
}

// Drawn cues seldom have everything against them at once, so this works out that worst case.
test "no cues that are as far apart as the leeway calls for can suit two paces" {
  set_time_limit(120s)
  evidence = Evidence {
    ..seen("01:00:00:00 01:00:00:00 01:00:01:00 01:00:01:00", none),
    file: Clues { rate: each([none] + Rate.all.map(rate => some(rate))) },
    picture: Clues { rate: each([none] + Rate.all.map(rate => some(rate))) },
    tolerance: each(Tolerance.all).frames,
  }

  tried = all_explanations().filter(it => evidence.allows(it))
  reaches = tried.map(it => (it, pace(it), reach_of(it, evidence)))
  for (a, a_pace, x) in reaches {
    for (b, b_pace, y) in reaches {
      if a_pace - b_pace < least_real_gap { continue }
      seconds = 3600.0 * F64(leeway(evidence)) / F64(a_pace - b_pace)
      worst = x.miss
        + y.miss
        + disagreement(a.file, x.file_frame, b.file, y.file_frame)
        + disagreement(a.picture, x.picture_frame, b.picture, y.picture_frame)
      expect seconds * (x.second - y.second).abs() > worst
    }
  }
}
