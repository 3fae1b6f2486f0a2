import ./correction { Correction, Meeting }
import ./evidence { Clues }
import ./explanation { Explanation }
import ./helpers { seen }
import ./model
import ./ranking { rank }
import ./sheet { Tolerance }

fn fitting(evidence: Evidence) -> List<Trial> { rank(evidence).filter(trial => trial.fits) }

test "following the advice leaves just one pace" (
  truth: Explanation,
  start: u16,
  offset: u16,
  extra: u8,
  knows_picture: Bool,
) {
  correction = Correction { scaling: truth.scaling(), file_anchor: start, picture_anchor: offset }
  counting = truth.file.counting
  close = Evidence {
    early: meeting_after(0, correction),
    late: meeting_after(20 * counting.base, correction),
    file: Clues {},
    picture: Clues { rate: if knows_picture { truth.picture } else { none } },
    tolerance: 2,
  }

  minutes = minutes_to_separate(fitting(close), close) else return
  late = meeting_after(minutes * 60 * counting.base + extra, correction)
  left = fitting(Evidence { ..close, late })
  expect not left.is_empty() and left.all(trial => is_same_pace(trial, left[0]))
}

fn meeting_after(frames: Int, correction: Correction) -> Meeting {
  file = correction.scaling.from.label_of(correction.file_anchor + frames)
  Meeting { file, picture: correction.convert(file)?.label else panic("the file has no such cue") }
}

test "the advice allows for rivals that these two cues happen to rule out" {
  close = Evidence {
    ..seen("00:00:00:00 00:00:02:00 00:00:03:16 00:00:05:23", none),
    file: Clues { rate: :fps_29_97_ndf },
    tolerance: 6,
  }

  // A leeway of 501 + 600 + 300 ms takes 23.4 minutes to use up, at 3.6 s an hour.
  expect minutes_to_separate(fitting(close), close) == 24
}

test "the advice holds for any gap and tolerance, with cues that are as far out as it allows" (
  truth: Explanation,
  frames: (u16, u16),
  gaps: (u16, u8),
  slips: (u8, u8),
  given: (Bool, Bool),
) {
  (tolerance, counting) = (each(Tolerance.all).frames, truth.file.counting)
  correction = Correction {
    scaling: truth.scaling(),
    file_anchor: frames.0,
    picture_anchor: frames.1,
  }

  allowed = model.allowance(tolerance, truth)
  mistimed = [slips.0, slips.1].map(slip => Correction {
    ..correction,
    picture_anchor: Int(frames.1) + Int(slip) % (2 * allowed + 1) - allowed,
  })

  close = Evidence {
    early: meeting_after(0, correction),
    late: meeting_after(100 + Int(gaps.0) / each(1, 256), mistimed[0]),
    file: Clues { rate: if given.0 { truth.file } else { none } },
    picture: Clues { rate: if given.1 { truth.picture } else { none } },
    tolerance,
  }

  minutes = minutes_to_separate(fitting(close), close) else return
  expect minutes * 60 > close.span()
  late = meeting_after(minutes * 60 * counting.base + gaps.1, mistimed[1])
  left = fitting(Evidence { ..close, late })
  expect not left.is_empty() and left.all(trial => is_same_pace(trial, left[0]))
}
