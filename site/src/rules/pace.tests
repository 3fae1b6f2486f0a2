import ./correction { Correction, Meeting }
import ./evidence { Clues }
import ./explanation { Explanation }
import ./helpers { seen }
import ./ranking { rank }

fn fitting(evidence: Evidence) -> List<Trial> { rank(evidence).filter(trial => trial.fits) }

test "following the advice leaves just one pace" (
  truth: Explanation,
  start: u16,
  offset: u16,
  extra: u8,
  knows_picture: Bool,
) {
  correction = Correction { scaling: truth.scaling(), file_anchor: start, picture_anchor: offset }
  counting = truth.file.counting
  close = Evidence {
    early: meeting_after(0, correction),
    late: meeting_after(20 * counting.base, correction),
    file: Clues {},
    picture: Clues { rate: if knows_picture { truth.picture } else { none } },
    tolerance: 2,
  }

  minutes = minutes_to_separate(fitting(close), close) else return
  late = meeting_after(minutes * 60 * counting.base + extra, correction)
  left = fitting(Evidence { ..close, late })
  expect not left.is_empty() and left.all(trial => is_same_pace(trial, left[0]))
}

fn meeting_after(frames: Int, correction: Correction) -> Meeting {
  file = correction.scaling.from.label_of(correction.file_anchor + frames)
  Meeting { file, picture: correction.convert(file)?.label else panic("the file has no such cue") }
}

test "the advice allows for rivals that these two cues happen to rule out" {
  close = Evidence {
    ..seen("00:00:00:00 00:00:02:00 00:00:03:16 00:00:05:23", none),
    file: Clues { rate: :fps_29_97_ndf },
    tolerance: 6,
  }

  // A leeway of 501 + 600 + 300 ms takes 23.4 minutes to use up, at 3.6 s an hour.
  expect minutes_to_separate(fitting(close), close) == 24
}
