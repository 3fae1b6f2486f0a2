import ./evidence { Clues }
import ./helpers { seen }
import ./model
import ./rate { Rate }

fn fitting(evidence: Evidence) -> List<Text> {
  diagnose(evidence).filter(finding => finding.trial.fits).map(finding => {
    rates = [finding.trial.explanation] + finding.twins
    "{rates.map(it => it.file.title).join(" or ")}: {finding.trial.miss}"
  })
}

test "a file that's 108 frames early after an hour ran at a non-drop NTSC rate" {
  evidence = seen("01:00:00:00 01:00:00;00 02:00:00:00 02:00:03;18", :fps_29_97_df)
  expect fitting(evidence) == ["29.97 NDF or 30: 0", "23.976 or 24: 0", "59.94 NDF or 60: 0"]
}

test "a high frame number rules out rates that the drift alone doesn't" {
  evidence = seen("01:00:00:00 01:00:00;00 02:00:00:27 02:00:04;15", :fps_29_97_df)
  expect fitting(evidence) == ["29.97 NDF or 30: 0"]
}

test "a miss of just the tolerance fits, and one more doesn't" {
  late = "01:00:00:00 01:00:00;00 02:00:00:27 02:00:04"
  expect fitting(seen("{late};17", :fps_29_97_df)) == ["29.97 NDF or 30: -2"]
  expect fitting(seen("{late};13", :fps_29_97_df)) == ["29.97 NDF or 30: 2"]
  expect fitting(seen("{late};18", :fps_29_97_df)).is_empty()
  expect fitting(seen("{late};12", :fps_29_97_df)).is_empty()
}

test "the allowance is counted in the coarser side's frames" {
  (file, picture, most) = each(
    (Rate.fps_25, Rate.fps_50, 4),
    (Rate.fps_50, Rate.fps_25, 2),
    (Rate.fps_24, Rate.fps_25, 2),
  )
  fits = [most, most + 1].map(late => {
    cues = seen("01:00:00:00 01:00:00:00 01:50:00:00 01:50:00:0{late}", picture)
    rank(Evidence { ..cues, file: Clues { rate: file } }).any(trial => trial.fits)
  })

  expect fits == [true, false]
}

test "cues a second apart rule nothing out, and the plain offset leads" {
  trials = rank(seen("10:00:00:00 10:00:02:00 10:00:01:00 10:00:03:00", :fps_25))
  expect trials.size == 18 and trials.all(trial => trial.fits)
  expect trials[0].explanation
    == Explanation { file: :fps_25, picture: :fps_25, transfer: :same_speed }
}

// This plays a broadcast in floating-point seconds, with the picture any part of a frame out of
// step.
fn survives_broadcast(truth: Explanation, start: u32, gap: u32, delay: u32) -> Bool {
  first = Int(start) % 3_000_000
  meetings = [first, first + Int(gap) % 900_000].map(frame => {
    seconds = model.seconds_on_air(frame, truth) + F64(delay) / 997.0 + 0.000_1
    shown = (seconds * model.fps(truth.picture)).to_int() else panic("too large")
    Meeting {
      file: model.label_of(frame, truth.file),
      picture: model.label_of(shown, truth.picture),
    }
  })

  is_found(truth, meetings, 1)
}

fn is_found(truth: Explanation, meetings: [Meeting], tolerance: u8) -> Bool {
  evidence = Evidence {
    early: meetings[0],
    late: meetings[1],
    file: Clues {},
    picture: Clues {},
    tolerance,
  }

  // A "new" speed that's the old one is listed as the same speed.
  listed = if truth.is_redundant() { Explanation { ..truth, transfer: :same_speed } } else { truth }
  diagnose(evidence).any(finding => finding.trial.fits and finding.covers(listed))
}

test "the true explanation is never ruled out" (
  truth: Explanation,
  start: u32,
  gap: u32,
  delay: u32,
) {
  expect survives_broadcast(truth, start, gap, delay)
}

test "each explanation is found in a long broadcast that it's true of" {
  expect survives_broadcast(each(all_explanations()), 2_000_003, 876_543, 12_345)
}

test "the truth fits any two cuts in the picture, given the file's frames that are on screen" (
  truth: Explanation,
  start: u32,
  gap: u32,
  delay: u16,
) {
  first = Int(start) % 3_000_000
  meetings = [first, first + Int(gap) % 900_000].map(cut => {
    seconds = F64(cut) / model.fps(truth.picture) + F64(delay) / 997.0 + 0.000_1
    on_screen = (seconds / model.seconds_on_air(1, truth)).to_int() else panic("too large")
    Meeting {
      file: model.label_of(on_screen, truth.file),
      picture: model.label_of(cut, truth.picture),
    }
  })

  expect is_found(truth, meetings, each(Tolerance.all).frames)
}

// The late cue is near where some explanation puts it, so that some rows fit and some only just
// miss.
test "the rows agree with the model on every explanation" (
  truth: Explanation,
  frames: (u32, u32, u16),
  slip: i8,
  tolerance: u8,
  given: (Bool, Bool),
) {
  (first, gap) = (Int(frames.0), Int(frames.2) * 13)
  seen_at = Int(frames.1) + model.frames_on_air(gap, truth) + slip
  evidence = Evidence {
    early: Meeting {
      file: model.label_of(first, truth.file),
      picture: model.label_of(frames.1, truth.picture),
    },
    late: Meeting {
      file: model.label_of(first + gap, truth.file),
      picture: model.label_of(seen_at, truth.picture),
    },
    file: Clues { rate: if given.0 { truth.file } else { none } },
    picture: Clues { rate: if given.1 { truth.picture } else { none } },
    tolerance,
  }

  rows = diagnose(evidence)
  for explanation in all_explanations() {
    shown = rows.filter(row => row.covers(explanation)).map(row => row.trial)
    is_tried = (not given.0 or explanation.file == truth.file)
      and (not given.1 or explanation.picture == truth.picture)
      and not explanation.is_redundant()
    if is_tried
        and model.convert(evidence.late.file, explanation, evidence.early) is some(predicted)
        and model.frames_between(evidence.late.picture, predicted, explanation.picture)
          is some(miss) {
      expect shown.map(it => (it.predicted, it.miss, it.fits))
        == [(predicted, miss, miss.abs() <= model.allowance(tolerance, explanation))]
    } else {
      expect shown.is_empty()
    }
  }
}
