import ./correction { Meeting }
import ./evidence { Clues, Segment }
import ./helpers { Edits, at, episode, seen }
import ./model
import ./rate { Rate }
import ./trial { Check }

fn fitting(evidence: Evidence) -> List<Text> {
  diagnose(evidence).filter(finding => finding.trial.fits).map(finding => {
    rates = [finding.trial.explanation] + finding.twins
    "{rates.map(it => it.file.title).join(" or ")}: {finding.trial.worst.miss}"
  })
}

test "a file that's 108 frames early after an hour ran at a non-drop NTSC rate" {
  evidence = seen("01:00:00:00 01:00:00;00 02:00:00:00 02:00:03;18", :fps_29_97_df)
  expect fitting(evidence) == ["29.97 NDF or 30: 0", "23.976 or 24: 0", "59.94 NDF or 60: 0"]
}

test "a high frame number rules out rates that the drift alone doesn't" {
  evidence = seen("01:00:00:00 01:00:00;00 02:00:00:27 02:00:04;15", :fps_29_97_df)
  expect fitting(evidence) == ["29.97 NDF or 30: 0"]
}

test "a miss of just the tolerance fits, and one more doesn't" {
  late = "01:00:00:00 01:00:00;00 02:00:00:27 02:00:04"
  expect fitting(seen("{late};17", :fps_29_97_df)) == ["29.97 NDF or 30: -2"]
  expect fitting(seen("{late};13", :fps_29_97_df)) == ["29.97 NDF or 30: 2"]
  expect fitting(seen("{late};18", :fps_29_97_df)).is_empty()
  expect fitting(seen("{late};12", :fps_29_97_df)).is_empty()
}

test "the allowance is counted in the coarser side's frames" {
  (file, picture, most) = each(
    (Rate.fps_25, Rate.fps_50, 4),
    (Rate.fps_50, Rate.fps_25, 2),
    (Rate.fps_24, Rate.fps_25, 2),
  )
  fits = [most, most + 1].map(late => {
    cues = seen("01:00:00:00 01:00:00:00 01:50:00:00 01:50:00:0{late}", picture)
    rank(Evidence { ..cues, file: Clues { rate: file } }).any(trial => trial.fits)
  })

  expect fits == [true, false]
}

test "cues a second apart rule nothing out, and the plain offset leads" {
  trials = rank(seen("10:00:00:00 10:00:02:00 10:00:01:00 10:00:03:00", :fps_25))
  expect trials.size == 18 and trials.all(trial => trial.fits)
  expect trials[0].explanation
    == Explanation { file: :fps_25, picture: :fps_25, transfer: :same_speed }
}

test "one explanation covers a program with a break and a cut" {
  rows = diagnose(seen(episode, :fps_29_97_df))
  expect rows.count(row => row.trial.fits) == 1
  expect rows[0].covers(Explanation {
    file: :fps_23_976,
    picture: :fps_29_97_df,
    transfer: :same_speed,
  })

  expect rows[0].trial.checks.map(check => check?.miss) == [some(0), some(0), none]
  expect rows[1].trial.explanation.file == :fps_29_97_ndf
  expect rows[1].trial.worst == Check { segment: 1, predicted: at("01:30:47;14"), miss: -5 }
}

test "a row goes by its largest miss, and on a tie by the earliest segment's" {
  (last, segment, miss, fits) = each(("01:24:59:23", 0, -2, true), ("01:24:59:22", 1, 3, false))
  cues = seen(
    "01:00:00:00 01:00:00:00 01:10:00:00 01:10:00:02, 01:12:00:00 01:15:00:00 01:22:00:00 {last}",
    :fps_25,
  )
  [row] = diagnose(Evidence { ..cues, file: Clues { rate: :fps_25 } }) else panic("not one row")
  expect (row.trial.worst.segment, row.trial.worst.miss, row.trial.fits) == (segment, miss, fits)
  expect row.trial.score() == miss.abs()
}

// Each late cue is near where some explanation puts it, so that some rows fit and some only just
// miss. `lates` has each one's distance from its early cue, and its slip.
test "the rows agree with the model on every explanation" (
  truth: Explanation,
  edits: Edits,
  lates: ((u16, i8), List<(u16, i8)?>),
  place: u8,
  tolerance: u8,
  given: (Bool, Bool),
) {
  set_time_limit(120s)
  pins = edits.pins(truth)
  count = min(pins.size, each(1, 4))
  evidence = Evidence {
    segments: List.filled_by(count, i => {
      late = if i == Int(place) % count { some(lates.0) } else { lates.1.get(i) else none }
      Segment {
        early: pins[i],
        late: late.map(((gap, slip)) => cue_near(Int(gap) * 13, slip, pins[i], truth)),
      }
    }),
    file: Clues { rate: if given.0 { truth.file } else { none } },
    picture: Clues { rate: if given.1 { truth.picture } else { none } },
    tolerance,
  }

  rows = diagnose(evidence)
  for explanation in all_explanations() {
    shown = rows.filter(row => row.covers(explanation)).map(row => row.trial)
    is_tried = (not given.0 or explanation.file == truth.file)
      and (not given.1 or explanation.picture == truth.picture)
      and not explanation.is_redundant()
    if is_tried and modeled_checks(explanation, evidence) is some(checks) {
      worst = checks.sorted_by(it => (-it.miss.abs(), it.segment))[0]
      fits = checks.all(it => it.miss.abs() <= model.allowance(tolerance, explanation))
      expect shown.map(it => (it.checks.filter_map(check => check), it.worst, it.fits))
        == [(checks, worst, fits)]
    } else {
      expect shown.is_empty()
    }
  }
}

fn cue_near(gap: Int, slip: Int, pin: Meeting, truth: Explanation) -> Meeting {
  first = model.frame_of(pin.file, truth.file) else panic("the pin is valid")
  start = model.frame_of(pin.picture, truth.picture) else panic("the pin is valid")
  Meeting {
    file: model.label_of(first + gap, truth.file),
    picture: model.label_of(start + model.frames_on_air(gap, truth) + slip, truth.picture),
  }
}

// Returns none if the explanation's rates lack a label.
fn modeled_checks(explanation: Explanation, evidence: Evidence) -> List<Check>? {
  var checks = List<Check>()
  for segment, cues in evidence.segments {
    _ = try model.convert(cues.early.file, explanation, cues.early)
    late = cues.late else continue
    predicted = try model.convert(late.file, explanation, cues.early)
    miss = try model.frames_between(late.picture, predicted, explanation.picture)
    checks.push(Check { segment, predicted, miss })
  }

  checks
}
