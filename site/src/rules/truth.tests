import ./correction { Meeting }
import ./evidence { Clues }
import ./explanation { all_explanations }
import ./model
import ./ranking { diagnose }

fn is_found(truth: Explanation, meetings: [Meeting], tolerance: u8) -> Bool {
  evidence = Evidence {
    segments: [Segment { early: meetings[0], late: meetings[1] }],
    file: Clues {},
    picture: Clues {},
    tolerance,
  }

  // A "new" speed that's the old one is listed as the same speed.
  listed = if truth.is_redundant() { Explanation { ..truth, transfer: :same_speed } } else { truth }
  diagnose(evidence).any(finding => finding.trial.fits and finding.covers(listed))
}

// This plays a broadcast in floating-point seconds, with the picture any part of a frame out of
// step.
fn survives_broadcast(truth: Explanation, start: u32, gap: u32, delay: u32) -> Bool {
  first = Int(start) % 3_000_000
  meetings = [first, first + Int(gap) % 900_000].map(frame => {
    seconds = model.seconds_on_air(frame, truth) + F64(delay) / 997.0 + 0.000_1
    shown = (seconds * model.fps(truth.picture)).to_int() else panic("too large")
    Meeting {
      file: model.label_of(frame, truth.file),
      picture: model.label_of(shown, truth.picture),
    }
  })

  is_found(truth, meetings, 1)
}

test "the true explanation is never ruled out" (
  truth: Explanation,
  start: u32,
  gap: u32,
  delay: u32,
) {
  expect survives_broadcast(truth, start, gap, delay)
}

test "each explanation is found in a long broadcast that it's true of" {
  expect survives_broadcast(each(all_explanations()), 2_000_003, 876_543, 12_345)
}

test "the truth fits any two cuts in the picture, given the file's frames that are on screen" (
  truth: Explanation,
  start: u32,
  gap: u32,
  delay: u16,
) {
  first = Int(start) % 3_000_000
  meetings = [first, first + Int(gap) % 900_000].map(cut => {
    seconds = F64(cut) / model.fps(truth.picture) + F64(delay) / 997.0 + 0.000_1
    on_screen = (seconds / model.seconds_on_air(1, truth)).to_int() else panic("too large")
    Meeting {
      file: model.label_of(on_screen, truth.file),
      picture: model.label_of(cut, truth.picture),
    }
  })

  expect is_found(truth, meetings, each(Tolerance.all).frames)
}
