import ./evidence { Clues, Segment, is_after }
import ./explanation { Explanation }
import ./helpers { Edits, trial_among }
import ./trial { trial_of }

test "the chosen line starts at zero, and stays on the graph with both cues" (
  cues: (Meeting, Meeting),
  clues: (Clues, Clues),
  tolerance: u8,
  explanation: Explanation,
) {
  // The form refuses cues that are out of order.
  if not is_after(cues.1.file, cues.0.file) { return }
  segments: List<Segment> = [Segment { early: cues.0, late: cues.1 }]
  evidence = Evidence { segments, file: clues.0, picture: clues.1, tolerance }
  trial = trial_of(explanation, evidence) else return
  plot = Plot(evidence, [Finding { trial, twins: [] }], trial)
  points = plot.curves[0].points
  expect points[0] == Point { seconds: 0, drift: 0 }
  expect (points + plot.seen.map(cue => cue.at)).all(
    it => plot.time.has(it.seconds) and plot.drift.has(it.drift)
  )
  expect 2 <= plot.drift.ticks().size <= 7 and 4 <= plot.time.ticks().size <= 7
}

test "the line runs forward, and steps at each early cue by what was added or cut" (
  truth: Explanation,
  edits: Edits,
) {
  pins = edits.pins(truth)
  segments = pins.map(pin => Segment { early: pin, late: pin })
  evidence = Evidence { segments, file: Clues {}, picture: Clues {}, tolerance: 1 }
  trial = trial_among(pins, truth)
  plot = Plot(evidence, [Finding { trial, twins: [] }], trial)
  points = plot.curves[0].points
  expect points == points.sorted_by(it => it.seconds)
  expect points.all(it => plot.time.has(it.seconds) and plot.drift.has(it.drift))
  expect plot.seen.size == 2 * pins.size

  for cue in plot.seen.filter(it => it.segment > 0) {
    // Each end of a step is rounded to the millisecond.
    step = -truth.picture.milliseconds(trial.timeline.added_before(cue.segment))
    expect List.filled_by(points.size - 1, i => (points[i], points[i + 1])).any(((from, to)) => {
      to == cue.at and from.seconds == to.seconds and (to.drift - from.drift - step).abs() <= 1
    })
  }
}
