import ./evidence { Clues, Segment, is_after }
import ./ranking { trial_of }
import ./explanation { Explanation }

test "the chosen line starts at zero, and stays on the graph with both cues" (
  cues: (Meeting, Meeting),
  clues: (Clues, Clues),
  tolerance: u8,
  explanation: Explanation,
) {
  // The form refuses cues that are out of order.
  if not is_after(cues.1.file, cues.0.file) { return }
  segments: List<Segment> = [Segment { early: cues.0, late: cues.1 }]
  evidence = Evidence { segments, file: clues.0, picture: clues.1, tolerance }
  trial = trial_of(explanation, evidence) else return
  plot = Plot(evidence, [Finding { trial, twins: [] }], trial)
  points = plot.curves[0].points
  expect points[0] == Point { seconds: 0, drift: 0 }
  expect (points + [plot.seen]).all(it => plot.time.has(it.seconds) and plot.drift.has(it.drift))
  expect 2 <= plot.drift.ticks().size <= 7 and 4 <= plot.time.ticks().size <= 7
}
