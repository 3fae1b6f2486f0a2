import ./entry { read_entry }
import ./explanation { Explanation }
import ./helpers { Cue, Edits, cue_among, labels_in, pin_at, points_into, trial_among, trial_at }
import ./model

test "each cue that the model lands before zero is found, wherever it is in its file" (
  truth: Explanation,
  frames: (u32, u32),
  cues: List<Cue>,
) {
  pin = pin_at((frames.0, frames.1 / each(1, 10_000)), truth)
  file = cues.map(cue => cue.written(truth)).join("")
  found = cues_before_zero(file, trial_at(pin, truth))
  labels = file.lines().flat_map(line => model.cues_among(labels_in(line), truth.file).list())
  expect found.filter_map(it => read_entry(it.written, truth.file).label())
    == labels.filter(label => model.lands_before_zero(label, truth, pin))
  expect found.all(it => points_into(file, it))
}

test "just the lines that the model finds in more than one segment are pointed out, once each" (
  truth: Explanation,
  edits: Edits,
  steps: List<List<(u8, i16)>>,
) {
  pins = edits.pins(truth)
  lines = steps.map(line => line.map(((which, step)) => cue_among(pins, which, step, truth)))
  file = lines.map(cues => cues.map(cue => cue.write(false)).join(" é ")).join("\n")
  found = lines_across_segments(file, trial_among(pins, truth))
  spans = lines.map(line => {
    Set.of(model.cues_among(line, truth.file).map(cue => model.segment_of(cue, truth, pins))).size
      > 1
  })

  expect found.map(it => it.line)
    == List.filled_by(lines.size, i => i + 1).filter(n => spans[n - 1])
  expect found.all(it => points_into(file, it))
}
