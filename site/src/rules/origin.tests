import ./correction { Meeting }
import ./explanation { Explanation }
import ./helpers { Edits, at, episode, meeting, seen, trial_among }
import ./model

const pulldown = Explanation { file: :fps_23_976, picture: :fps_29_97_df, transfer: :same_speed }
const doubled = Explanation { file: :fps_25, picture: :fps_50, transfer: :same_speed }

fn found(time: Str, truth: Explanation, pins: [Meeting]) -> Label? {
  origin_of(at(time), trial_among(pins, truth).timeline)?.label
}

test "a time in an added break has no place in the file, from its first frame to its last" {
  pins = seen(episode, none).pins()
  expect found("01:12:00;21", pulldown, pins) == at("01:11:59:23")
  expect found(each("01:12:00;22", "01:13:00;02", "01:14:00;25"), pulldown, pins) is none
  expect found("01:14:00;26", pulldown, pins) == at("01:12:00:00")
}

test "the last frame before a break is rounded like any other, even on to the next early cue" {
  (next, answer) = each(("10:10:00:00", some(at("10:10:00:00"))), ("10:12:00:00", none))
  pins = [meeting("10:00:00:00", "10:00:00:00"), meeting("10:10:00:00", next)]
  expect found("10:09:59:48", doubled, pins) == at("10:09:59:24")
  expect found("10:09:59:49", doubled, pins) == at("10:10:00:00")
  expect found("10:10:00:00", doubled, pins) == answer
}

test "an early cue is found, though its segment is too short to fill a frame of the picture" {
  thinned = Explanation { file: :fps_60, picture: :fps_24, transfer: :same_speed }
  pins = [meeting("10:00:00:00", "10:00:00:00"), meeting("10:00:00:01", "10:02:00:00")]
  expect found("10:00:00:00", thinned, pins) == at("10:00:00:00")
  expect found("10:00:00:01", thinned, pins) is none
}

test "the 12 hours are the picture's, and go from the first early cue" {
  sped_up = Explanation { file: :fps_24, picture: :fps_25, transfer: :new_speed }
  pins = [meeting("00:00:00:00", "00:00:00:00"), meeting("02:00:00:00", "01:00:00:00")]
  expect found("12:00:00:00", sped_up, pins) == at("13:27:30:00")
  expect found("12:00:00:01", sped_up, pins) == at("11:30:00:01")
}

test "times round each early cue and each break, and anywhere else, go where the model puts them" (
  truth: Explanation,
  edits: Edits,
  steps: (i16, u32),
) {
  pins = edits.pins(truth)
  timeline = trial_among(pins, truth).timeline
  for i, pin in pins {
    expect origin_of(pin.picture, timeline) == Origin { segment: i, label: pin.file }

    start = model.frame_of(pin.picture, truth.picture) else panic("the pin is valid")
    added = if i == 0 { 0 } else { timeline.added_before(i) }
    for step in [-added - 1, -added, -added + 1, -1, 1, Int(steps.0), Int(steps.1)] {
      time = model.label_of(start + step, truth.picture)
      origin = origin_of(time, timeline) else panic("the time is valid")
      expect origin.segment == model.segment_on_air(time, truth, pins)
      expect origin.label == model.find_among(time, truth, pins)
    }
  }
}

test "an answer that's converted again is out by less than half a frame of each side" (
  truth: Explanation,
  edits: Edits,
  step: i16,
) {
  pins = edits.pins(truth)
  timeline = trial_among(pins, truth).timeline
  for pin in pins {
    start = model.frame_of(pin.picture, truth.picture) else panic("the pin is valid")
    time = model.label_of(start + step, truth.picture)
    origin = origin_of(time, timeline) else panic("the time is valid")
    cue = origin.label else continue

    // It may be rounded on to the next early cue, which is shown after any break.
    if pins.get(origin.segment + 1)?.file == cue { continue }
    landed = timeline.place(cue)?.moved?.label else panic("the answer was cut")
    miss = model.frames_between(time, landed, truth.picture) else panic("both are valid")
    file_frame = model.seconds_on_air(1, truth) * model.fps(truth.picture)
    expect F64(miss.abs()) < file_frame / 2.0 + 0.499
  }
}
