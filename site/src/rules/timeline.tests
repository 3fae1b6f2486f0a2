import ./explanation { Explanation }
import ./helpers { Edits, at, meeting }
import ./model

fn timeline_of(truth: Explanation, pins: [Meeting]) -> Timeline {
  Timeline.pinned(truth.scaling(), pins) else panic("a pin isn't valid")
}

fn episode() -> Timeline {
  timeline_of(Explanation { file: :fps_23_976, picture: :fps_29_97_df, transfer: :same_speed }, [
    meeting("01:00:10:00", "01:00:10;00"),
    meeting("01:12:00:00", "01:14:00;26"),
    meeting("01:30:00:00", "01:31:31;26"),
  ])
}

fn Timeline.landing(self, cue: Label) -> Label? { (try (try @place(cue)).moved).label }

expect [1, 2].map(segment => episode().added_before(segment)) == [3600, -900]

test "a cue moves with its own segment, up to the last frame before a break" {
  expect episode().landing(at("01:11:59:23")) == at("01:12:00;21")
  expect episode().landing(at("01:20:00:02")) == at("01:22:01;13")
}

test "a cue may land on the next early cue, and is cut if it would land after it" {
  expect episode().landing(at("01:29:30:00")) == at("01:31:31;26")
  expect episode().landing(at("01:29:30:01")) is none
  expect episode().landing(at("01:29:59:23")) is none
  expect episode().landing(at("01:30:00:00")) == at("01:31:31;26")
}

test "segments go on across midnight, and a cue before them all belongs to the first" {
  night = timeline_of(Explanation { file: :fps_25, picture: :fps_25, transfer: :same_speed }, [
    meeting("23:50:00:00", "10:00:00:00"),
    meeting("00:02:00:00", "10:15:00:00"),
  ])
  expect night.landing(at("23:49:00:00")) == at("09:59:00:00")
  expect night.landing(at("00:01:00:00")) == at("10:11:00:00")
  expect night.landing(at("00:03:00:00")) == at("10:16:00:00")
}

test "a cut is still a cut when slowing makes it longer than 12 hours" {
  slowed = timeline_of(Explanation { file: :fps_25, picture: :fps_24, transfer: :new_speed }, [
    meeting("00:00:00:00", "00:00:00:00"),
    meeting("11:59:00:00", "00:00:01:00"),
  ])
  expect slowed.added_before(1) == 24 - 719 * 60 * 25
  expect slowed.landing(at("11:58:00:00")) is none
}

test "cues round each early cue, and anywhere else, go where the model puts them" (
  truth: Explanation,
  edits: Edits,
  steps: (i16, u32),
) {
  pins = edits.pins(truth)
  timeline = timeline_of(truth, pins)
  for pin in pins {
    start = model.frame_of(pin.file, truth.file) else panic("the pin is valid")
    for step in [-1, 0, 1, Int(steps.0), Int(steps.1)] {
      cue = model.label_of(start + step, truth.file)
      expect timeline.place(cue)?.segment == model.segment_of(cue, truth, pins)
      expect timeline.landing(cue) == model.convert_among(cue, truth, pins)
    }
  }
}

test "what's added or cut is how far an early cue is from where the previous segment puts it" (
  truth: Explanation,
  edits: Edits,
) {
  pins = edits.pins(truth)
  for segment in 1..pins.size {
    expected =
      model.convert(pins[segment].file, truth, pins[segment - 1]) else panic("the pin is valid")
    expect timeline_of(truth, pins).added_before(segment)
      == model.frames_between(expected, pins[segment].picture, truth.picture)
  }
}
