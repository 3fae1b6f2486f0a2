import ./explanation { Transfer, all_explanations }
import ./helpers { meeting }
import ./model
import ./rate { Rate }

fn scaling(file: Rate, picture: Rate, transfer: Transfer = :same_speed) -> Scaling {
  Explanation { file, picture, transfer }.scaling()
}

expect drift_per_hour(scaling(:fps_29_97_df, :fps_29_97_ndf)) == 108
expect drift_per_hour(scaling(:fps_23_976, :fps_29_97_df)) == -108
expect drift_per_hour(scaling(:fps_25, :fps_29_97_df)) == 0
expect drift_per_hour(scaling(:fps_24, :fps_25, :new_speed)) == 3600

expect lateness(scaling(:fps_25, :fps_25), meeting("00:00:01:00", "23:59:59:20")) == 30
expect lateness(scaling(:fps_24, :fps_60), meeting("01:00:00:12", "01:00:00:31")) == -1

test "skipped labels aren't counted as lateness" {
  expect lateness(scaling(:fps_29_97_df, :fps_29_97_df), meeting("00:01:00;02", "00:00:59;29")) == 1
  expect lateness(scaling(:fps_29_97_ndf, :fps_29_97_df), meeting("00:01:00:00", "00:01:00;02"))
    == 0
}

test "drift leaves out the offset, even one that passes twelve hours" {
  early = meeting("12:59:00:00", "01:00:00:00")
  late = meeting("14:39:00:00", "02:36:00:00")
  expect drift_between(scaling(:fps_24, :fps_25, :new_speed), early, late) == 4 * 60 * 25
}

test "each explanation's hourly drift is the model's" {
  truth = each(all_explanations())
  on_air = model.frames_on_air(model.frames_before(60, truth.file), truth)
  expect drift_per_hour(truth.scaling()) == model.frames_before(60, truth.picture) - on_air
}

test "a caption that's put so many frames late is that late" (
  rate: Rate,
  belongs: u32,
  delay: i16,
) {
  frames = Int(delay) * each(1, 31)
  cue = Meeting {
    file: model.label_of(Int(belongs) + frames, rate),
    picture: model.label_of(belongs, rate),
  }

  expect lateness(scaling(rate, rate), cue) == frames
}

test "between any two rates, a caption is as late as the model finds it" (
  truth: Explanation,
  frames: (u32, u32),
) {
  cue = Meeting {
    file: model.label_of(frames.0, truth.file),
    picture: model.label_of(frames.1, truth.picture),
  }

  shown = model.shown_at(cue.file, truth)
  expect lateness(truth.scaling(), cue) == model.frames_between(cue.picture, shown, truth.picture)
}
