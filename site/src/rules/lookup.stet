// Looks up a cue from the file, or a time from the picture, under one row of the ranking.
import ./entry { Entry, read_entry, read_time_under_row, read_under_row, spells }
import ./evidence { Evidence }
import ./explanation { Explanation }
import ./label { Label }
import ./origin { Origin, origin_of }
import ./standard { has_label }
import ./timeline { Placement }
import ./trial { Trial, trial_of }

// Reads a cue that's to be converted, whether it's alone or in a file.
pub fn read_cue(text: Str, trial: Trial) -> Entry {
  spec rate = trial.explanation.file
  claim every label: Label {
    is_skipped = not has_label(:fps_59_94_df, label)
      and (label.frames <= 1 or rate is :fps_59_94_df | :fps_59_94_ndf | :fps_60)
    (result == :accepted(label))
      == (spells(text.trim(), label)
        and has_label(rate, label)
        and (trial.is_file_rate_chosen or not (text.has(';') and is_skipped)))
  }

  read_under_row(text, trial.explanation.file, trial.is_file_rate_chosen)
}

pub fn place_cue(text: Str, trial: Trial) -> Placement? {
  claim if read_cue(text, trial) is :accepted(cue) {
    result is not none and result == trial.timeline.place(cue)
  } else {
    result is none
  }

  trial.timeline.place(try read_cue(text, trial).label())
}

// Reads a time from the picture.
pub fn read_time(text: Str, trial: Trial) -> Entry {
  spec rate = trial.explanation.picture
  claim every label: Label {
    is_early_cue = any it in trial.timeline.corrections {
      rate.counting.frame_of(label) == it.picture_anchor
    }

    is_skipped = not has_label(:fps_59_94_df, label)
      and (label.frames <= 1
        or (rate is :fps_59_94_df | :fps_59_94_ndf | :fps_60 and not is_early_cue))
    (result == :accepted(label))
      == (spells(text.trim(), label)
        and has_label(rate, label)
        and (trial.is_picture_rate_chosen or not (text.has(';') and is_skipped)))
  }

  read_time_under_row(text, trial.explanation.picture, trial.is_picture_rate_chosen, time => {
    trial.timeline.has_early_cue_at(time)
  })
}

pub fn find_time(text: Str, trial: Trial) -> Origin? {
  claim if read_time(text, trial) is :accepted(time) {
    result is not none and result == origin_of(time, trial.timeline)
  } else {
    result is none
  }

  origin_of(try read_time(text, trial).label(), trial.timeline)
}

// Whatever text the form takes for an early cue in the picture, every row finds that cue from it.
pub proof fn typed_early_cue_is_found(
  explanation: Explanation,
  evidence: Evidence,
  at: Size,
  text: Str,
) {
  require at < evidence.segments.size

  spec early = evidence.segments[at].early
  claim if trial_of(explanation, evidence) is some(trial)
      and read_entry(text, evidence.picture.rate) == :accepted(early.picture) {
    find_time(text, trial) == Origin { segment: at, label: early.file }
  }

  origin.each_early_cue_is_found_exactly(explanation.scaling(), evidence.pins(), at)
}
