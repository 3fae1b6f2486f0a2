// Tries every explanation against the evidence, and puts them in order.
import ./correction { Conversion, Correction, Meeting }
import ./counting
import ./entry { Entry, read_at_guessed_rate, read_entry, spells }
import ./evidence { Evidence }
import ./explanation { Explanation, all_explanations }
import ./fraction { Frames }
import ./label { Label }
import ./sheet { Tolerance }
import ./standard { has_label }

// An explanation that has been pinned at the early cue. `predicted` is where it then puts the late
// cue, and `miss` is how many frames that is after the place where the cue was seen.
pub type Trial {
  pub readonly explanation: Explanation,
  pub readonly correction: Correction,
  pub readonly predicted: Label,
  pub readonly miss: Int,
  pub readonly fits: Bool,
  pub readonly assumed: Size,
  pub readonly is_file_rate_chosen: Bool,
}
  claim @correction.scaling == @explanation.scaling()
  claim 0 <= @correction.file_anchor < @correction.scaling.from.frames_per_day()
  claim 0 <= @correction.picture_anchor < @correction.scaling.to.frames_per_day()

// Returns none if one of the four labels doesn't exist at the explanation's rates.
pub fn trial_of(explanation: Explanation, evidence: Evidence) -> Trial? {
  claim (result is not none)
    == (explanation.file.counting.has(evidence.early.file)
      and explanation.file.counting.has(evidence.late.file)
      and explanation.picture.counting.has(evidence.early.picture)
      and explanation.picture.counting.has(evidence.late.picture))
  claim if result is some(trial) {
    trial.explanation == explanation
      and trial.fits == (trial.miss.abs() <= evidence.allowance(explanation.ratio()))
  }

  claim if result is some(trial) {
    Correction.pinned(explanation.scaling(), evidence.early) == trial.correction
      and miss_at(evidence.late, trial.correction) == trial.miss
  }

  claim if result is some(trial) {
    trial.correction.convert(evidence.late.file)?.label == trial.predicted
      and trial.assumed == evidence.assumptions(explanation).size
      and trial.is_file_rate_chosen == (evidence.file.rate is not none)
  }

  claim if result?.correction.scaling is some(scaling) {
    scaling.from == explanation.file.counting
      and scaling.to == explanation.picture.counting
      and scaling.ratio == explanation.ratio()
  }

  picture = explanation.picture.counting
  correction = try Correction.pinned(explanation.scaling(), evidence.early)
  moved = try correction.convert(evidence.late.file)
  miss = picture.distance(try picture.frame_of(evidence.late.picture), moved.picture_frame)
  fits = miss.abs() <= evidence.allowance(correction.scaling.ratio)
  assumed = evidence.assumptions(explanation).size
  is_file_rate_chosen = evidence.file.rate is not none
  Trial {
    explanation,
    correction,
    predicted: moved.label,
    miss,
    fits,
    assumed,
    is_file_rate_chosen,
  }
}

// Reads a cue that's to be converted, whether it's alone or in a file.
pub fn Trial.read_cue(self, text: Str) -> Entry {
  spec rate = @explanation.file
  claim every label: Label {
    is_skipped = not has_label(:fps_59_94_df, label)
      and (label.frames <= 1 or rate is :fps_59_94_df | :fps_59_94_ndf | :fps_60)
    (result == :accepted(label))
      == (spells(text.trim(), label)
        and has_label(rate, label)
        and (@is_file_rate_chosen or not (text.has(';') and is_skipped)))
  }

  file = @explanation.file
  if @is_file_rate_chosen { read_entry(text, file) } else { read_at_guessed_rate(text, file) }
}

pub fn Trial.convert(self, text: Str) -> Conversion? {
  @correction.convert(try @read_cue(text).label())
}

spec fn miss_at(meeting: Meeting, correction: Correction) -> Int? {
  picture = correction.scaling.to
  predicted = (try correction.convert(meeting.file)).label
  picture.distance(try picture.frame_of(meeting.picture), try picture.frame_of(predicted))
}

// The picture's two cues are exact, and `played` frames apart, and the file has the frame that's on
// screen at each. Time goes in ticks: a frame of the file lasts for the ratio's top, and one of the
// picture for its bottom. The early cue comes `lag` ticks into the file's frame.
pub proof fn true_explanation_fits(
  truth: Explanation,
  evidence: Evidence,
  allowed: Tolerance,
  played: Frames,
  lag: Int,
) {
  spec (file, picture, ratio) = (truth.file.counting, truth.picture.counting, truth.ratio())

  require evidence.tolerance == allowed.frames and 0 <= lag < ratio.top

  claim if file.frame_of(evidence.early.file) is some(first)
      and file.frame_of(evidence.late.file) is some(last)
      and picture.frame_of(evidence.early.picture) is some(start)
      and picture.frame_of(evidence.late.picture) == picture.wrap(start + played)
      and file.distance(first, last) == (lag + played * ratio.bottom).floor_div(ratio.top) {
    trial_of(truth, evidence)?.fits == true
  }

  correction = Correction.pinned(truth.scaling(), evidence.early) else return
  moved = correction.convert(evidence.late.file) else return
  if moved.file_distance != (lag + played * ratio.bottom).floor_div(ratio.top) { return }

  // The file's distance is out by less than one of its frames, which is always allowed.
  prove (moved.file_distance * ratio.top - played * ratio.bottom).abs() < ratio.top
  fraction.error_scales(ratio, moved.file_distance, played)
  fraction.scaling_keeps_order(ratio, 1, evidence.tolerance)
  prove (moved.picture_distance - played).abs() <= evidence.allowance(ratio)
  start = correction.picture_anchor
  counting.no_way_is_shorter(picture, start + played, start + moved.picture_distance)
}

// A miss of one frame may be a slip of the eye, so an assumption counts for as much.
pub fn Trial.score(self) -> Int { @miss.abs() + @assumed }

// Those that fit come first, then those with lower scores, and then those that assume less.
spec fn may_precede(above: Trial, below: Trial) -> Bool {
  if above.fits != below.fits { return above.fits }
  (upper, lower) = (above.miss.abs() + above.assumed, below.miss.abs() + below.assumed)
  upper < lower or (upper == lower and above.assumed <= below.assumed)
}

// Whether the trial is its explanation's own, and that explanation is one to try.
spec fn is_genuine(trial: Trial, evidence: Evidence) -> Bool {
  explanation = trial.explanation
  trial_of(explanation, evidence) == trial
    and (evidence.file.rate else explanation.file) == explanation.file
    and (evidence.picture.rate else explanation.picture) == explanation.picture
    and not explanation.is_redundant()
}

pub fn rank(evidence: Evidence) -> List<Trial> {
  // Nothing that could be tried is left out.
  claim every explanation: Explanation {
    if evidence.allows(explanation)
        and not explanation.is_redundant()
        and trial_of(explanation, evidence) is some(trial) {
      result.has(trial)
    }
  }

  claim every trial in result {
    miss_at(evidence.late, trial.correction) == trial.miss
      and trial.fits == (trial.miss.abs() <= evidence.allowance(trial.correction.scaling.ratio))
  }

  // Those that fit come first, and then those with lower scores.
  claim every i in 1..result.size {
    (above, below) = (result[i - 1], result[i])
    if above.fits == below.fits { above.score() <= below.score() } else { above.fits }
  }

  claim every j, below in result {
    every above in result[..j] { may_precede(above, below) }
  }

  claim every trial in result { is_genuine(trial, evidence) }
  claim result.all_distinct(trial => trial.explanation)

  candidates = all_explanations().filter(it => evidence.allows(it) and not it.is_redundant())
  var trials = candidates.filter_map(explanation => trial_of(explanation, evidence))
  proof trials_are_distinct(candidates, evidence)
  prove trials.all_distinct(trial => trial.explanation)
  trials.sort_by(trial => (not trial.fits, trial.score(), trial.assumed))
  trials
}

proof fn trials_are_distinct(candidates: [Explanation], evidence: Evidence) {
  require candidates.all_distinct(explanation => explanation)

  spec trials = candidates.filter_map(explanation => trial_of(explanation, evidence))
  claim every trial in trials { candidates.has(trial.explanation) }
  claim trials.all_distinct(trial => trial.explanation)

  if candidates.size > 0 {
    trials_are_distinct(candidates[..candidates.size - 1], evidence)
  }
}

// One row of the ranking. `twins` are the explanations that call for the very same correction.
pub data Finding { trial: Trial, twins: List<Explanation> }

pub fn Finding.covers(self, explanation: Explanation) -> Bool {
  @trial.explanation == explanation or @twins.has(explanation)
}

spec fn Finding.has_no_repeats(self) -> Bool {
  not @twins.has(@trial.explanation) and @twins.all_distinct(twin => twin)
}

spec fn is_twin(explanation: Explanation, first: Trial, evidence: Evidence) -> Bool {
  trial = trial_of(explanation, evidence) else return false
  is_genuine(trial, evidence)
    and trial.correction == first.correction
    and trial.predicted == first.predicted
    and trial.miss == first.miss
    and trial.fits == first.fits
    and may_precede(first, trial)
}

// Returns the rows of the ranking.
pub fn diagnose(evidence: Evidence) -> List<Finding> {
  // However many explanations fit, each is named in a row that's marked as fitting.
  claim every explanation: Explanation {
    if evidence.allows(explanation)
        and not explanation.is_redundant()
        and trial_of(explanation, evidence) is some(trial)
        and trial.fits {
      any finding in result { finding.covers(explanation) and finding.trial.fits }
    }
  }

  // Those that are ruled out are listed too.
  claim every trial: Trial {
    if is_genuine(trial, evidence) {
      any finding in result { finding.covers(trial.explanation) }
    }
  }

  // A row shows its first explanation's trial, which holds for each of its twins too.
  claim every finding in result {
    is_genuine(finding.trial, evidence)
      and every twin in finding.twins { is_twin(twin, finding.trial, evidence) }
  }

  // Nothing is listed twice, in one row or in two.
  claim every finding in result { finding.has_no_repeats() }
  claim every j, below in result {
    every above in result[..j] {
      above.trial.correction != below.trial.correction and every explanation: Explanation {
        not (above.covers(explanation) and below.covers(explanation))
      }
    }
  }

  // The rows are in order.
  claim every j, below in result {
    every above in result[..j] { may_precede(above.trial, below.trial) }
  }

  findings = gather(rank(evidence))

  // An explanation has just one correction, so it can't be in two rows.
  prove every finding in findings {
    every explanation: Explanation {
      if finding.covers(explanation) {
        trial_of(explanation, evidence)?.correction == finding.trial.correction
      }
    }
  }

  // Whether an explanation fits follows from its correction.
  prove every finding in findings {
    every explanation: Explanation {
      if finding.covers(explanation) { trial_of(explanation, evidence)?.fits == finding.trial.fits }
    }
  }

  findings
}

// Gathers each set of twins under the one that ranks highest.
fn gather(trials: [Trial]) -> List<Finding> {
  proved require trials.all_distinct(trial => trial.explanation)
  proved require every j, below in trials {
    every above in trials[..j] { may_precede(above, below) }
  }

  claim every trial in trials {
    any finding in result {
      finding.covers(trial.explanation) and finding.trial.correction == trial.correction
    }
  }

  claim every finding in result { trials.has(finding.trial) }
  claim every finding in result { finding.has_no_repeats() and finding.has_twins_from(trials) }
  claim result.all_distinct(finding => finding.trial.correction)
  claim every j, below in result {
    every above in result[..j] { may_precede(above.trial, below.trial) }
  }

  var findings = List<Finding>()
  for done, trial in trials {
    invariant every finding in findings { trials[..done].has(finding.trial) }
    invariant every finding in findings { finding.has_twins_from(trials[..done]) }

    // The rows only name earlier trials, so this one is in none of them yet.
    invariant every finding in findings { finding.has_no_repeats() }

    match findings.find_where(finding => finding.trial.correction == trial.correction) {
      some(at) => findings[at].twins.push(trial.explanation)
      none => findings.push(Finding { trial, twins: [] })
    }
  }

  findings
}

spec fn Finding.has_twins_from(self, trials: [Trial]) -> Bool {
  every twin in @twins {
    any trial in trials {
      trial.explanation == twin
        and trial.correction == @trial.correction
        and may_precede(@trial, trial)
    }
  }
}
