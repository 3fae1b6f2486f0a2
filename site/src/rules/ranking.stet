// Tries every explanation against the evidence, and puts them in order.
import ./correction { Conversion, Correction, Meeting }
import ./counting
import ./entry { Entry, read_at_guessed_rate, read_entry, spells }
import ./evidence { Evidence, Segment }
import ./explanation { Explanation, Scaling, all_explanations }
import ./fraction { Frames }
import ./label { Label }
import ./origin { Origin, origin_of }
import ./sheet { Tolerance }
import ./standard { has_label }
import ./timeline { Placement, Timeline }

// `predicted` is where a segment's late cue is put, and `miss` is how many frames that is after the
// place where the cue was seen.
pub data Check { segment: Size, predicted: Label, miss: Int }

// An explanation that has been pinned at each early cue. It has a check for each late cue, and
// `worst` is the one that it's judged by.
pub type Trial {
  pub readonly explanation: Explanation,
  pub readonly timeline: Timeline,
  pub readonly checks: List<Check?>,
  pub readonly worst: Check,
  pub readonly fits: Bool,
  pub readonly assumed: Size,
  pub readonly is_file_rate_chosen: Bool,
  pub readonly is_picture_rate_chosen: Bool,
}
  claim @timeline.scaling == @explanation.scaling()

// Returns none if one of the labels doesn't exist at the explanation's rates.
pub fn trial_of(explanation: Explanation, evidence: Evidence) -> Trial? {
  // So a claim about its result, such as that the truth fits, covers every call.
  claim never panics
  claim terminates

  claim (result is not none) == every segment in evidence.segments {
    exists_at(explanation, segment.early)
      and if segment.late is some(late) { exists_at(explanation, late) }
  }

  claim if result is some(trial) {
    trial.explanation == explanation
      and is_checked(trial, evidence)
      and trial.assumed == evidence.assumptions(explanation).size
      and trial.is_file_rate_chosen == (evidence.file.rate is not none)
      and trial.is_picture_rate_chosen == (evidence.picture.rate is not none)
  }

  claim if result?.timeline.scaling is some(scaling) {
    scaling.from == explanation.file.counting
      and scaling.to == explanation.picture.counting
      and scaling.ratio == explanation.ratio()
  }

  timeline = try Timeline.pinned(explanation.scaling(), evidence.pins())
  checks = try checks_of(timeline, evidence)
  worst = largest_miss(checks)
  fits = worst.miss.abs() <= evidence.allowance(timeline.scaling.ratio)
  assumed = evidence.assumptions(explanation).size
  is_file_rate_chosen = evidence.file.rate is not none
  is_picture_rate_chosen = evidence.picture.rate is not none
  Trial {
    explanation,
    timeline,
    checks,
    worst,
    fits,
    assumed,
    is_file_rate_chosen,
    is_picture_rate_chosen,
  }
}

fn checks_of(timeline: Timeline, evidence: Evidence) -> List<Check?>? {
  require timeline.corrections.size == evidence.segments.size
  claim (result is not none) == every segment in evidence.segments {
    if segment.late is some(late) {
      timeline.scaling.from.has(late.file) and timeline.scaling.to.has(late.picture)
    }
  }

  claim if result is some(checks) {
    checks.size == evidence.segments.size and every i, segment in evidence.segments {
      checks[i] == check_at(i, segment.late, timeline.corrections[i])
        and (checks[i] is none) == (segment.late is none)
    }
  }

  picture = timeline.scaling.to
  var checks = List<Check?>()
  for segment, cues in evidence.segments {
    invariant checks.size == segment
    invariant every i, check in checks {
      late = evidence.segments[i].late
      check == check_at(i, late, timeline.corrections[i]) and (check is none) == (late is none)
    }

    if cues.late is some(late) {
      moved = try timeline.corrections[segment].convert(late.file)
      miss = picture.distance(try picture.frame_of(late.picture), moved.picture_frame)
      checks.push(Check { segment, predicted: moved.label, miss })
    } else {
      checks.push(none)
    }
  }

  checks
}

// A tie goes to the earliest segment.
fn largest_miss(checks: [Check?]) -> Check {
  require every i, check in checks {
    if check is some(made) { made.segment == i }
  }

  claim is_worst(result, checks)

  largest = checks.max_by(check => check.map(it => it.miss.abs()) else -1) else none
  largest else panic("some segment has a late cue")
}

spec fn exists_at(explanation: Explanation, cue: Meeting) -> Bool {
  explanation.file.counting.has(cue.file) and explanation.picture.counting.has(cue.picture)
}

// Each segment is pinned at its own early cue, and checked at any late one. The trial fits just if
// every miss is allowed.
spec fn is_checked(trial: Trial, evidence: Evidence) -> Bool {
  corrections = trial.timeline.corrections
  allowance = evidence.allowance(trial.explanation.ratio())
  corrections.size == evidence.segments.size
    and trial.checks.size == evidence.segments.size
    and (every i, segment in evidence.segments {
      Correction.pinned(trial.explanation.scaling(), segment.early) == corrections[i]
        and trial.checks[i] == check_at(i, segment.late, corrections[i])
    })
    and is_worst(trial.worst, trial.checks)
    and trial.fits == every check in trial.checks {
      if check is some(made) { made.miss.abs() <= allowance }
    }
}

// It's the first of the largest misses.
spec fn is_worst(worst: Check, checks: [Check?]) -> Bool {
  worst.segment < checks.size and checks[worst.segment] == worst and every i, check in checks {
    if check is some(made) {
      made.miss.abs() <= worst.miss.abs()
        and if i < worst.segment { made.miss.abs() < worst.miss.abs() }
    }
  }
}

spec fn check_at(segment: Size, late: Meeting?, correction: Correction) -> Check? {
  (meeting, picture) = (try late, correction.scaling.to)
  predicted = (try correction.convert(meeting.file)).label
  miss = picture.distance(try picture.frame_of(meeting.picture), try picture.frame_of(predicted))
  Check { segment, predicted, miss }
}

// Reads a cue that's to be converted, whether it's alone or in a file.
pub fn Trial.read_cue(self, text: Str) -> Entry {
  spec rate = @explanation.file
  claim every label: Label {
    is_skipped = not has_label(:fps_59_94_df, label)
      and (label.frames <= 1 or rate is :fps_59_94_df | :fps_59_94_ndf | :fps_60)
    (result == :accepted(label))
      == (spells(text.trim(), label)
        and has_label(rate, label)
        and (@is_file_rate_chosen or not (text.has(';') and is_skipped)))
  }

  file = @explanation.file
  if @is_file_rate_chosen { read_entry(text, file) } else { read_at_guessed_rate(text, file) }
}

pub fn Trial.place(self, text: Str) -> Placement? {
  claim if @read_cue(text) is :accepted(cue) {
    result is not none and result == @timeline.place(cue)
  } else {
    result is none
  }

  @timeline.place(try @read_cue(text).label())
}

// Reads a time from the picture.
pub fn Trial.read_time(self, text: Str) -> Entry {
  spec rate = @explanation.picture
  claim every label: Label {
    is_early_cue = any it in @timeline.corrections {
      rate.counting.frame_of(label) == it.picture_anchor
    }

    is_skipped = not has_label(:fps_59_94_df, label)
      and (label.frames <= 1
        or (rate is :fps_59_94_df | :fps_59_94_ndf | :fps_60 and not is_early_cue))
    (result == :accepted(label))
      == (spells(text.trim(), label)
        and has_label(rate, label)
        and (@is_picture_rate_chosen or not (text.has(';') and is_skipped)))
  }

  picture = @explanation.picture
  if @is_picture_rate_chosen { return read_entry(text, picture) }

  // The form can take an early cue such as 01:31:00;02, which a guess of 59.94 or 60 would refuse.
  if read_entry(text, none) is :accepted(time) and @timeline.has_early_cue_at(time) {
    return :accepted(time)
  }

  read_at_guessed_rate(text, picture)
}

pub fn Trial.find(self, text: Str) -> Origin? {
  claim if @read_time(text) is :accepted(time) {
    result is not none and result == origin_of(time, @timeline)
  } else {
    result is none
  }

  origin_of(try @read_time(text).label(), @timeline)
}

// Whatever text the form takes for an early cue in the picture, every row finds that cue from it.
pub proof fn typed_early_cue_is_found(
  explanation: Explanation,
  evidence: Evidence,
  at: Size,
  text: Str,
) {
  require at < evidence.segments.size

  spec early = evidence.segments[at].early
  claim if trial_of(explanation, evidence) is some(trial)
      and read_entry(text, evidence.picture.rate) == :accepted(early.picture) {
    trial.find(text) == Origin { segment: at, label: early.file }
  }

  origin.each_early_cue_is_found_exactly(explanation.scaling(), evidence.pins(), at)
}

// The picture's two cues are exact, and `played` frames apart, and the file has the frame that's on
// screen at each. Time goes in ticks: a frame of the file lasts for the ratio's top, and one of the
// picture for its bottom. The early cue comes `lag` ticks into the file's frame.
spec fn is_exact(segment: Segment, truth: Explanation, played: Frames, lag: Int) -> Bool {
  (file, picture, ratio) = (truth.file.counting, truth.picture.counting, truth.ratio())
  late = segment.late else return exists_at(truth, segment.early)
  0 <= lag < ratio.top
    and file.frame_of(segment.early.file) is some(first)
    and file.frame_of(late.file) is some(last)
    and picture.frame_of(segment.early.picture) is some(start)
    and picture.frame_of(late.picture) == picture.wrap(start + played)
    and file.distance(first, last) == (lag + played * ratio.bottom).floor_div(ratio.top)
}

// Each segment has its own `played` and its own lag, whatever was added or cut between them.
pub proof fn true_explanation_fits(
  truth: Explanation,
  evidence: Evidence,
  allowed: Tolerance,
  played: [Frames],
  lags: [Int],
) {
  require evidence.tolerance == allowed.frames
  require played.size == evidence.segments.size and lags.size == evidence.segments.size
  require every i, segment in evidence.segments { is_exact(segment, truth, played[i], lags[i]) }
  claim trial_of(truth, evidence)?.fits == true

  prove every i, segment in evidence.segments {
    if Correction.pinned(truth.scaling(), segment.early) is some(correction)
        and check_at(i, segment.late, correction) is some(check) {
      check.miss.abs() <= evidence.allowance(truth.ratio())
    }
  } by {
    exact_cues_are_allowed(truth, evidence, i, played[i], lags[i])
  }
}

proof fn exact_cues_are_allowed(
  truth: Explanation,
  evidence: Evidence,
  at: Size,
  played: Frames,
  lag: Int,
) {
  require evidence.tolerance >= 1 and at < evidence.segments.size

  spec (segment, ratio) = (evidence.segments[at], truth.ratio())

  require is_exact(segment, truth, played, lag)

  claim if Correction.pinned(truth.scaling(), segment.early) is some(correction)
      and check_at(at, segment.late, correction) is some(check) {
    check.miss.abs() <= evidence.allowance(ratio)
  }

  correction = Correction.pinned(truth.scaling(), segment.early) else return
  late = segment.late else return
  moved = correction.convert(late.file) else return

  // The file's distance is out by less than one of its frames, which is always allowed.
  prove (moved.file_distance * ratio.top - played * ratio.bottom).abs() < ratio.top
  fraction.error_scales(ratio, moved.file_distance, played)
  fraction.scaling_keeps_order(ratio, 1, evidence.tolerance)

  // So the picture's distance is within the allowance, and going round the clock can't add to that.
  prove (moved.picture_distance - played).abs() <= evidence.allowance(ratio)
  start = correction.picture_anchor
  counting.no_way_is_shorter(truth.picture.counting, start + played, start + moved.picture_distance)
}

// A miss of one frame may be a slip of the eye, so an assumption counts for as much.
pub fn Trial.score(self) -> Int { @worst.miss.abs() + @assumed }

// Those that fit come first, then those with lower scores, and then those that assume less.
spec fn may_precede(above: Trial, below: Trial) -> Bool {
  if above.fits != below.fits { return above.fits }
  (upper, lower) = (above.worst.miss.abs() + above.assumed, below.worst.miss.abs() + below.assumed)
  upper < lower or (upper == lower and above.assumed <= below.assumed)
}

// Whether the trial is its explanation's own, and that explanation is one to try.
spec fn is_genuine(trial: Trial, evidence: Evidence) -> Bool {
  explanation = trial.explanation
  trial_of(explanation, evidence) == trial
    and (evidence.file.rate else explanation.file) == explanation.file
    and (evidence.picture.rate else explanation.picture) == explanation.picture
    and not explanation.is_redundant()
}

pub fn rank(evidence: Evidence) -> List<Trial> {
  // Nothing that could be tried is left out.
  claim every explanation: Explanation {
    if evidence.allows(explanation)
        and not explanation.is_redundant()
        and trial_of(explanation, evidence) is some(trial) {
      result.has(trial)
    }
  }

  claim every trial in result { is_checked(trial, evidence) }

  // Those that fit come first, and then those with lower scores.
  claim every i in 1..result.size {
    (above, below) = (result[i - 1], result[i])
    if above.fits == below.fits { above.score() <= below.score() } else { above.fits }
  }

  claim every j, below in result {
    every above in result[..j] { may_precede(above, below) }
  }

  claim every trial in result { is_genuine(trial, evidence) }
  claim result.all_distinct(trial => trial.explanation)

  candidates = all_explanations().filter(it => evidence.allows(it) and not it.is_redundant())
  var trials = candidates.filter_map(explanation => trial_of(explanation, evidence))
  proof trials_are_distinct(candidates, evidence)
  prove trials.all_distinct(trial => trial.explanation)
  trials.sort_by(trial => (not trial.fits, trial.score(), trial.assumed))
  trials
}

proof fn trials_are_distinct(candidates: [Explanation], evidence: Evidence) {
  require candidates.all_distinct(explanation => explanation)

  spec trials = candidates.filter_map(explanation => trial_of(explanation, evidence))
  claim every trial in trials { candidates.has(trial.explanation) }
  claim trials.all_distinct(trial => trial.explanation)

  if candidates.size > 0 {
    trials_are_distinct(candidates[..candidates.size - 1], evidence)
  }
}

// One row of the ranking. `twins` are the explanations that call for the very same correction.
pub data Finding { trial: Trial, twins: List<Explanation> }

pub fn Finding.covers(self, explanation: Explanation) -> Bool {
  @trial.explanation == explanation or @twins.has(explanation)
}

spec fn Finding.has_no_repeats(self) -> Bool {
  not @twins.has(@trial.explanation) and @twins.all_distinct(twin => twin)
}

spec fn is_twin(explanation: Explanation, first: Trial, evidence: Evidence) -> Bool {
  trial = trial_of(explanation, evidence) else return false
  is_genuine(trial, evidence)
    and trial.timeline == first.timeline
    and trial.checks == first.checks
    and trial.worst == first.worst
    and trial.fits == first.fits
    and may_precede(first, trial)
}

// Returns the rows of the ranking.
pub fn diagnose(evidence: Evidence) -> List<Finding> {
  // However many explanations fit, each is named in a row that's marked as fitting.
  claim every explanation: Explanation {
    if evidence.allows(explanation)
        and not explanation.is_redundant()
        and trial_of(explanation, evidence) is some(trial)
        and trial.fits {
      any finding in result { finding.covers(explanation) and finding.trial.fits }
    }
  }

  // Those that are ruled out are listed too.
  claim every trial: Trial {
    if is_genuine(trial, evidence) {
      any finding in result { finding.covers(trial.explanation) }
    }
  }

  // A row shows its first explanation's trial, which holds for each of its twins too.
  claim every finding in result {
    is_genuine(finding.trial, evidence)
      and every twin in finding.twins { is_twin(twin, finding.trial, evidence) }
  }

  // Nothing is listed twice, in one row or in two.
  claim every finding in result { finding.has_no_repeats() }
  claim every j, below in result {
    every above in result[..j] {
      above.trial.timeline != below.trial.timeline and every explanation: Explanation {
        not (above.covers(explanation) and below.covers(explanation))
      }
    }
  }

  // The rows are in order.
  claim every j, below in result {
    every above in result[..j] { may_precede(above.trial, below.trial) }
  }

  findings = gather(rank(evidence))

  // An explanation has just one correction, so it can't be in two rows.
  prove every finding in findings {
    every explanation: Explanation {
      if finding.covers(explanation) {
        trial_of(explanation, evidence)?.timeline == finding.trial.timeline
      }
    }
  }

  // Whether an explanation fits follows from its correction.
  prove every finding in findings {
    every explanation: Explanation {
      if finding.covers(explanation) { trial_of(explanation, evidence)?.fits == finding.trial.fits }
    }
  }

  findings
}

// Gathers each set of twins under the one that ranks highest.
fn gather(trials: [Trial]) -> List<Finding> {
  proved require trials.all_distinct(trial => trial.explanation)
  proved require every j, below in trials {
    every above in trials[..j] { may_precede(above, below) }
  }

  claim every trial in trials {
    any finding in result {
      finding.covers(trial.explanation) and finding.trial.timeline == trial.timeline
    }
  }

  claim every finding in result { trials.has(finding.trial) }
  claim every finding in result { finding.has_no_repeats() and finding.has_twins_from(trials) }
  claim result.all_distinct(finding => finding.trial.timeline)
  claim every j, below in result {
    every above in result[..j] { may_precede(above.trial, below.trial) }
  }

  var findings = List<Finding>()
  for done, trial in trials {
    invariant every finding in findings { trials[..done].has(finding.trial) }
    invariant every finding in findings { finding.has_twins_from(trials[..done]) }

    // The rows only name earlier trials, so this one is in none of them yet.
    invariant every finding in findings { finding.has_no_repeats() }

    match findings.find_where(finding => finding.trial.timeline == trial.timeline) {
      some(at) => findings[at].twins.push(trial.explanation)
      none => findings.push(Finding { trial, twins: [] })
    }
  }

  findings
}

spec fn Finding.has_twins_from(self, trials: [Trial]) -> Bool {
  every twin in @twins {
    any trial in trials {
      trial.explanation == twin and trial.timeline == @trial.timeline and may_precede(@trial, trial)
    }
  }
}
