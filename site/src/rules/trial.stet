// Tries one explanation against the evidence.
import ./correction { Correction, Meeting }
import ./evidence { Evidence }
import ./explanation { Explanation }
import ./label { Label }
import ./timeline { Timeline }

// `predicted` is where a segment's late cue is put, and `miss` is how many frames that is after the
// place where the cue was seen.
pub data Check { segment: Size, predicted: Label, miss: Int }

// An explanation that has been pinned at each early cue. It has a check for each late cue, and
// `worst` is the one that it's judged by.
pub type Trial {
  pub readonly explanation: Explanation,
  pub readonly timeline: Timeline,
  pub readonly checks: List<Check?>,
  pub readonly worst: Check,
  pub readonly fits: Bool,
  pub readonly assumed: Size,
  pub readonly is_file_rate_chosen: Bool,
  pub readonly is_picture_rate_chosen: Bool,
}
  claim @timeline.scaling == @explanation.scaling()

// A miss of one frame may be a slip of the eye, so an assumption counts for as much.
pub fn Trial.score(self) -> Int { @worst.miss.abs() + @assumed }

// Returns none if one of the labels doesn't exist at the explanation's rates.
pub fn trial_of(explanation: Explanation, evidence: Evidence) -> Trial? {
  // So a claim about its result, such as that the truth fits, covers every call.
  claim never panics
  claim terminates

  claim (result is not none) == every segment in evidence.segments {
    exists_at(explanation, segment.early)
      and if segment.late is some(late) { exists_at(explanation, late) }
  }

  claim if result is some(trial) {
    trial.explanation == explanation
      and is_checked(trial, evidence)
      and trial.assumed == evidence.assumptions(explanation).size
      and trial.is_file_rate_chosen == (evidence.file.rate is not none)
      and trial.is_picture_rate_chosen == (evidence.picture.rate is not none)
  }

  claim if result?.timeline.scaling is some(scaling) {
    scaling.from == explanation.file.counting
      and scaling.to == explanation.picture.counting
      and scaling.ratio == explanation.ratio()
  }

  timeline = try Timeline.pinned(explanation.scaling(), evidence.pins())
  checks = try checks_of(timeline, evidence)
  worst = largest_miss(checks)
  fits = worst.miss.abs() <= evidence.allowance(timeline.scaling.ratio)
  assumed = evidence.assumptions(explanation).size
  is_file_rate_chosen = evidence.file.rate is not none
  is_picture_rate_chosen = evidence.picture.rate is not none
  Trial {
    explanation,
    timeline,
    checks,
    worst,
    fits,
    assumed,
    is_file_rate_chosen,
    is_picture_rate_chosen,
  }
}

fn checks_of(timeline: Timeline, evidence: Evidence) -> List<Check?>? {
  require timeline.corrections.size == evidence.segments.size
  claim (result is not none) == every segment in evidence.segments {
    if segment.late is some(late) {
      timeline.scaling.from.has(late.file) and timeline.scaling.to.has(late.picture)
    }
  }

  claim if result is some(checks) {
    checks.size == evidence.segments.size and every i, segment in evidence.segments {
      checks[i] == check_at(i, segment.late, timeline.corrections[i])
        and (checks[i] is none) == (segment.late is none)
    }
  }

  picture = timeline.scaling.to
  var checks = List<Check?>()
  for segment, cues in evidence.segments {
    invariant checks.size == segment
    invariant every i, check in checks {
      late = evidence.segments[i].late
      check == check_at(i, late, timeline.corrections[i]) and (check is none) == (late is none)
    }

    if cues.late is some(late) {
      moved = try timeline.corrections[segment].convert(late.file)
      miss = picture.distance(try picture.frame_of(late.picture), moved.picture_frame)
      checks.push(Check { segment, predicted: moved.label, miss })
    } else {
      checks.push(none)
    }
  }

  checks
}

// A tie goes to the earliest segment.
fn largest_miss(checks: [Check?]) -> Check {
  require every i, check in checks {
    if check is some(made) { made.segment == i }
  }

  claim is_worst(result, checks)

  largest = checks.max_by(check => check.map(it => it.miss.abs()) else -1) else none
  largest else panic("some segment has a late cue")
}

pub spec fn exists_at(explanation: Explanation, cue: Meeting) -> Bool {
  explanation.file.counting.has(cue.file) and explanation.picture.counting.has(cue.picture)
}

// Each segment is pinned at its own early cue, and checked at any late one. The trial fits just if
// every miss is allowed.
pub spec fn is_checked(trial: Trial, evidence: Evidence) -> Bool {
  corrections = trial.timeline.corrections
  allowance = evidence.allowance(trial.explanation.ratio())
  corrections.size == evidence.segments.size
    and trial.checks.size == evidence.segments.size
    and (every i, segment in evidence.segments {
      Correction.pinned(trial.explanation.scaling(), segment.early) == corrections[i]
        and trial.checks[i] == check_at(i, segment.late, corrections[i])
    })
    and is_worst(trial.worst, trial.checks)
    and trial.fits == every check in trial.checks {
      if check is some(made) { made.miss.abs() <= allowance }
    }
}

// It's the first of the largest misses.
spec fn is_worst(worst: Check, checks: [Check?]) -> Bool {
  worst.segment < checks.size and checks[worst.segment] == worst and every i, check in checks {
    if check is some(made) {
      made.miss.abs() <= worst.miss.abs()
        and if i < worst.segment { made.miss.abs() < worst.miss.abs() }
    }
  }
}

pub spec fn check_at(segment: Size, late: Meeting?, correction: Correction) -> Check? {
  (meeting, picture) = (try late, correction.scaling.to)
  predicted = (try correction.convert(meeting.file)).label
  miss = picture.distance(try picture.frame_of(meeting.picture), try picture.frame_of(predicted))
  Check { segment, predicted, miss }
}
