// Tries every explanation against the evidence, and puts them in order.
import ./correction { Correction, Meeting }
import ./evidence { Evidence }
import ./explanation { Explanation, all_explanations }
import ./label { Label }

// An explanation that has been pinned at the early cue. `predicted` is where it then puts the late
// cue, and `miss` is how many frames that is after the place where the cue was seen.
pub data Trial {
  explanation: Explanation,
  correction: Correction,
  predicted: Label,
  miss: Int,
  fits: Bool,
  assumed: Size,
}

// Returns none if one of the four labels doesn't exist at the explanation's rates.
pub fn trial_of(explanation: Explanation, evidence: Evidence) -> Trial? {
  claim (result is not none)
    == (explanation.file.counting.has(evidence.early.file)
      and explanation.file.counting.has(evidence.late.file)
      and explanation.picture.counting.has(evidence.early.picture)
      and explanation.picture.counting.has(evidence.late.picture))
  claim if result is some(trial) {
    trial.explanation == explanation and trial.fits == (trial.miss.abs() <= evidence.tolerance)
  }

  claim if result is some(trial) {
    Correction.pinned(explanation.scaling(), evidence.early) == trial.correction
      and miss_at(evidence.late, trial.correction) == trial.miss
  }

  picture = explanation.picture.counting
  correction = try Correction.pinned(explanation.scaling(), evidence.early)
  moved = try correction.convert(evidence.late.file)
  miss = picture.distance(try picture.frame_of(evidence.late.picture), moved.picture_frame)
  fits = miss.abs() <= evidence.tolerance
  assumed = evidence.assumptions(explanation).size
  Trial { explanation, correction, predicted: moved.label, miss, fits, assumed }
}

spec fn miss_at(meeting: Meeting, correction: Correction) -> Int? {
  picture = correction.scaling.to
  predicted = (try correction.convert(meeting.file)).label
  picture.distance(try picture.frame_of(meeting.picture), try picture.frame_of(predicted))
}

// A miss of one frame may be a slip of the eye, so an assumption counts for as much.
pub fn Trial.score(self) -> Int { @miss.abs() + @assumed }

pub fn rank(evidence: Evidence) -> List<Trial> {
  // Nothing that could be tried is left out.
  claim every explanation: Explanation {
    if evidence.allows(explanation)
        and not explanation.is_redundant()
        and trial_of(explanation, evidence) is some(trial) {
      result.has(trial)
    }
  }

  claim every trial in result {
    miss_at(evidence.late, trial.correction) == trial.miss
      and trial.fits == (trial.miss.abs() <= evidence.tolerance)
  }

  // Those that fit come first, and then those with lower scores.
  claim every i in 1..result.size {
    (above, below) = (result[i - 1], result[i])
    if above.fits == below.fits { above.score() <= below.score() } else { above.fits }
  }

  candidates = all_explanations().filter(it => evidence.allows(it) and not it.is_redundant())
  var trials = candidates.filter_map(explanation => trial_of(explanation, evidence))
  trials.sort_by(trial => (not trial.fits, trial.score(), trial.assumed))
  trials
}

// One row of the ranking. `twins` are the explanations that call for the very same correction.
pub data Finding { trial: Trial, twins: List<Explanation> }

pub fn Finding.covers(self, explanation: Explanation) -> Bool {
  @trial.explanation == explanation or @twins.has(explanation)
}

// Returns the rows of the ranking.
pub fn diagnose(evidence: Evidence) -> List<Finding> {
  // However many explanations fit, each is named in a row that's marked as fitting.
  claim every explanation: Explanation {
    if evidence.allows(explanation)
        and not explanation.is_redundant()
        and trial_of(explanation, evidence) is some(trial)
        and trial.fits {
      any finding in result { finding.covers(explanation) and finding.trial.fits }
    }
  }

  gather(rank(evidence))
}

// Gathers each set of twins under the one that ranks highest.
fn gather(trials: [Trial]) -> List<Finding> {
  claim every trial in trials {
    any finding in result {
      finding.covers(trial.explanation) and finding.trial.correction == trial.correction
    }
  }

  claim every finding in result { trials.has(finding.trial) }

  var findings = List<Finding>()
  for trial in trials {
    match findings.find_where(finding => finding.trial.correction == trial.correction) {
      some(at) => findings[at].twins.push(trial.explanation)
      none => findings.push(Finding { trial, twins: [] })
    }
  }

  findings
}
