// Tries every explanation against the evidence, and puts them in order.
import ./evidence { Evidence }
import ./explanation { Explanation, all_explanations }
import ./trial { Trial, is_checked, trial_of }

// Those that fit come first, then those with lower scores, and then those that assume less.
spec fn may_precede(above: Trial, below: Trial) -> Bool {
  if above.fits != below.fits { return above.fits }
  (upper, lower) = (above.worst.miss.abs() + above.assumed, below.worst.miss.abs() + below.assumed)
  upper < lower or (upper == lower and above.assumed <= below.assumed)
}

// Whether the trial is its explanation's own, and that explanation is one to try.
spec fn is_genuine(trial: Trial, evidence: Evidence) -> Bool {
  explanation = trial.explanation
  trial_of(explanation, evidence) == trial
    and (evidence.file.rate else explanation.file) == explanation.file
    and (evidence.picture.rate else explanation.picture) == explanation.picture
    and not explanation.is_redundant()
}

pub fn rank(evidence: Evidence) -> List<Trial> {
  // Nothing that could be tried is left out.
  claim every explanation: Explanation {
    if evidence.allows(explanation)
        and not explanation.is_redundant()
        and trial_of(explanation, evidence) is some(trial) {
      result.has(trial)
    }
  }

  claim every trial in result { is_checked(trial, evidence) }

  // Those that fit come first, and then those with lower scores.
  claim every j, below in result {
    every above in result[..j] { may_precede(above, below) }
  }

  claim every trial in result { is_genuine(trial, evidence) }
  claim result.all_distinct(trial => trial.explanation)

  candidates = all_explanations().filter(it => evidence.allows(it) and not it.is_redundant())
  var trials = candidates.filter_map(explanation => trial_of(explanation, evidence))
  proof trials_are_distinct(candidates, evidence)
  prove trials.all_distinct(trial => trial.explanation)
  trials.sort_by(trial => (not trial.fits, trial.score(), trial.assumed))
  trials
}

proof fn trials_are_distinct(candidates: [Explanation], evidence: Evidence) {
  require candidates.all_distinct(explanation => explanation)

  spec trials = candidates.filter_map(explanation => trial_of(explanation, evidence))
  claim every trial in trials { candidates.has(trial.explanation) }
  claim trials.all_distinct(trial => trial.explanation)

  if candidates.size > 0 {
    trials_are_distinct(candidates[..candidates.size - 1], evidence)
  }
}

// One row of the ranking. `twins` are the explanations that call for the very same correction.
pub data Finding { trial: Trial, twins: List<Explanation> }

pub fn Finding.covers(self, explanation: Explanation) -> Bool {
  @trial.explanation == explanation or @twins.has(explanation)
}

spec fn Finding.has_no_repeats(self) -> Bool {
  not @twins.has(@trial.explanation) and @twins.all_distinct(twin => twin)
}

spec fn is_twin(explanation: Explanation, first: Trial, evidence: Evidence) -> Bool {
  trial = trial_of(explanation, evidence) else return false
  is_genuine(trial, evidence)
    and trial.timeline == first.timeline
    and trial.checks == first.checks
    and trial.worst == first.worst
    and trial.fits == first.fits
    and may_precede(first, trial)
}

// Returns the rows of the ranking.
pub fn diagnose(evidence: Evidence) -> List<Finding> {
  // However many explanations fit, each is named in a row that's marked as fitting.
  claim every explanation: Explanation {
    if evidence.allows(explanation)
        and not explanation.is_redundant()
        and trial_of(explanation, evidence) is some(trial)
        and trial.fits {
      any finding in result { finding.covers(explanation) and finding.trial.fits }
    }
  }

  // Those that are ruled out are listed too.
  claim every trial: Trial {
    if is_genuine(trial, evidence) {
      any finding in result { finding.covers(trial.explanation) }
    }
  }

  // A row shows its first explanation's trial, which holds for each of its twins too.
  claim every finding in result {
    is_genuine(finding.trial, evidence)
      and every twin in finding.twins { is_twin(twin, finding.trial, evidence) }
  }

  // Nothing is listed twice, in one row or in two.
  claim every finding in result { finding.has_no_repeats() }
  claim every j, below in result {
    every above in result[..j] {
      above.trial.timeline != below.trial.timeline and every explanation: Explanation {
        not (above.covers(explanation) and below.covers(explanation))
      }
    }
  }

  // The rows are in order.
  claim every j, below in result {
    every above in result[..j] { may_precede(above.trial, below.trial) }
  }

  findings = gather(rank(evidence))

  // An explanation has just one correction, so it can't be in two rows.
  prove every finding in findings {
    every explanation: Explanation {
      if finding.covers(explanation) {
        trial_of(explanation, evidence)?.timeline == finding.trial.timeline
      }
    }
  }

  // Whether an explanation fits follows from its correction.
  prove every finding in findings {
    every explanation: Explanation {
      if finding.covers(explanation) { trial_of(explanation, evidence)?.fits == finding.trial.fits }
    }
  }

  findings
}

// Gathers each set of twins under the one that ranks highest.
fn gather(trials: [Trial]) -> List<Finding> {
  proved require trials.all_distinct(trial => trial.explanation)
  proved require every j, below in trials {
    every above in trials[..j] { may_precede(above, below) }
  }

  claim every trial in trials {
    any finding in result {
      finding.covers(trial.explanation) and finding.trial.timeline == trial.timeline
    }
  }

  claim every finding in result { trials.has(finding.trial) }
  claim every finding in result { finding.has_no_repeats() and finding.has_twins_from(trials) }
  claim result.all_distinct(finding => finding.trial.timeline)
  claim every j, below in result {
    every above in result[..j] { may_precede(above.trial, below.trial) }
  }

  var findings = List<Finding>()
  for done, trial in trials {
    invariant every finding in findings { trials[..done].has(finding.trial) }
    invariant every finding in findings { finding.has_twins_from(trials[..done]) }

    // The rows only name earlier trials, so this one is in none of them yet.
    invariant every finding in findings { finding.has_no_repeats() }

    match findings.find_where(finding => finding.trial.timeline == trial.timeline) {
      some(at) => findings[at].twins.push(trial.explanation)
      none => findings.push(Finding { trial, twins: [] })
    }
  }

  findings
}

spec fn Finding.has_twins_from(self, trials: [Trial]) -> Bool {
  every twin in @twins {
    any trial in trials {
      trial.explanation == twin and trial.timeline == @trial.timeline and may_precede(@trial, trial)
    }
  }
}
