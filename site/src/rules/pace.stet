// How fast explanations drift, and how far apart two cues must be to tell their paces apart.
import ./drift { drift_per_hour }
import ./evidence { Evidence }
import ./explanation { Explanation, all_explanations }
import ./rate { Rate }
import ./trial { Trial }

// Paces are either all but equal, or else differ by 0.1% or more, which is over 3 seconds an hour.
const least_real_gap = 1000

// This is in milliseconds an hour.
fn pace(explanation: Explanation) -> Int {
  explanation.picture.milliseconds(drift_per_hour(explanation.scaling()))
}

pub fn is_same_pace(a: Trial, b: Trial) -> Bool {
  (pace(a.explanation) - pace(b.explanation)).abs() < least_real_gap
}

// If so, cues that are farther apart wouldn't choose among them.
pub fn all_share_a_pace(trials: [Trial]) -> Bool {
  trials.all(trial => is_same_pace(trial, trials[0]))
}

pub fn any_share_a_pace(trials: [Trial]) -> Bool {
  trials.any(a => trials.count(b => is_same_pace(a, b)) > 1)
}

// Returns how many minutes apart the cues should be to leave just one pace, or none if there's only
// one.
pub fn minutes_to_separate(trials: [Trial], evidence: Evidence) -> Int? {
  if all_share_a_pace(trials) { return none }

  // An explanation that these cues rule out may still fit the next ones.
  rivals = all_explanations().filter(it => evidence.allows(it)).map(pace)
  paces = trials.map(trial => pace(trial.explanation))
  gaps = paces.flat_map(own => rivals.map(rival => (own - rival).abs()))
  least = gaps.filter(gap => gap >= least_real_gap).min() else panic("two of the trials differ")
  (60 * leeway(evidence)).ceil_div(least)
}

// How many milliseconds of drift could go unnoticed.
fn leeway(evidence: Evidence) -> Int {
  // The tolerance is allowed on both sides of the late cue, in frames that may be the longest.
  tolerated = Rate.fps_23_976.milliseconds(2 * Int(evidence.tolerance))

  // Frame 23 may be anywhere from 0.38 to 0.96 of the way through its second, if the rate is
  // unknown.
  unknown_rates = [evidence.file, evidence.picture].count(clues => clues.rate is none)

  // Drop-frame labels wander a little round the clock, and each cue and allowance is rounded to a
  // frame.
  wander = 300
  tolerated + 600 * unknown_rates + wander
}
