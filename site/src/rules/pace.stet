// How fast explanations drift, and how far apart two cues must be to tell their paces apart.
import ./drift { drift_per_hour }
import ./evidence { Evidence }
import ./ranking { Trial }
import ./rate { Rate }

// This is in milliseconds an hour.
fn pace(trial: Trial) -> Int {
  trial.explanation.picture.milliseconds(drift_per_hour(trial.correction.scaling))
}

fn pace_gap(a: Trial, b: Trial) -> Int { (pace(a) - pace(b)).abs() }

// Paces are either all but equal, or else differ by 0.1% or more, which is over 3 seconds an hour.
pub fn is_same_pace(a: Trial, b: Trial) -> Bool { pace_gap(a, b) < 1000 }

pub fn any_share_a_pace(trials: [Trial]) -> Bool {
  trials.any(a => trials.count(b => is_same_pace(a, b)) > 1)
}

// Returns how many minutes apart the cues should be to leave just one pace, or none if there's only
// one.
pub fn minutes_to_separate(trials: [Trial], evidence: Evidence) -> Int? {
  gaps = trials.flat_map(a => trials.filter(b => not is_same_pace(a, b)).map(b => pace_gap(a, b)))
  (60 * leeway(evidence)).ceil_div(try gaps.min())
}

// How many milliseconds of drift could go unnoticed.
fn leeway(evidence: Evidence) -> Int {
  // The tolerance is allowed on both sides of the late cue.
  tolerated = Rate.fps_23_976.milliseconds(2 * Int(evidence.tolerance))

  // Frame 23 may be anywhere from 0.38 to 0.96 of the way through its second, if the rate is
  // unknown.
  unknown_rates = [evidence.file, evidence.picture].count(clues => clues.rate is none)

  // Drop-frame labels wander a little round the clock, and each cue is rounded to a frame.
  wander = 300
  tolerated + 600 * unknown_rates + wander
}
