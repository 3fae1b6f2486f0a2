// Puts explanations into words.
import ../rules/evidence { Evidence }
import ../rules/explanation { Explanation }
import ../rules/fraction { Fraction }
import ../rules/label { Label }
import ../rules/pace { any_share_a_pace, minutes_to_separate }
import ../rules/rate { Rate }
import ../rules/trial { Trial }
import ./amounts

pub fn rates(explanation: Explanation) -> Text {
  "{explanation.file.title} → {explanation.picture.title}"
}

pub fn cause(explanation: Explanation) -> Text {
  match explanation.mismatch() {
    :offset_only => "a plain offset"
    :counting => "drop-frame mix-up"
    :rate => "same speed"
    :speed => speed_change(explanation.speed())
  }
}

pub fn name(explanation: Explanation) -> Text { "{rates(explanation)}, {cause(explanation)}" }

pub fn headline(explanation: Explanation) -> Text {
  (file, picture) = (explanation.file, explanation.picture)
  match explanation.mismatch() {
    :offset_only => "Both run at {file.title}, so nothing drifts."
    :counting if file.counting.is_drop_frame() =>
      "The file counts in drop-frame, and the picture doesn't."
    :counting => "The picture counts in drop-frame, and the file doesn't."
    :rate => "The file was timed at {file.title}, and the picture runs at {picture.title}."
    :speed => "The program was {speed_change(explanation.speed())} on its way from {file.title} to {picture.title}."
  }
}

pub fn story(trial: Trial) -> Text {
  explanation = trial.explanation
  cues = if trial.timeline.has_several() { "every cue in a segment" } else { "every cue" }
  file = explanation.file.per_second().write()
  picture = explanation.picture.per_second().write()
  both = "The file runs at exactly {file} frames a second, and the picture at {picture}."
  skips = max(explanation.file.counting.skips, explanation.picture.counting.skips)
  match explanation.mismatch() {
    :offset_only => "Both show exactly {file} frames a second, and count them alike. Any offset is the same for {cues}."
    :counting => "Both show exactly {file} frames a second. To keep pace with the clock, drop-frame skips {skips} labels in nine minutes of every ten. The frames are the same, but their names slide apart."
    :rate => "{both} {compare_clocks(explanation)}"
    :speed => "{both} The same images now go by at {explanation.speed().write()} of the speed that the captions were timed to."
  }
}

fn compare_clocks(explanation: Explanation) -> Str {
  match (explanation.file.labels_run_slow(), explanation.picture.labels_run_slow()) {
    (true, false) => "The picture's timecode keeps up with the clock, and the file's is 0.1% slow."
    (false, true) => "The file's timecode keeps up with the clock, and the picture's is 0.1% slow."
    else => "Their timecodes keep pace, but the frames within each second have to be renumbered."
  }
}

pub fn twins(others: [Explanation]) -> Text {
  "Same correction as {others.map(other => name(other)).join("; ")}."
}

pub fn largest_miss(trial: Trial) -> Text {
  which = if trial.timeline.has_several() { " in segment {trial.worst.segment + 1}" } else { "" }
  "{amounts.miss(trial.worst.miss)}{which}"
}

// Returns none unless the trial fits only because the file's frames are the coarser.
pub fn larger_allowance(trial: Trial, evidence: Evidence) -> Text? {
  if not trial.fits or trial.worst.miss.abs() <= evidence.tolerance { return none }
  allowance = evidence.allowance(trial.timeline.scaling.ratio)
  "Fits only by the larger allowance: {allowance} picture frames, for {amounts.frames(evidence.tolerance)} of the file."
}

fn speed_change(speed: Fraction) -> Text {
  percent = 100.0 * F64((speed.top - speed.bottom).abs()) / F64(speed.bottom)
  direction = if speed.top > speed.bottom { "sped up" } else { "slowed down" }
  "{direction} {percent.to_fixed(1)}%"
}

// Says what would help to choose among several explanations that fit.
pub fn advice(fitting: [Trial], evidence: Evidence) -> Text {
  minutes = minutes_to_separate(fitting, evidence)
    else return "They all drift at the same pace, so more distance won't help. Find out both frame rates, or try cues whose last two digits are far apart."

  which = if evidence.has_several() { " in the segment where they're farthest" } else { "" }
  apart = "The cues are only {amounts.seconds(evidence.span())} apart{which}."
  needed = "Cues {minutes} min or more apart would show how fast the captions really drift."
  rest = if any_share_a_pace(fitting) {
    " Knowing both frame rates would settle the rest."
  } else {
    ""
  }

  "{apart} {needed}{rest}"
}

// Says which rates couldn't be tried, since they lack one of the labels.
pub fn untried(evidence: Evidence) -> List<Text> {
  cues = evidence.cues()
  sides = [
    untried_for("file", evidence.file.rate, cues.map(cue => cue.file)),
    untried_for("picture", evidence.picture.rate, cues.map(cue => cue.picture)),
  ]

  sides.filter_map(sentence => sentence)
}

fn untried_for(side: Str, given: Rate?, labels: [Label]) -> Text? {
  lacking = Rate.all.filter(rate => labels.any(label => not rate.counting.has(label)))
  if given is not none or lacking.is_empty() { return none }
  titles = lacking.map(rate => rate.title).join(", ")
  "The {side} has a label that doesn't exist at these rates, so they weren't tried: {titles}."
}
