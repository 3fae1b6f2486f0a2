// Puts explanations into words.
import ../rules/evidence { Evidence }
import ../rules/explanation { Explanation }
import ../rules/fraction { Fraction }
import ../rules/label { Label }
import ../rules/rate { Rate }

pub fn rates(explanation: Explanation) -> Text {
  "{explanation.file.title} → {explanation.picture.title}"
}

pub fn cause(explanation: Explanation) -> Text {
  match explanation.mismatch() {
    :offset_only => "a plain offset"
    :counting => "drop-frame mix-up"
    :rate => "same speed"
    :speed => speed_change(explanation.speed())
  }
}

pub fn name(explanation: Explanation) -> Text { "{rates(explanation)}, {cause(explanation)}" }

fn speed_change(speed: Fraction) -> Text {
  percent = 100.0 * F64((speed.top - speed.bottom).abs()) / F64(speed.bottom)
  direction = if speed.top > speed.bottom { "sped up" } else { "slowed down" }
  "{direction} {percent.to_fixed(1)}%"
}

// Says which rates couldn't be tried, since they lack one of the labels.
pub fn untried(evidence: Evidence) -> List<Text> {
  (early, late) = (evidence.early, evidence.late)
  sides = [
    untried_for("file", evidence.file.rate, [early.file, late.file]),
    untried_for("picture", evidence.picture.rate, [early.picture, late.picture]),
  ]

  sides.filter_map(sentence => sentence)
}

fn untried_for(side: Str, given: Rate?, labels: [Label]) -> Text? {
  lacking = Rate.all.filter(rate => labels.any(label => not rate.counting.has(label)))
  if given is not none or lacking.is_empty() { return none }
  titles = lacking.map(rate => rate.title).join(", ")
  "The {side} has a label that doesn't exist at these rates, so they weren't tried: {titles}."
}
