// Writes out the working of a conversion, so that it can be checked with a pencil. Each
// `proved require` is the sum that its function writes, so no sum can be given numbers that belie
// it.
import ../rules/correction { Conversion, Correction }
import ../rules/counting { Counting, skipping_minutes }
import ../rules/explanation { Explanation, half_a_day_scales_to_under_a_day }
import ../rules/fraction { Fraction, Frames }
import ../rules/label { Label }
import ../rules/trial { Trial }

pub data Step { title: Text, lines: List<Text> }

pub fn steps(trial: Trial, cue: Label) -> List<Step> {
  claim result.is_empty() == (trial.timeline.place(cue)?.moved is none)

  placed = trial.timeline.place(cue) else return []
  moved = placed.moved else return []
  (explanation, correction) = (trial.explanation, trial.timeline.corrections[placed.segment])
  proof half_a_day_scales_to_under_a_day(explanation, moved.file_distance)
  (from, to) = (correction.scaling.from, correction.scaling.to)
  prove correction.convert(cue) == moved and correction.scaling == explanation.scaling()
  prove 0 <= correction.picture_anchor < to.frames_per_day()
  prove moved.picture_distance.abs() < to.frames_per_day()
  prove moved.picture_frame == to.wrap(correction.picture_anchor + moved.picture_distance)
  proof distance_is_a_difference(from, correction.file_anchor, moved.file_frame)
  proof scaling_rounds(correction.scaling.ratio, moved.file_distance)
  (measuring, adding) = if trial.timeline.has_several() {
    pin = "segment {placed.segment + 1}'s early cue"
    ("Measure from {pin}", "Add that cue in the picture")
  } else {
    ("Measure from the early cue", "Add the picture's early cue")
  }

  [
    Step { title: "Count the file's frames", lines: counted(from, moved.cue, moved.file_frame) },
    Step { title: measuring, lines: measured(correction, moved) },
    Step {
      title: "Scale to the picture",
      lines: [ratio_source(explanation), scaled(correction, moved)],
    },
    Step { title: adding, lines: added(correction, moved) },
    Step { title: "Label that frame", lines: labeled(to, moved.picture_frame, moved.label) },
  ]
}

fn counted(counting: Counting, label: Label, frame: Int) -> List<Text> {
  proved require position(counting, label) - counting.skips * skipping_minutes(label) == frame

  first =
    "{counting.write(label)} is {in_seconds(counting, label)} = {number(position(counting, label))}"
  if not counting.is_drop_frame() { return [first] }
  [first, "less {skipped_labels(counting, label)} = {number(frame)}"]
}

fn measured(correction: Correction, moved: Conversion) -> List<Text> {
  proved require is_same_or_a_day_off(
    moved.file_frame - correction.file_anchor,
    moved.file_distance,
    correction.scaling.from,
  )

  sum = "{number(moved.file_frame)} − {number(correction.file_anchor)}"
  round_midnight(sum, moved.file_frame - correction.file_anchor, moved.file_distance)
}

fn ratio_source(explanation: Explanation) -> Text {
  (file, picture) = (explanation.file.per_second(), explanation.picture.per_second())
  ratio = explanation.ratio()
  match explanation.transfer {
    :same_speed => "{picture.write()} fps ÷ {file.write()} fps = {ratio.write()}"
    :new_speed if ratio.is_one() => "each frame is shown once, at the new speed"
    :new_speed => "the picture has {ratio.top} for every {ratio.bottom} of the file's frames"
  }
}

fn scaled(correction: Correction, moved: Conversion) -> Text {
  proved require rounds_to(moved.file_distance, correction.scaling.ratio, moved.picture_distance)

  ratio = correction.scaling.ratio
  (sum, answer) =
    ("{number(moved.file_distance)} × {ratio.write()}", number(moved.picture_distance))
  product = moved.file_distance.abs() * ratio.top
  if product % ratio.bottom == 0 { return "{sum} = {answer}" }

  exact = "{number(product / ratio.bottom)} {product % ratio.bottom}/{ratio.bottom}"
  "{sum} = {sign(moved.file_distance)}{exact}, which rounds to {answer}"
}

// The answer is the nearest whole number, and is the product itself if that's whole.
spec fn rounds_to(count: Int, ratio: Fraction, answer: Int) -> Bool {
  error = answer * ratio.bottom - count * ratio.top
  2 * error.abs() <= ratio.bottom and if count.abs() * ratio.top % ratio.bottom == 0 { error == 0 }
}

proof fn scaling_rounds(ratio: Fraction, count: Frames) {
  claim rounds_to(count, ratio, ratio.scale(count))

  // A whole product is less than one away from its rounding, and so is the same.
  whole = count.abs() * ratio.top / ratio.bottom
  if count.abs() * ratio.top % ratio.bottom == 0 {
    exact = if count < 0 { -whole } else { whole }
    prove exact * ratio.bottom == count * ratio.top
    prove ratio.scale(count) == exact
  }
}

fn added(correction: Correction, moved: Conversion) -> List<Text> {
  proved require is_same_or_a_day_off(
    moved.picture_distance + correction.picture_anchor,
    moved.picture_frame,
    correction.scaling.to,
  )

  sum = "{number(moved.picture_distance)} + {number(correction.picture_anchor)}"
  round_midnight(sum, moved.picture_distance + correction.picture_anchor, moved.picture_frame)
}

fn labeled(counting: Counting, frame: Int, label: Label) -> List<Text> {
  proved require frame + counting.skips * skipping_minutes(label) == position(counting, label)

  last = "{number(position(counting, label))} = {in_seconds(counting, label)}, which is {counting.write(label)}"
  if not counting.is_drop_frame() { return [last] }
  [
    "{number(frame)} + {skipped_labels(counting, label)} = {number(position(counting, label))}",
    last,
  ]
}

spec fn is_same_or_a_day_off(plain: Int, wrapped: Int, counting: Counting) -> Bool {
  wrapped == plain or (wrapped - plain).abs() == counting.frames_per_day()
}

proof fn distance_is_a_difference(counting: Counting, from: Int, to: Int) {
  require 0 <= from < counting.frames_per_day() and 0 <= to < counting.frames_per_day()
  claim is_same_or_a_day_off(to - from, counting.distance(from, to), counting)
}

fn round_midnight(sum: Str, plain: Int, wrapped: Int) -> List<Text> {
  first = "{sum} = {number(plain)}"
  if plain == wrapped { return [first] }
  change = if wrapped > plain { "plus" } else { "less" }
  [
    first,
    "{change} a day of {number((wrapped - plain).abs())}, across midnight = {number(wrapped)}",
  ]
}

// Where the label would come if none were skipped.
fn position(counting: Counting, label: Label) -> Int {
  label.whole_seconds() * counting.base + label.frames
}

fn in_seconds(counting: Counting, label: Label) -> Text {
  "{number(label.whole_seconds())} s × {counting.base} + {label.frames}"
}

fn skipped_labels(counting: Counting, label: Label) -> Text {
  "{counting.skips} labels skipped in each of {number(skipping_minutes(label))} minutes"
}

fn number(count: Int) -> Text { "{sign(count)}{count.abs().with_commas()}" }

fn sign(count: Int) -> Str {
  if count < 0 { "−" } else { "" }
}
