import ../rules/correction { Meeting }
import ../rules/explanation { all_explanations }
import ../rules/helpers { Edits, numbers_in, pin_at, trial_among }
import ../rules/model
import ../rules/rate { Rate }

// Each of these checks one step from its text alone, and returns what it hands to the next.
fn check_count(lines: [Text], cue: Label) -> Int {
  [seconds, base, frames, position] = numbers_in(lines[0]) else panic("unreadable")
  expect Label.parse(lines[0].cut(' ').0) == cue
  expect seconds == cue.hours * 3600 + cue.minutes * 60 + cue.seconds and frames == cue.frames
  expect seconds * base + frames == position
  if lines.size == 1 { return position }

  [skips, minutes, frame] = numbers_in(lines[1]) else panic("unreadable")
  expect position - skips * minutes == frame
  frame
}

fn check_sum(lines: [Text], given: Int, anchor: Int?, rate: Rate) -> Int {
  [left, right, total] = numbers_in(lines[0]) else panic("unreadable")
  expect left == given and right == anchor
  expect total == if lines[0].contains(" + ") { left + right } else { left - right }
  if lines.size == 1 { return total }

  [day, wrapped] = numbers_in(lines[1]) else panic("unreadable")
  expect day == model.frames_before(24 * 60, rate)
  expect wrapped == if lines[1].starts_with("plus") { total + day } else { total - day }
  wrapped
}

fn fraction_in(text: Str) -> (Int, Int) {
  terms = numbers_in(text)
  (terms[0], terms.get(1) else 1)
}

fn check_ratio(line: Str, truth: Explanation) -> (Int, Int) {
  if line == "each frame is shown once, at the new speed" { return (1, 1) }
  [left, right, answer] = line.split_text("fps") else return fraction_in(line)
  (picture, file, ratio) = (fraction_in(left), fraction_in(right), fraction_in(answer))
  expect (F64(picture.0) / F64(picture.1) - model.fps(truth.picture)).abs() < 0.000_001
  expect picture.0 * file.1 * ratio.1 == picture.1 * file.0 * ratio.0
  ratio
}

fn check_product(line: Str, given: Int, ratio: (Int, Int)) -> Int {
  [left, right] = line.split_text(" = ") else panic("unreadable")
  expect numbers_in(left)[0] == given and fraction_in(left.split_text("×")[1]) == ratio
  match numbers_in(right) {
    [whole] => {
      expect whole * ratio.1 == given * ratio.0
      whole
    }
    [whole, top, bottom, rounded] => {
      // The sign is read apart, since it may stand before a 0.
      exact = (whole.abs() * bottom + top) * if right.starts_with("−") { -1 } else { 1 }
      expect 0 < top < bottom and exact * ratio.1 == given * ratio.0 * bottom
      expect 2 * (rounded * bottom - exact).abs() <= bottom
      rounded
    }
    else => panic("unreadable")
  }
}

fn check_label(lines: [Text], given: Int) -> Label {
  last = lines[lines.size - 1]
  [position, seconds, base, frames] = numbers_in(last) else panic("unreadable")
  if lines.size == 1 {
    expect position == given
  } else {
    [frame, skips, minutes, total] = numbers_in(lines[0]) else panic("unreadable")
    expect frame == given and frame + skips * minutes == total and total == position
  }

  label = Label.parse(last.split_text("which is ")[1]) else panic("unreadable")
  expect position == seconds * base + frames and frames == label.frames
  expect seconds == label.hours * 3600 + label.minutes * 60 + label.seconds
  label
}

fn follow_working(cue: Label, truth: Explanation, pins: [Meeting]) -> Label? {
  working = steps(trial_among(pins, truth), cue)
  if working.is_empty() { return none }

  // Where there are several segments, the reader goes by the one that's named.
  named = working[1].title.replace("'s", "")
  pin = pins[if pins.size == 1 { 0 } else { numbers_in(named)[0] - 1 }]
  lines = working.map(step => step.lines)
  frame = check_count(lines[0], cue)
  distance = check_sum(lines[1], frame, model.frame_of(pin.file, truth.file), truth.file)
  product = check_product(lines[2][1], distance, check_ratio(lines[2][0], truth))
  anchor = model.frame_of(pin.picture, truth.picture)
  check_label(lines[4], check_sum(lines[3], product, anchor, truth.picture))
}

test "the working can be followed with a pencil, to the model's answer" (
  truth: Explanation,
  frames: (u32, u32),
  frame: u32,
) {
  (pin, cue) = (pin_at(frames, truth), model.label_of(frame, truth.file))
  expect follow_working(cue, truth, [pin]) == model.convert(cue, truth, pin)
}

test "each explanation's working holds next to the early cue, and on both sides of midnight" {
  truth = each(all_explanations())
  half_day = model.frames_before(12 * 60, truth.file)
  for start in [0, -1] {
    pin = Meeting {
      file: model.label_of(start, truth.file),
      picture: model.label_of(start, truth.picture),
    }

    for step in [-1, 0, 1, half_day, half_day + 1] {
      cue = model.label_of(start + step, truth.file)
      expect follow_working(cue, truth, [pin]) == model.convert(cue, truth, pin)
    }
  }
}

test "in any segment, the working can be followed from the early cue that it names" (
  truth: Explanation,
  edits: Edits,
  step: i16,
) {
  pins = edits.pins(truth)
  for pin in pins {
    start = model.frame_of(pin.file, truth.file) else panic("the pin is valid")
    cue = model.label_of(start + step, truth.file)
    expect follow_working(cue, truth, pins) == model.convert_among(cue, truth, pins)
  }
}
