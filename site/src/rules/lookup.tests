import ./helpers { at, seen }
import ./model
import ./ranking { rank }
import ./rate { Rate }

test "a time needs a label of the picture's rate, and a guess doesn't overrule its semicolon" {
  (picture, is_chosen) = (each(Rate.all), each(true, false))
  rate = if is_chosen { some(picture) } else { none }
  cues = seen("01:00:00:00 01:00:00:00 01:00:01:00 01:00:01:00", rate)
  truth = Explanation { file: :fps_25, picture, transfer: :same_speed }
  trial = trial_of(truth, cues) else panic("the cues are valid")
  for frames in ["00", "01", "02", "03", "04", "24", "25", "30", "50"] {
    for time in ["01:31:00;{frames}", "01:31:00:{frames}", "01:30:00;{frames}"] {
      expect (find_time(time, trial) is not none)
        == model.is_converted(at(time), time.has(';'), picture, is_chosen)
    }
  }
}

test "each early cue is found as the form has it, whichever rate is guessed for the picture" {
  trials =
    rank(seen("01:00:00:00 01:31:00;02 01:00:01:00 01:31:01;02, 01:10:00:00 01:42:00;03", none))
  expect trials.any(trial => trial.explanation.picture == :fps_60)
  for trial in trials {
    expect find_time("01:31:00;02", trial) == Origin { segment: 0, label: at("01:00:00:00") }
    expect find_time("01:42:00;03", trial) == Origin { segment: 1, label: at("01:10:00:00") }
  }
}

test "a semicolon in a skipped label is refused, though an early cue has that label with colons" {
  for trial in rank(seen("01:00:00:00 01:31:00:00 01:00:01:00 01:31:01:00", none)) {
    expect find_time("01:31:00:00", trial)?.label == at("01:00:00:00")
    expect read_time("01:31:00;00", trial) is :refused(:skipped(_, _, _))
  }
}
