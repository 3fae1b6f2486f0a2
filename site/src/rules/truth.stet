// Proves that the true explanation fits. Nothing here runs in the page.
import ./correction { Correction }
import ./counting
import ./evidence { Evidence, Segment }
import ./explanation { Explanation }
import ./fraction { Frames }
import ./sheet { Tolerance }
import ./trial { check_at, exists_at, trial_of }

// The picture's two cues are exact, and `played` frames apart, and the file has the frame that's on
// screen at each. Time goes in ticks: a frame of the file lasts for the ratio's top, and one of the
// picture for its bottom. The early cue comes `lag` ticks into the file's frame.
spec fn is_exact(segment: Segment, truth: Explanation, played: Frames, lag: Int) -> Bool {
  (file, picture, ratio) = (truth.file.counting, truth.picture.counting, truth.ratio())
  late = segment.late else return exists_at(truth, segment.early)
  0 <= lag < ratio.top
    and file.frame_of(segment.early.file) is some(first)
    and file.frame_of(late.file) is some(last)
    and picture.frame_of(segment.early.picture) is some(start)
    and picture.frame_of(late.picture) == picture.wrap(start + played)
    and file.distance(first, last) == (lag + played * ratio.bottom).floor_div(ratio.top)
}

// Each segment has its own `played` and its own lag, whatever was added or cut between them.
pub proof fn true_explanation_fits(
  truth: Explanation,
  evidence: Evidence,
  allowed: Tolerance,
  played: [Frames],
  lags: [Int],
) {
  require evidence.tolerance == allowed.frames
  require played.size == evidence.segments.size and lags.size == evidence.segments.size
  require every i, segment in evidence.segments { is_exact(segment, truth, played[i], lags[i]) }
  claim trial_of(truth, evidence)?.fits == true

  prove every i, segment in evidence.segments {
    if Correction.pinned(truth.scaling(), segment.early) is some(correction)
        and check_at(i, segment.late, correction) is some(check) {
      check.miss.abs() <= evidence.allowance(truth.ratio())
    }
  } by {
    exact_cues_are_allowed(truth, evidence, i, played[i], lags[i])
  }
}

proof fn exact_cues_are_allowed(
  truth: Explanation,
  evidence: Evidence,
  at: Size,
  played: Frames,
  lag: Int,
) {
  require evidence.tolerance >= 1 and at < evidence.segments.size

  spec (segment, ratio) = (evidence.segments[at], truth.ratio())

  require is_exact(segment, truth, played, lag)

  claim if Correction.pinned(truth.scaling(), segment.early) is some(correction)
      and check_at(at, segment.late, correction) is some(check) {
    check.miss.abs() <= evidence.allowance(ratio)
  }

  correction = Correction.pinned(truth.scaling(), segment.early) else return
  late = segment.late else return
  moved = correction.convert(late.file) else return

  // The file's distance is out by less than one of its frames, which is always allowed.
  prove (moved.file_distance * ratio.top - played * ratio.bottom).abs() < ratio.top
  fraction.error_scales(ratio, moved.file_distance, played)
  fraction.scaling_keeps_order(ratio, 1, evidence.tolerance)

  // So the picture's distance is within the allowance, and going round the clock can't add to that.
  prove (moved.picture_distance - played).abs() <= evidence.allowance(ratio)
  start = correction.picture_anchor
  counting.no_way_is_shorter(truth.picture.counting, start + played, start + moved.picture_distance)
}
