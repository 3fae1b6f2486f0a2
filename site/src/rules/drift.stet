// How far out the captions are if the file is played as it is. Every count here is in the picture's
// frames, and is negative for a caption that's early.
import ./correction { Correction, Meeting }
import ./counting { Counting, label_comes_back_unchanged }
import ./explanation { Explanation, Scaling }
import ./fraction { Frames }
import ./label { Label }
import ./standard { frames_in_an_hour }

// An uncorrected caption is shown when the picture's timecode reaches the file's label.
pub fn lateness(scaling: Scaling, meeting: Meeting) -> Int {
  require scaling.from.has(meeting.file) and scaling.to.has(meeting.picture)

  // Go on by so many frames from where the caption belongs, and that's where it's shown.
  claim if scaling.to.frame_of(meeting.picture) is some(belongs) {
    is_shown_at(meeting.file, scaling.to.label_of(scaling.to.wrap(belongs + result)), scaling)
  }

  claim result.abs() <= scaling.to.frames_per_day() / 2

  // Where both count alike, "on time" is said of just the captions that are.
  claim if scaling.from == scaling.to { (result == 0) == (meeting.file == meeting.picture) }

  same_instant = Label {
    ..meeting.file,
    frames: meeting.file.frames * scaling.to.base / scaling.from.base,
  }

  proof label_comes_back_unchanged(scaling.to, same_instant)
  scaling.to.distance(scaling.to.frame_from(meeting.picture), scaling.to.frame_from(same_instant))
}

// Whether the picture's frame is the one on screen at the cue's point in its second. If that label
// is skipped, it's the next.
spec fn is_shown_at(cue: Label, shown: Label, scaling: Scaling) -> Bool {
  (from, to) = (scaling.from, scaling.to)
  is_on_screen = shown.frames * from.base <= cue.frames * to.base < (shown.frames + 1) * from.base
  follows_gap = to.is_skipped(Label { ..cue, frames: 0 })
    and shown.frames == to.skips
    and cue.frames * to.base < to.skips * from.base
  Label { ..shown, frames: 0 } == Label { ..cue, frames: 0 } and (is_on_screen or follows_gap)
}

// How much later the captions are at `late` than they were at `early`.
pub fn drift_between(scaling: Scaling, early: Meeting, late: Meeting) -> Int {
  require scaling.from.has(early.file) and scaling.to.has(early.picture)
  require scaling.from.has(late.file) and scaling.to.has(late.picture)
  spec day = scaling.to.frames_per_day()
  claim (lateness(scaling, early) + result - lateness(scaling, late)) % day == 0
  claim result.abs() <= day / 2

  scaling.to.distance(lateness(scaling, early), lateness(scaling, late))
}

// How much later the captions get in an hour of the file's timecode, to the nearest frame.
pub fn drift_per_hour(scaling: Scaling) -> Int {
  scaling.to.frames_per_day() / 24 - scaling.ratio.scale(scaling.from.frames_per_day() / 24)
}

// An hour of the picture's timecode, less what an hour of the file's becomes, to the nearest frame.
pub proof fn hourly_drift_follows_the_standards(explanation: Explanation) {
  spec ratio = explanation.ratio()
  spec hourly = drift_per_hour(explanation.scaling())
  spec exact = frames_in_an_hour(explanation.picture) * ratio.bottom
    - frames_in_an_hour(explanation.file) * ratio.top
  claim -ratio.bottom <= 2 * (hourly * ratio.bottom - exact) <= ratio.bottom

  // The page says of a plain offset that nothing drifts.
  claim if explanation.mismatch() == :offset_only { hourly == 0 }
}

// The figures agree with the correction: a cue an hour after the early one has drifted by just the
// hourly figure.
pub proof fn hourly_drift_is_what_an_hour_does(explanation: Explanation, early: Meeting) {
  spec scaling = explanation.scaling()
  spec cue = an_hour_after(early.file)
  claim if Correction.pinned(scaling, early) is some(correction)
      and correction.convert(cue) is some(moved) {
    drift_between(scaling, early, Meeting { file: cue, picture: moved.label })
      == drift_per_hour(scaling)
  }

  (from, to) = (scaling.from, scaling.to)
  correction = Correction.pinned(scaling, early) else return
  moved = correction.convert(cue) else return
  an_hour_is_always_as_long(from, early.file)
  hourly_drift_is_small(explanation)
  instant = Label { ..early.file, frames: early.file.frames * to.base / from.base }
  an_hour_is_always_as_long(to, instant)
  (shown, shown_later) = (to.frame_from(instant), to.frame_from(an_hour_after(instant)))
  prove lateness(scaling, early) == to.distance(correction.picture_anchor, shown)
  prove lateness(scaling, Meeting { file: cue, picture: moved.label })
    == to.distance(moved.picture_frame, shown_later)
  prove drift_per_hour(scaling) == to.distance(shown, shown_later) - moved.picture_distance
  distances_add_up(to, correction.picture_anchor, moved.picture_distance, shown, shown_later)
}

proof fn hourly_drift_is_small(explanation: Explanation) {
  claim drift_per_hour(explanation.scaling()).abs() < 20_000 by {
    cases explanation.file
    cases explanation.picture
  }
}

proof fn an_hour_is_always_as_long(counting: Counting, label: Label) {
  require label.frames < counting.base
  claim counting.distance(counting.frame_from(label), counting.frame_from(an_hour_after(label)))
    == counting.frames_per_day() / 24
}

proof fn distances_add_up(
  counting: Counting,
  belongs: Frames,
  step: Frames,
  shown: Frames,
  shown_later: Frames,
) {
  spec gain = counting.distance(shown, shown_later) - step
  spec before = counting.distance(belongs, shown)
  spec after = counting.distance(counting.wrap(belongs + step), shown_later)
  claim if gain.abs() < 20_000 { counting.distance(before, after) == gain }

  // Each distance is out by some whole days, and together those come to less than one.
  (day, moved, drift) =
    (counting.frames_per_day(), counting.wrap(belongs + step), counting.distance(before, after))
  days = whole_days(before + drift - after, day)
    + whole_days(moved + after - shown_later, day)
    - whole_days(belongs + before - shown, day)
    + whole_days(belongs + step - moved, day)
    - whole_days(shown + gain + step - shown_later, day)
  prove drift - gain == days * day
  prove if gain.abs() < 20_000 { days == 0 } by { cases counting }
}

spec fn whole_days(frames: Int, day: Int) -> Int {
  require day > 0 and frames % day == 0
  claim result * day == frames

  frames / day
}

spec fn an_hour_after(label: Label) -> Label { Label { ..label, hours: (label.hours + 1) % 24 } }
