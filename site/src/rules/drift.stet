// How far out the captions are if the file is played as it is. Every count here is in the picture's
// frames, and is negative for a caption that's early.
import ./correction { Correction, Meeting }
import ./explanation { Scaling }
import ./label { Label }

// An uncorrected caption is shown when the picture's timecode reaches the file's label.
pub fn lateness(scaling: Scaling, meeting: Meeting) -> Int {
  require scaling.from.has(meeting.file) and scaling.to.has(meeting.picture)

  same_instant = Label {
    ..meeting.file,
    frames: meeting.file.frames * scaling.to.base / scaling.from.base,
  }

  scaling.to.distance(scaling.to.frame_from(meeting.picture), scaling.to.frame_from(same_instant))
}

// How much later the captions are at `late` than they were at `early`.
pub fn drift_between(scaling: Scaling, early: Meeting, late: Meeting) -> Int {
  scaling.to.distance(lateness(scaling, early), lateness(scaling, late))
}

// How much later the captions get in an hour of the file's timecode, to the nearest frame.
pub fn drift_per_hour(scaling: Scaling) -> Int {
  scaling.to.frames_per_day() / 24 - scaling.ratio.scale(scaling.from.frames_per_day() / 24)
}
