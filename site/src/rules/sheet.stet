// The form as it has been typed, and the evidence that it gives once it's complete.
import ./correction { Meeting }
import ./counting { Counting }
import ./entry { Entry, has_semicolon, read_entry }
import ./evidence { Clues, Evidence, Segment, is_after, punctuation_in }
import ./label { Label }
import ./rate { Rate }
import ./standard { has_label }

// Rounding alone can put the true explanation one frame out, so there's no tolerance of 0.
pub table Tolerance | frames: u8 | title: Str {
  exact             | 1          | "1 frame: both cues are on cuts"
  close             | 2          | "2 frames: stepped through"
  fair              | 6          | "6 frames: scrubbed by ear"
  rough             | 15         | "15 frames: paused by hand"
}

// What has been typed about the file, or about the picture.
pub data Side { rate: Rate? = none, early: Text = "", late: Text = "" }

pub fn Side.early_entry(self) -> Entry { @entry(@early, @late) }

pub fn Side.late_entry(self) -> Entry {
  entry = @entry(@late, @early)
  if entry is :accepted(late) and @early_entry() is :accepted(early) and not is_after(late, early) {
    return :refused(:out_of_order)
  }

  entry
}

// With no rate, a semicolon means 29.97 DF, unless the other cue's frames show that it's 59.94 DF.
fn Side.entry(self, text: Str, other_text: Str) -> Entry {
  entry = read_entry(text, @rate)
  if @rate is not none or not has_semicolon(text) { return entry }
  label = entry.label() else return entry
  other = read_entry(other_text, @rate).label() else return entry
  if other.frames >= Counting.by_30_drop.base and Counting.by_60_drop.is_skipped(label) {
    return :refused(:skipped(label, :by_60_drop, true))
  }

  entry
}

// The early and the late cue, if both are accepted and they're in order.
spec fn Side.cues(self) -> (Label, Label)? {
  :accepted(early) = read_entry(@early, @rate) else return none
  :accepted(late) = read_entry(@late, @rate) else return none
  are_as_written = suits_its_marks(@early, early, late) and suits_its_marks(@late, late, early)
  if is_after(late, early) and (@rate is not none or are_as_written) { (early, late) } else { none }
}

// A label with a semicolon needs a drop-frame rate that has it, and counts as high as the other.
spec fn suits_its_marks(text: Str, label: Label, other: Label) -> Bool {
  not text.has(';')
    or (has_label(:fps_29_97_df, label) and other.frames <= 29)
    or has_label(:fps_59_94_df, label)
}

fn Side.clues(self) -> Clues {
  Clues { rate: @rate, punctuation: punctuation_in(@early + @late) }
}

pub data Sheet { file: Side = Side {}, picture: Side = Side {}, tolerance: Tolerance = :close }

pub fn Sheet.evidence(self) -> Evidence? {
  // Each label and rate gets to its own place, and nothing is worked out from a refused label.
  claim (result is not none) == (@file.cues() is not none and @picture.cues() is not none)
  claim if result is some(evidence) {
    evidence.segments is [segment]
      and segment.late is some(late)
      and @file.cues() == some((segment.early.file, late.file))
      and @picture.cues() == some((segment.early.picture, late.picture))
      and evidence.file.rate == @file.rate
      and evidence.picture.rate == @picture.rate
      and evidence.tolerance == @tolerance.frames
  }

  only = Segment {
    early: try meeting_of(@file.early_entry(), @picture.early_entry()),
    late: try meeting_of(@file.late_entry(), @picture.late_entry()),
  }

  Evidence {
    segments: [only],
    file: @file.clues(),
    picture: @picture.clues(),
    tolerance: @tolerance.frames,
  }
}

fn meeting_of(file: Entry, picture: Entry) -> Meeting? {
  Meeting { file: try file.label(), picture: try picture.label() }
}

// Cues that are written as drop-frame are only accepted if some drop-frame rate has them both.
pub proof fn semicolons_leave_a_drop_frame_rate(side: Side) {
  require side.rate is none and side.early.has(';') and side.late.has(';')
  claim if side.early_entry() is :accepted(early) and side.late_entry() is :accepted(late) {
    (has_label(:fps_29_97_df, early) and has_label(:fps_29_97_df, late))
      or (has_label(:fps_59_94_df, early) and has_label(:fps_59_94_df, late))
  }
}
