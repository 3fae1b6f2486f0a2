// The form as it has been typed, and the evidence that it gives once it's complete.
import ./correction { Meeting }
import ./entry { Entry, has_semicolon, read_entry }
import ./evidence { Clues, Evidence, is_after }
import ./rate { Rate }

// Rounding alone can put the true explanation one frame out, so there's no tolerance of 0.
pub table Tolerance | frames: u8 | title: Str {
  exact             | 1          | "1 frame: both cues are on cuts"
  close             | 2          | "2 frames: stepped through"
  fair              | 6          | "6 frames: scrubbed by ear"
  rough             | 15         | "15 frames: paused by hand"
}

// What has been typed about the file, or about the picture.
pub data Side { rate: Rate? = none, early: Text = "", late: Text = "" }

pub fn Side.early_entry(self) -> Entry { read_entry(@early, @rate) }

pub fn Side.late_entry(self) -> Entry {
  entry = read_entry(@late, @rate)
  if entry is :accepted(late) and @early_entry() is :accepted(early) and not is_after(late, early) {
    return :refused(:out_of_order)
  }

  entry
}

fn Side.clues(self) -> Clues {
  Clues { rate: @rate, has_semicolon: has_semicolon(@early) or has_semicolon(@late) }
}

pub data Sheet { file: Side = Side {}, picture: Side = Side {}, tolerance: Tolerance = :close }

pub fn Sheet.evidence(self) -> Evidence? {
  Evidence {
    early: try meeting_of(@file.early_entry(), @picture.early_entry()),
    late: try meeting_of(@file.late_entry(), @picture.late_entry()),
    file: @file.clues(),
    picture: @picture.clues(),
    tolerance: @tolerance.frames,
  }
}

fn meeting_of(file: Entry, picture: Entry) -> Meeting? {
  Meeting { file: try file.label(), picture: try picture.label() }
}
