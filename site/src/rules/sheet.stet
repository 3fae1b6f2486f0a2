// The form as it has been typed, and the evidence that it gives once it's complete.
import ./correction { Meeting }
import ./entry { Entry, is_left_blank, read_entry }
import ./evidence { Evidence, Segment }
import ./rate { Rate }
import ./side { Side }

pub const max_segments = 20

// Rounding alone can put the true explanation one frame out, so there's no tolerance of 0.
pub table Tolerance | frames: u8 | title: Str {
  exact             | 1          | "1 frame: both cues are on cuts"
  close             | 2          | "2 frames: stepped through"
  fair              | 6          | "6 frames: scrubbed by ear"
  rough             | 15         | "15 frames: paused by hand"
}

// One segment's cues, on one side.
pub data Pair { early: Text = "", late: Text = "" }

pub data TypedSegment { file: Pair = Pair {}, picture: Pair = Pair {} }

pub type TypedSegments = List<TypedSegment> where 1 <= it.size <= max_segments

pub data Sheet {
  segments: TypedSegments = [TypedSegment {}],
  file_rate: Rate? = none,
  picture_rate: Rate? = none,
  tolerance: Tolerance = :close,
}

pub fn Sheet.file(self) -> Side { side_of(@file_rate, @segments.map(it => it.file)) }

pub fn Sheet.picture(self) -> Side { side_of(@picture_rate, @segments.map(it => it.picture)) }

fn side_of(rate: Rate?, pairs: [Pair]) -> Side {
  claim result.rate == rate and result.texts.size == 2 * pairs.size
  claim every i, pair in pairs {
    result.texts[2 * i] == pair.early and result.texts[2 * i + 1] == pair.late
  }

  texts = List.filled_by(2 * pairs.size, i => if i % 2 == 0 {
    pairs[i / 2].early
  } else {
    pairs[i / 2].late
  })

  Side { rate, texts }
}

// What has been left blank, and holds up the diagnosis.
pub type Gap = early_cue(segment: Size) | half_a_late_cue(segment: Size) | any_late_cue

pub fn Sheet.first_gap(self) -> Gap? {
  claim (result is none) == @is_filled_in()

  for i, segment in @segments {
    (file, picture) = (segment.file, segment.picture)
    if is_left_blank(file.early) or is_left_blank(picture.early) { return :early_cue(i) }
    if is_left_blank(file.late) != is_left_blank(picture.late) { return :half_a_late_cue(i) }
  }

  if @segments.all(segment => is_left_blank(segment.file.late)) { :any_late_cue } else { none }
}

spec fn Sheet.is_filled_in(self) -> Bool {
  (every it in @segments {
    not is_left_blank(it.file.early)
      and not is_left_blank(it.picture.early)
      and is_left_blank(it.file.late) == is_left_blank(it.picture.late)
  }) and any it in @segments { not is_left_blank(it.file.late) }
}

pub fn Sheet.evidence(self) -> Evidence? {
  // Each label and rate gets to its own place, and nothing is worked out from a refused label.
  claim (result is not none) == (@is_filled_in() and @file().is_valid() and @picture().is_valid())
  claim if result is some(evidence) {
    evidence.segments.size == @segments.size
      and (every i, segment in evidence.segments { is_as_typed(segment, @segments[i], self) })
      and evidence.file.rate == @file_rate
      and evidence.picture.rate == @picture_rate
      and evidence.tolerance == @tolerance.frames
  }

  (file, picture) = (@file().entries(), @picture().entries())
  if @first_gap() is not none or has_refusal(file) or has_refusal(picture) { return none }
  prove every i, typed in @segments {
    file[2 * i].label() == read_entry(typed.file.early, @file_rate).label()
      and file[2 * i + 1].label() == read_entry(typed.file.late, @file_rate).label()
      and picture[2 * i].label() == read_entry(typed.picture.early, @picture_rate).label()
      and picture[2 * i + 1].label() == read_entry(typed.picture.late, @picture_rate).label()
  }

  prove every i, typed in @segments {
    (file[2 * i + 1].label() is none) == is_left_blank(typed.file.late)
      and (picture[2 * i + 1].label() is none) == is_left_blank(typed.picture.late)
  }

  segments = List.filled_by(@segments.size, i => Segment {
    early: meeting_of(file[2 * i], picture[2 * i]) else never,
    late: meeting_of(file[2 * i + 1], picture[2 * i + 1]),
  })

  Evidence {
    segments,
    file: @file().clues(),
    picture: @picture().clues(),
    tolerance: @tolerance.frames,
  }
}

spec fn is_as_typed(segment: Segment, typed: TypedSegment, sheet: Sheet) -> Bool {
  read_entry(typed.file.early, sheet.file_rate).label() == segment.early.file
    and read_entry(typed.picture.early, sheet.picture_rate).label() == segment.early.picture
    and read_entry(typed.file.late, sheet.file_rate).label() == segment.late?.file
    and read_entry(typed.picture.late, sheet.picture_rate).label() == segment.late?.picture
}

fn has_refusal(entries: [Entry]) -> Bool {
  entries.any(entry => entry is not :accepted(_) | :refused(:blank))
}

fn meeting_of(file: Entry, picture: Entry) -> Meeting? {
  Meeting { file: try file.label(), picture: try picture.label() }
}
