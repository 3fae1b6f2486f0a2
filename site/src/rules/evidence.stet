// What the captioner has seen and knows, and what an explanation has to assume beyond that.
import ./correction { Meeting }
import ./counting { Counting }
import ./explanation { Explanation }
import ./fraction { Fraction }
import ./label { Label, seconds_per_day }
import ./rate { Rate }

// A semicolon suggests drop-frame, colons alone suggest non-drop, and bare digits suggest nothing.
pub type Punctuation = bare | colons | semicolon

pub fn punctuation_in(typed: Str) -> Punctuation {
  if typed.has(';') { :semicolon } else if typed.has(':') { :colons } else { :bare }
}

// What's known about one side: its rate, if that was given, and how its labels were punctuated.
pub data Clues { rate: Rate? = none, punctuation: Punctuation = :bare }

// A part of the program that has no break or cut in it.
pub data Segment { early: Meeting, late: Meeting? = none }

// `tolerance` is how many of the coarser side's frames an explanation may miss by, and still fit.
pub data Evidence { segments: List<Segment>, file: Clues, picture: Clues, tolerance: u8 }
  where are_in_order(segments.map(it => it.early)) and segments.any(it => it.late is not none)

// The early cues.
pub fn Evidence.pins(self) -> List<Meeting> { @segments.map(it => it.early) }

// Every cue, in the form's order.
pub fn Evidence.cues(self) -> List<Meeting> {
  @segments.flat_map(it => [some(it.early), it.late].filter_map(cue => cue))
}

pub fn Evidence.has_several(self) -> Bool { @segments.size > 1 }

// Timecode goes round at midnight, so "after" means by less than twelve hours.
pub fn is_after(late: Label, early: Label) -> Bool {
  spec seconds = late.whole_seconds() - early.whole_seconds()
  claim result
    == (0 < seconds < 12 * 3600
      or seconds < -12 * 3600
      or (seconds == 0 and late.frames > early.frames))

  gap = seconds_between(early, late)
  if gap == 0 { late.frames > early.frames } else { gap < seconds_per_day / 2 }
}

// Whether there's a cue, and on both sides each comes after all that are before it.
pub fn are_in_order(cues: [Meeting]) -> Bool {
  claim result
    == (cues.size > 0 and every j, later in cues {
      every earlier in cues[..j] {
        is_after(later.file, earlier.file) and is_after(later.picture, earlier.picture)
      }
    })

  for i, cue in cues {
    if not cues[..i].all(it => is_after(cue.file, it.file) and is_after(cue.picture, it.picture)) {
      return false
    }
  }

  not cues.is_empty()
}

// Labels that are in order name frames that are in order, however they're counted.
pub proof fn order_is_kept(counting: Counting, first: Label, a: Label, b: Label) {
  claim if (a == first or is_after(a, first))
      and is_after(b, first)
      and is_after(b, a)
      and counting.frame_of(first) is some(start)
      and counting.frame_of(a) is some(earlier)
      and counting.frame_of(b) is some(later) {
    counting.distance(start, earlier) < counting.distance(start, later)
  } by {
    // With the length of the day known, its remainders are quick to prove.
    cases counting
  }
}

pub fn seconds_between(early: Label, late: Label) -> Int {
  (late.whole_seconds() - early.whole_seconds()).floor_mod(seconds_per_day)
}

// How far apart the cues of the widest segment are, in seconds of the file's timecode.
pub fn Evidence.span(self) -> Int {
  spans = @segments.filter_map(it => seconds_between(it.early.file, (try it.late).file))
  spans.max() else panic("some segment has a late cue")
}

// The tolerance in the picture's frames, for a correction with this ratio.
pub fn Evidence.allowance(self, ratio: Fraction) -> Int {
  claim result >= @tolerance
  claim if ratio.top <= ratio.bottom {
    result == @tolerance
  } else {
    -ratio.bottom < 2 * (result * ratio.bottom - @tolerance * ratio.top) <= ratio.bottom
  }

  max(Int(@tolerance), ratio.scale(@tolerance))
}

pub fn Evidence.allows(self, explanation: Explanation) -> Bool {
  (@file.rate is none or @file.rate == explanation.file)
    and (@picture.rate is none or @picture.rate == explanation.picture)
}

pub table Assumption  | words: Str {
  new_rate            | "a change of rate"
  new_speed           | "a change of speed"
  rare_file_rate      | "a rare rate for the file"
  rare_picture_rate   | "a rare rate for the picture"
  file_punctuation    | "misleading punctuation in the file"
  picture_punctuation | "misleading punctuation in the picture"
}

pub fn Evidence.assumptions(self, explanation: Explanation) -> List<Assumption> {
  (file, picture) = (explanation.file, explanation.picture)
  Assumption.all.filter(assumption => match assumption {
    :new_rate => file.per_second() != picture.per_second()
    :new_speed => explanation.transfer == :new_speed
    :rare_file_rate => @file.rate is none and not file.is_common
    :rare_picture_rate => @picture.rate is none and not picture.is_common
    :file_punctuation => @file.speak_against(file)
    :picture_punctuation => @picture.speak_against(picture)
  })
}

// Tools often write the wrong mark, so punctuation counts against a rate but never rules it out.
fn Clues.speak_against(self, rate: Rate) -> Bool {
  misleading: Punctuation = if rate.counting.is_drop_frame() { :colons } else { :semicolon }
  @rate is none and @punctuation == misleading
}
