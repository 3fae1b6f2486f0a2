// What the page points out in a caption file, and why that may refuse the file.
import ./entry { Refusal }
import ./scan { Span }

// A piece of a line. Lines count from 1, and `start` is where in its line it begins.
pub data Excerpt { line: Size, start: Size, written: Text }

pub fn Excerpt.new(line_number: Size, line: Str, span: Span) -> Excerpt {
  Excerpt { line: line_number, start: span.start, written: line[span.start..span.end] }
}

pub data Problem { excerpt: Excerpt, reason: Reason }

pub fn Problem.is_cut(self) -> Bool { @reason is :cut(_) }

// Why something that's in a file gets no label in the picture.
pub type Reason =
  | mistyped
  // It has a label's shape, but would be refused if it were typed as a cue to convert.
  | invalid(Refusal)
  // The cue is in this segment of the file, and has no place in the picture.
  | cut(segment: Size)
  // It's a caption's length, and there's no in and out to work it out from.
  | lone_duration

pub fn Reason.of(refusal: Refusal) -> Reason {
  if refusal == :misshapen { :mistyped } else { :invalid(refusal) }
}

pub fn Reason.message(self) -> Text {
  match self {
    // The form also takes eight bare digits, but in a file they could be any number.
    :mistyped => "Write it as HH:MM:SS:FF."
    :invalid(refusal) => refusal.message()
    :cut(segment) =>
      "This cue was cut from the picture: it would land after segment {segment + 2}'s early cue."
    :lone_duration => "This is a duration, which can't be corrected. Give an end time instead."
  }
}
