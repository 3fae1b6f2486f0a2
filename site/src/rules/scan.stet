// Finds the timecodes in a line of a caption file, and what was probably meant to be one.
import ./label { has_label_shape, is_mark, written_size }

pub data Span { start: Size, end: Size }

// Finds each run of four or more numbers that are joined by colons or semicolons, whether or not
// it's a valid label.
pub fn timecode_spans(line: [u8]) -> List<Span> {
  var spans = List<Span>(), at = 0
  while at < line.size {
    start = at
    while at < line.size and (line[at].is_digit() or (at > start and joins_digits(line, at))) {
      at += 1
    }

    if marks_in(line[start..at]) >= 3 { spans.push(Span { start, end: at }) }
    at += 1
  }

  spans
}

fn joins_digits(line: [u8], at: Int) -> Bool {
  is_mark(line[at]) and at + 1 < line.size and line[at + 1].is_digit()
}

// A label's own bytes, and those that are most often typed for them.
const label_like = ascii_set("0123456789:;.,OoIl")
const blank = ascii_set(" \t")

// Finds the mistyped timecodes in a gap between a line's real ones.
pub fn mistyped_spans(line: [u8], gap: Span) -> List<Span> {
  text = line[..gap.end]
  var spans = List<Span>(), at = gap.start
  while at < text.size {
    end = text.skip(at, label_like)
    if is_more_than_a_time(text[at..end]) { spans.push(digits_within(text, at, end)) }
    at = end + 1
  }

  if spans.is_empty() and gap.start == 0 and mistyped_opening(text) is some(span) { return [span] }
  spans
}

// A time of day, such as 12:30:15, may be something that's said.
fn is_more_than_a_time(word: [u8]) -> Bool { marks_in(word) >= 2 and digits_in(word) >= 7 }

// The start of a line is where a cue belongs, so it takes less to be suspected there.
fn mistyped_opening(text: [u8]) -> Span? {
  start = text.skip(0, blank)
  end = min(start + written_size, text.size)
  opening = text[start..end]
  has_one_slip = marks_in(opening) + digits_in(opening) >= written_size - 1
  if has_one_slip and is_more_than_a_time(opening) { return digits_within(text, start, end) }

  word = text[start..text.skip(start, label_like)]
  lacks_frames = marks_in(word) >= 2 and digits_in(word) >= 5
  lacks_marks = word.size == 8 and digits_in(word) == 8
  has_full_stops = word.size == written_size and has_label_shape(word.replace(".", ":"))
  if not (lacks_frames or lacks_marks or has_full_stops) { return none }
  digits_within(text, start, start + word.size)
}

// Narrows a part of the text to run from its first digit to its last.
fn digits_within(text: [u8], start: Size, end: Size) -> Span {
  first = text[start..end].find_where(byte => byte.is_digit()) else panic("it has no digits")
  last = text[start..end].find_last_where(byte => byte.is_digit()) else never
  Span { start: start + first, end: start + last + 1 }
}

fn marks_in(text: [u8]) -> Int { text.count(byte => is_mark(byte)) }

fn digits_in(text: [u8]) -> Int { text.count(byte => byte.is_digit()) }
