// Finds the timecodes in a line of a caption file, and what was probably meant to be one.
import ./entry { read_entry }
import ./label { has_label_shape, is_mark, written_size }

pub data Span { start: Size, end: Size }

// Finds each run of four or more numbers that are joined by colons or semicolons, whether or not
// it's a valid label.
pub fn timecode_spans(line: [u8]) -> List<Span> {
  claim every span in result { is_timecode(line, span) }
  claim every i in 1..result.size { result[i - 1].end < result[i].start }

  // No label is passed over, whatever is on either side of it.
  claim every place in 0..line.size {
    if has_label_at(line, place) { covers(result, place) }
  }

  var spans = List<Span>(), at = 0
  while at < line.size {
    invariant every span in spans { is_timecode(line, span) and span.end < at }

    // Each label that starts in the part that's been searched is in a span.
    invariant every place in 0..at {
      if has_label_at(line, place) { covers(spans, place) }
    }

    start = at
    while at < line.size and (line[at].is_digit() or (at > start and joins_digits(line, at))) {
      invariant every i in start..at { line[i] is '0'..='9' | ':' | ';' }

      at += 1
    }

    prove every place in start..=at {
      if has_label_at(line, place) { place + 10 <= at and marks_in(line[start..at]) >= 3 }
    } by {
      label_has_three_marks(line, start, place, at)
    }

    if marks_in(line[start..at]) >= 3 { spans.push(Span { start, end: at }) }
    at += 1
  }

  spans
}

pub spec fn is_timecode(line: [u8], span: Span) -> Bool {
  span.start < span.end <= line.size
    and (every i in span.start..span.end { line[i] is '0'..='9' | ':' | ';' })
    and line[span.start..span.end].count(byte => byte is ':' | ';') >= 3
}

// Whether H:MM:SS:FF starts here. Any label ends with that.
pub spec fn has_label_at(line: [u8], at: Int) -> Bool {
  0 <= at <= line.size - 10
    and line[at] is '0'..='9'
    and has_part_at(line, at + 1)
    and has_part_at(line, at + 4)
    and has_part_at(line, at + 7)
}

spec fn has_part_at(line: [u8], at: Int) -> Bool {
  0 <= at <= line.size - 3
    and line[at] is ':' | ';'
    and line[at + 1] is '0'..='9'
    and line[at + 2] is '0'..='9'
}

spec fn covers(spans: [Span], label_start: Int) -> Bool {
  any span in spans { span.start <= label_start and label_start + 10 <= span.end }
}

proof fn label_has_three_marks(line: [u8], start: Int, place: Int, end: Int) {
  require 0 <= start <= place and end <= line.size
  claim if has_label_at(line, place) and place + 10 <= end {
    line[start..end].count(byte => is_mark(byte)) >= 3
  }

  // Count them one at a time.
  if has_label_at(line, place) and place + 10 <= end {
    prove line[start..place + 2].count(byte => is_mark(byte)) >= 1
    prove line[start..place + 5].count(byte => is_mark(byte)) >= 2
    prove line[start..place + 8].count(byte => is_mark(byte)) >= 3
  }
}

fn joins_digits(line: [u8], at: Int) -> Bool {
  is_mark(line[at]) and at + 1 < line.size and line[at + 1].is_digit()
}

// A label's own bytes, and those that are most often typed for them.
const label_like = ascii_set("0123456789:;.,OoIl")
const blank = ascii_set(" \t")

// Finds the mistyped timecodes in a gap between a line's real ones.
pub fn mistyped_spans(line: [u8], gap: Span) -> List<Span> {
  require gap.start <= gap.end <= line.size
  claim if result.is_empty() { has_no_near_miss(line, gap.start, gap.end) }

  claim if result.is_empty() { not ends_in_lettered_label(line, gap) }

  // Away from the start of a line, just one other thing is suspected.
  claim if has_no_near_miss(line, gap.start, gap.end) and gap.start > 0 {
    result.is_empty() == not ends_in_lettered_label(line, gap)
  }

  text = line[..gap.end]

  // Most gaps have no mark at all, and needn't be read word by word.
  has_mark = text[gap.start..].any(byte => is_mark(byte))
  var spans = List<Span>(), at = if has_mark { gap.start } else { gap.end }
  while at < text.size {
    invariant if spans.is_empty() {
      every from in gap.start..at {
        every to in from..=gap.end { not is_near_miss(line, from, to) }
      }
    } else {
      not has_no_near_miss(line, gap.start, gap.end)
    }

    end = text.skip(at, label_like)
    prove is_more_than_a_time(text[at..end]) == is_near_miss(line, at, end)
    prove every from in at..=end {
      every to in from..=gap.end {
        if is_near_miss(line, from, to) { to <= end and is_near_miss(line, at, end) }
      }
    }

    if is_more_than_a_time(text[at..end]) { spans.push(digits_within(text, at, end)) }
    at = end + 1
  }

  if lettered_label(line, gap) is some(span) { spans.push(span) }
  if spans.is_empty() and gap.start == 0 and mistyped_opening(text) is some(span) { return [span] }
  spans
}

pub spec fn has_no_near_miss(line: [u8], start: Int, end: Int) -> Bool {
  every from in start..end {
    every to in from..=end { not is_near_miss(line, from, to) }
  }
}

// Seven or more digits, with two or more marks and any commas, full stops or look-alike letters.
spec fn is_near_miss(line: [u8], from: Int, to: Int) -> Bool {
  0 <= from <= to <= line.size
    and (every i in from..to {
      line[i] is '0'..='9' | ':' | ';' | '.' | ',' | 'O' | 'o' | 'I' | 'l'
    })
    and line[from..to].count(byte => byte is '0'..='9') >= 7
    and line[from..to].count(byte => byte is ':' | ';') >= 2
}

// Whether the gap's last byte is a letter, and H:MM:SS:FF comes straight after it.
pub spec fn ends_in_lettered_label(line: [u8], gap: Span) -> Bool {
  gap.start < gap.end and has_label_at(line, gap.end) and line[gap.end - 1] is 'a'..='z' | 'A'..='Z'
}

// Finds a label whose first digit is a letter at the gap's end. The rest of l0:30:10:00 is a valid
// label, but not the one that was meant.
fn lettered_label(line: [u8], gap: Span) -> Span? {
  end = gap.end + written_size - 1
  if gap.start == gap.end or end > line.size or not is_letter(line[gap.end - 1]) { return none }
  if has_label_shape(concat(["0", line[gap.end..end]])) {
    Span { start: gap.end - 1, end }
  } else {
    none
  }
}

// A time of day, such as 12:30:15, may be something that's said.
fn is_more_than_a_time(word: [u8]) -> Bool { marks_in(word) >= 2 and digits_in(word) >= 7 }

// Finds what would be taken for a mistyped timecode at the start of a line, wherever it is.
pub fn doubtful_spans(line: [u8]) -> List<Span> {
  var spans = List<Span>(), at = 0
  for next in timecode_spans(line) + [Span { start: line.size, end: line.size }] {
    while at < next.start {
      // This only looks a little way ahead, or a long row of numbers would be read over and over.
      ahead = line[at..min(at + 2 * written_size, next.start)]
      if starts_number(line, at) and mistyped_opening(ahead) is some(span) {
        spans.push(Span { start: at + span.start, end: at + span.end })
        at += span.end
      } else {
        at += 1
      }
    }

    at = next.end
  }

  spans
}

// Digits that follow a letter don't count, since caption data is often written in hexadecimal.
fn starts_number(line: [u8], at: Int) -> Bool {
  line[at].is_digit() and (at == 0 or not (line[at - 1].is_digit() or is_letter(line[at - 1])))
}

// The start of a line is where a cue belongs, so it takes less to be suspected there.
fn mistyped_opening(text: [u8]) -> Span? {
  start = text.skip(0, blank)
  end = min(start + written_size, text.size)
  opening = text[start..end]
  has_one_slip = marks_in(opening) + digits_in(opening) >= written_size - 1
  if has_one_slip and digits_in(opening) > 0 {
    span = digits_within(text, start, end)
    if is_more_than_a_time(text[span.start..span.end]) { return span }
  }

  word = text[start..text.skip(start, label_like)]
  lacks_frames = marks_in(word) >= 2 and digits_in(word) >= 5
  if lacks_frames { return digits_within(text, start, start + word.size) }

  column = word.cut(',').0
  if is_label_without_marks(column) {
    digits_within(text, start, start + column.size)
  } else {
    none
  }
}

// That's 01301000 or 01.30.10.00, but not a number such as 68547758, which no label could be.
fn is_label_without_marks(word: [u8]) -> Bool {
  digits_in(word) == 8 and read_entry(word.utf8_lossy().replace(".", ":"), none) is :accepted(_)
}

// Narrows a part of the text to run from its first digit to its last.
fn digits_within(text: [u8], start: Size, end: Size) -> Span {
  first = text[start..end].find_where(byte => byte.is_digit()) else panic("it has no digits")
  last = text[start..end].find_last_where(byte => byte.is_digit()) else never
  Span { start: start + first, end: start + last + 1 }
}

fn is_letter(byte: u8) -> Bool { byte is 'a'..='z' | 'A'..='Z' }

fn marks_in(text: [u8]) -> Int { text.count(byte => is_mark(byte)) }

fn digits_in(text: [u8]) -> Int { text.count(byte => byte.is_digit()) }
