// Finds the timecodes in a line of a caption file.
import ./label { is_mark }

pub data Span { start: Size, end: Size }

// Finds each run of four or more numbers that are joined by colons or semicolons, whether or not
// it's a valid label.
pub fn timecode_spans(line: [u8]) -> List<Span> {
  claim every span in result { is_timecode(line, span) }
  claim every i in 1..result.size { result[i - 1].end < result[i].start }

  // No label is passed over, whatever is on either side of it.
  claim every place in 0..line.size {
    if has_label_at(line, place) { covers(result, place) }
  }

  var spans = List<Span>(), at = 0
  while at < line.size {
    invariant every span in spans { is_timecode(line, span) and span.end < at }

    // Each label that starts in the part that's been searched is in a span.
    invariant every place in 0..at {
      if has_label_at(line, place) { covers(spans, place) }
    }

    start = at
    while at < line.size and (line[at].is_digit() or (at > start and joins_digits(line, at))) {
      invariant every i in start..at { line[i] is '0'..='9' | ':' | ';' }

      at += 1
    }

    prove every place in start..=at {
      if has_label_at(line, place) { place + 10 <= at and marks_in(line[start..at]) >= 3 }
    } by {
      label_has_three_marks(line, start, place, at)
    }

    if marks_in(line[start..at]) >= 3 { spans.push(Span { start, end: at }) }
    at += 1
  }

  spans
}

pub spec fn is_timecode(line: [u8], span: Span) -> Bool {
  span.start < span.end <= line.size
    and (every i in span.start..span.end { line[i] is '0'..='9' | ':' | ';' })
    and line[span.start..span.end].count(byte => byte is ':' | ';') >= 3
}

// Whether H:MM:SS:FF starts here. Any label ends with that.
pub spec fn has_label_at(line: [u8], at: Int) -> Bool {
  0 <= at <= line.size - 10
    and line[at] is '0'..='9'
    and has_part_at(line, at + 1)
    and has_part_at(line, at + 4)
    and has_part_at(line, at + 7)
}

pub spec fn has_part_at(line: [u8], at: Int) -> Bool {
  0 <= at <= line.size - 3
    and line[at] is ':' | ';'
    and line[at + 1] is '0'..='9'
    and line[at + 2] is '0'..='9'
}

spec fn covers(spans: [Span], label_start: Int) -> Bool {
  any span in spans { span.start <= label_start and label_start + 10 <= span.end }
}

proof fn label_has_three_marks(line: [u8], start: Int, place: Int, end: Int) {
  require 0 <= start <= place and end <= line.size
  claim if has_label_at(line, place) and place + 10 <= end {
    line[start..end].count(byte => is_mark(byte)) >= 3
  }

  // Count them one at a time.
  if has_label_at(line, place) and place + 10 <= end {
    prove line[start..place + 2].count(byte => is_mark(byte)) >= 1
    prove line[start..place + 5].count(byte => is_mark(byte)) >= 2
    prove line[start..place + 8].count(byte => is_mark(byte)) >= 3
  }
}

fn joins_digits(line: [u8], at: Int) -> Bool {
  is_mark(line[at]) and at + 1 < line.size and line[at + 1].is_digit()
}

pub fn marks_in(text: [u8]) -> Int { text.count(byte => is_mark(byte)) }
