// Finds what was probably meant to be a timecode, and isn't one.
import unicode
import ./entry { read_entry }
import ./label { has_label_shape, is_mark, written_size }
import ./scan { Span, has_label_at, has_part_at, marks_in, timecode_spans }

// A label's own bytes, and those that are most often typed for them.
const label_like = ascii_set("0123456789:;.,OoIl")

// Finds the mistyped timecodes in a gap between a line's real ones.
pub fn mistyped_spans(line: Str, gap: Span) -> List<Span> {
  require gap.start <= gap.end <= line.size
  claim if result.is_empty() { has_no_near_miss(line, gap.start, gap.end) }

  claim if result.is_empty() { not ends_in_lettered_label(line, gap) }

  // Away from the start of a line, the only other thing that's suspected is a letter in the hour.
  claim if has_no_near_miss(line, gap.start, gap.end) and gap.start > 0 {
    result.is_empty()
      == (not ends_in_lettered_label(line, gap) and lettered_hour(line, gap) is none)
  }

  text = line.bytes[..gap.end]

  // Most gaps have no mark at all, and needn't be read word by word.
  has_mark = text[gap.start..].any(byte => is_mark(byte))
  var spans = List<Span>(), at = if has_mark { gap.start } else { gap.end }
  while at < text.size {
    invariant if spans.is_empty() {
      every from in gap.start..at {
        every to in from..=gap.end { not is_near_miss(line, from, to) }
      }
    } else {
      not has_no_near_miss(line, gap.start, gap.end)
    }

    end = text.skip(at, label_like)
    prove is_more_than_a_time(text[at..end]) == is_near_miss(line, at, end)
    prove every from in at..=end {
      every to in from..=gap.end {
        if is_near_miss(line, from, to) { to <= end and is_near_miss(line, at, end) }
      }
    }

    if is_more_than_a_time(text[at..end]) { spans.push(digits_within(text, at, end)) }
    at = end + 1
  }

  if lettered_label(line, gap) is some(span) { spans.push(span) }
  if spans.is_empty() and lettered_hour(line, gap) is some(span) { return [span] }
  if spans.is_empty() and gap.start == 0 and mistyped_opening(line[..gap.end]) is some(span) {
    return [span]
  }

  spans
}

pub spec fn has_no_near_miss(line: [u8], start: Int, end: Int) -> Bool {
  every from in start..end {
    every to in from..=end { not is_near_miss(line, from, to) }
  }
}

// Seven or more digits, with two or more marks and any commas, full stops or look-alike letters.
spec fn is_near_miss(line: [u8], from: Int, to: Int) -> Bool {
  0 <= from <= to <= line.size
    and (every i in from..to {
      line[i] is '0'..='9' | ':' | ';' | '.' | ',' | 'O' | 'o' | 'I' | 'l'
    })
    and line[from..to].count(byte => byte is '0'..='9') >= 7
    and line[from..to].count(byte => byte is ':' | ';') >= 2
}

// Whether the gap ends in a letter, and H:MM:SS:FF comes straight after it.
pub spec fn ends_in_lettered_label(line: Str, gap: Span) -> Bool {
  gap.start < gap.end and has_label_at(line, gap.end) and letter_before(line, gap.end) is not none
}

// Finds a label whose first digit is a letter at the gap's end. The rest of l0:30:10:00 is a valid
// label, but not the one that was meant.
fn lettered_label(line: Str, gap: Span) -> Span? {
  end = gap.end + written_size - 1
  if gap.start == gap.end or end > line.size { return none }
  start = try letter_before(line, gap.end)
  if has_label_shape(concat(["0", line.bytes[gap.end..end]])) { Span { start, end } } else { none }
}

// Finds a label whose only hour digit is a letter, as in l:30:10:00. A letter that ends a word, as
// in Time:12:30:15, doesn't count.
fn lettered_hour(line: Str, gap: Span) -> Span? {
  claim if result is some(span) {
    letter_before(line, span.end - 9) == span.start
      and has_part_at(line, span.end - 9)
      and has_part_at(line, span.end - 6)
      and has_part_at(line, span.end - 3)
  }

  for at in gap.start..gap.end {
    if not is_mark(line[at]) or fitting(line.bytes[at..gap.end], after_hour) < after_hour.size {
      continue
    }

    start = letter_before(line, at) else continue
    if letter_before(line, start) is none and line.get(start - 1)?.is_digit() != true {
      return Span { start, end: at + after_hour.size }
    }
  }

  none
}

// Returns where the character before a place starts, if it's a letter of any alphabet. An accent
// counts as one, and so does a digit of another script, since neither could be a separator.
fn letter_before(line: Str, at: Size) -> Size? {
  claim if 0 < at <= line.size and line[at - 1] < 128 {
    (result is not none) == (line[at - 1] is 'a'..='z' | 'A'..='Z')
  }

  if at == 0 { return none }
  if line[at - 1] < 128 {
    return if is_letter(line[at - 1]) { at - 1 } else { none }
  }

  var before = line[..at]
  last = try before.next_back()
  if unicode.is_word_char(last) and not unicode.is_default_ignorable(last) {
    before.size
  } else {
    none
  }
}

// In a shape, 0 stands for any digit, and a colon for either mark.
const label_shapes: [Str] = ["00:00:00:00", "0:00:00:00"]
const after_hour = ":00:00:00"

// Finds a label that starts here, and has one character wrong or one too many.
fn spoiled_label(text: Str, start: Size) -> Span? {
  // Most numbers are caption data, with no mark in reach.
  if marks_in(text.bytes[start..].first_items(2 * written_size)) < 2 { return none }

  for shape in label_shapes {
    good = fitting(text[start..], shape)
    var rest = text[start + good..]
    if good == shape.size or rest.next_char() is none { continue }

    // An accent is part of the character that it follows.
    rest = unicode.split_prefix_where(rest, it => unicode.mark_category(it) is not none).1
    for missing in [shape[good..], shape[good + 1..]] {
      if fitting(rest, missing) == missing.size {
        return Span { start, end: text.size - rest.size + missing.size }
      }
    }
  }

  none
}

// How many bytes at the start of the text follow the shape.
fn fitting(text: [u8], shape: [u8]) -> Size {
  for i, wanted in shape {
    byte = text.get(i) else return i
    if not (if wanted == '0' { byte.is_digit() } else { is_mark(byte) }) { return i }
  }

  shape.size
}

// A time of day, such as 12:30:15, may be something that's said.
fn is_more_than_a_time(word: [u8]) -> Bool { marks_in(word) >= 2 and digits_in(word) >= 7 }

// Finds what would be taken for a mistyped timecode at the start of a line, wherever it is.
pub fn doubtful_spans(line: Str) -> List<Span> {
  var spans = List<Span>(), at = 0
  for next in timecode_spans(line) + [Span { start: line.size, end: line.size }] {
    while at < next.start {
      if doubtful_number(line, at, next.start) is some(span) {
        spans.push(Span { start: at + span.start, end: at + span.end })
        at += span.end
      } else {
        at += 1
      }
    }

    at = next.end
  }

  spans
}

// Looks at any number that starts here, and measures what it finds from here.
fn doubtful_number(line: Str, at: Size, gap_end: Size) -> Span? {
  if not line[at].is_digit() or (at > 0 and line[at - 1].is_digit()) { return none }

  // This only looks a little way ahead, or a long row of numbers would be read over and over.
  ahead = line[at..gap_end].first_bytes(2 * written_size)

  // It takes more to be suspected after a letter, since caption data is often in hexadecimal.
  if at > 0 and is_letter(line[at - 1]) { spoiled_label(ahead, 0) } else { mistyped_opening(ahead) }
}

// The start of a line is where a cue belongs, so it takes less to be suspected there.
fn mistyped_opening(line: Str) -> Span? {
  start = unicode.split_prefix_where(
    line,
    it => it is ' ' | '\t' or unicode.is_default_ignorable(it),
  ).0.size
  if spoiled_label(line, start) is some(span) { return span }

  text = line.bytes
  end = min(start + written_size, text.size)
  opening = text[start..end]
  has_one_slip = marks_in(opening) + digits_in(opening) >= written_size - 1
  if has_one_slip and digits_in(opening) > 0 {
    span = digits_within(text, start, end)
    if is_more_than_a_time(text[span.start..span.end]) { return span }
  }

  word = text[start..text.skip(start, label_like)]
  lacks_frames = marks_in(word) >= 2 and digits_in(word) >= 5
  if lacks_frames { return digits_within(text, start, start + word.size) }

  column = word.cut(',').0
  if is_label_without_marks(column) {
    digits_within(text, start, start + column.size)
  } else {
    none
  }
}

// That's 01301000 or 01.30.10.00, but not a number such as 68547758, which no label could be.
fn is_label_without_marks(word: [u8]) -> Bool {
  digits_in(word) == 8 and read_entry(word.utf8_lossy().replace(".", ":"), none) is :accepted(_)
}

// Narrows a part of the text to run from its first digit to its last.
fn digits_within(text: [u8], start: Size, end: Size) -> Span {
  first = text[start..end].find_where(byte => byte.is_digit()) else panic("it has no digits")
  last = text[start..end].find_last_where(byte => byte.is_digit()) else never
  Span { start: start + first, end: start + last + 1 }
}

fn is_letter(byte: u8) -> Bool { byte is 'a'..='z' | 'A'..='Z' }

fn digits_in(text: [u8]) -> Int { text.count(byte => byte.is_digit()) }
