// Finds the slips in a line of a caption file: what was probably meant to be a timecode, and isn't
// one. Each kind of slip has one function.
//
//   Kind                   Example        At the start of a line   Further along
//   near_misses            01:30:10.00    refuses the file         refuses the file
//   lettered_label         l1:30:10:00    refuses the file         refuses the file
//   lettered_hour          l:30:10:00     refuses the file         refuses the file
//   spoiled_label          01:30L10:00    refuses the file         warns
//   broken_near_miss       013:0-10:00    refuses the file         warns
//   label_without_frames   01:30:10       refuses the file         warns
//   label_without_marks    01301000       refuses the file         warns
import unicode
import ./entry { read_entry }
import ./label { fitting, full_shape, is_mark, shape_after_hour, short_shape, starts_with_shape }
import ./scan { Span, has_label_at, has_part_at, marks_in, timecode_spans }

// A label's own bytes, and those that are most often typed for them.
const label_like = ascii_set("0123456789:;.,OoIl")

// How many bytes a slip is looked for in, from where it starts.
const reach = 2 * full_shape.size

// Finds the slips that refuse a file, in a gap between a line's timecodes.
pub fn mistyped_spans(line: Str, gap: Span) -> List<Span> {
  require gap.start <= gap.end <= line.size
  claim if result.is_empty() { has_no_near_miss(line, gap.start, gap.end) }

  claim if result.is_empty() { not ends_in_lettered_label(line, gap) }

  // Away from the start of a line, the only other thing that's suspected is a letter in the hour.
  claim if has_no_near_miss(line, gap.start, gap.end) and gap.start > 0 {
    result.is_empty()
      == (not ends_in_lettered_label(line, gap) and lettered_hour(line, gap) is none)
  }

  var spans = near_misses(line, gap)
  if lettered_label(line, gap) is some(span) { spans.push(span) }
  if not spans.is_empty() { return spans }

  // One slip can be of several kinds: 01:30:10.00 is a near miss, and a spoiled label too. So that
  // it's only listed once, each of the remaining kinds only counts if nothing has been found yet.
  // The two above can't overlap, since a lettered label starts at the gap's last character.
  if lettered_hour(line, gap) is some(span) { return [span] }
  if gap.start > 0 { return [] }

  // The start of a line is where a cue belongs, so what's in doubt is taken for one there.
  opening = line[..gap.end]
  if doubtful_label(opening, indent_of(opening)) is some(span) { [span] } else { [] }
}

fn indent_of(line: Str) -> Size {
  unicode.split_prefix_where(
    line,
    it => it is ' ' | '\t' or unicode.is_default_ignorable(it),
  ).0.size
}

// Finds the slips that only warn, since they may be dialogue.
pub fn doubtful_spans(line: Str) -> List<Span> {
  var spans = List<Span>(), at = 0
  for next in timecode_spans(line) + [Span { start: line.size, end: line.size }] {
    while at < next.start {
      if doubtful_number(line, at, next.start) is some(span) {
        spans.push(Span { start: at + span.start, end: at + span.end })
        at += span.end
      } else {
        at += 1
      }
    }

    at = next.end
  }

  spans
}

// Looks at any number that starts here, and measures what it finds from here.
fn doubtful_number(line: Str, at: Size, gap_end: Size) -> Span? {
  if not line[at].is_digit() or (at > 0 and line[at - 1].is_digit()) { return none }

  // This only looks a little way ahead, or a long row of numbers would be read over and over.
  ahead = line[at..gap_end].first_bytes(reach)

  // It takes more to be suspected after a letter, since caption data is often in hexadecimal.
  if at > 0 and is_letter(line[at - 1]) {
    spoiled_label(ahead, 0)
  } else {
    doubtful_label(ahead, 0)
  }
}

// Finds a slip that starts here, of one of the four kinds that may also be dialogue.
fn doubtful_label(text: Str, start: Size) -> Span? {
  if spoiled_label(text, start) is some(span) { return span }
  if broken_near_miss(text, start) is some(span) { return span }

  word = Span { start, end: text.bytes.skip(start, label_like) }
  if label_without_frames(text, word) is some(span) { return span }
  label_without_marks(text, word)
}

// Finds each run of label-like bytes that's a near miss.
fn near_misses(line: Str, gap: Span) -> List<Span> {
  require gap.start <= gap.end <= line.size
  claim result.is_empty() == has_no_near_miss(line, gap.start, gap.end)

  text = line.bytes[..gap.end]

  // Most gaps have no mark at all, and needn't be read word by word.
  has_mark = text[gap.start..].any(byte => is_mark(byte))
  var spans = List<Span>(), at = if has_mark { gap.start } else { gap.end }
  while at < text.size {
    invariant if spans.is_empty() {
      every from in gap.start..at {
        every to in from..=gap.end { not has_near_miss_at(line, from, to) }
      }
    } else {
      not has_no_near_miss(line, gap.start, gap.end)
    }

    end = text.skip(at, label_like)
    prove is_near_miss(text[at..end]) == has_near_miss_at(line, at, end)
    prove every from in at..=end {
      every to in from..=gap.end {
        if has_near_miss_at(line, from, to) { to <= end and has_near_miss_at(line, at, end) }
      }
    }

    if is_near_miss(text[at..end]) { spans.push(digits_within(text, at, end)) }
    at = end + 1
  }

  spans
}

// It takes seven digits, since a time of day, such as 12:30:15, may be something that's said.
fn is_near_miss(word: [u8]) -> Bool { marks_in(word) >= 2 and digits_in(word) >= 7 }

pub spec fn has_no_near_miss(line: [u8], start: Int, end: Int) -> Bool {
  every from in start..end {
    every to in from..=end { not has_near_miss_at(line, from, to) }
  }
}

// Seven or more digits, with two or more marks and any commas, full stops or look-alike letters.
spec fn has_near_miss_at(line: [u8], from: Int, to: Int) -> Bool {
  0 <= from <= to <= line.size
    and (every i in from..to {
      line[i] is '0'..='9' | ':' | ';' | '.' | ',' | 'O' | 'o' | 'I' | 'l'
    })
    and line[from..to].count(byte => byte is '0'..='9') >= 7
    and line[from..to].count(byte => byte is ':' | ';') >= 2
}

// Finds a label whose first digit is a letter at the gap's end. The rest of l0:30:10:00 is a valid
// label, but not the one that was meant.
fn lettered_label(line: Str, gap: Span) -> Span? {
  claim (result is not none) == ends_in_lettered_label(line, gap)

  if gap.start >= gap.end { return none }
  start = try letter_before(line, gap.end)
  if not starts_with_shape(line.bytes[gap.end..], short_shape) { return none }
  Span { start, end: gap.end + short_shape.size }
}

// Whether the gap ends in a letter, and H:MM:SS:FF comes straight after it.
pub spec fn ends_in_lettered_label(line: Str, gap: Span) -> Bool {
  gap.start < gap.end and has_label_at(line, gap.end) and letter_before(line, gap.end) is not none
}

// Finds a label whose only hour digit is a letter, as in l:30:10:00. A letter that ends a word, as
// in Time:12:30:15, doesn't count.
fn lettered_hour(line: Str, gap: Span) -> Span? {
  claim if result is some(span) {
    letter_before(line, span.end - 9) == span.start
      and has_part_at(line, span.end - 9)
      and has_part_at(line, span.end - 6)
      and has_part_at(line, span.end - 3)
  }

  for at in gap.start..gap.end {
    if not is_mark(line[at]) or not starts_with_shape(line.bytes[at..gap.end], shape_after_hour) {
      continue
    }

    start = letter_before(line, at) else continue
    if letter_before(line, start) is none and line.get(start - 1)?.is_digit() != true {
      return Span { start, end: at + shape_after_hour.size }
    }
  }

  none
}

// Returns where the character before a place starts, if it's a letter of any alphabet. An accent
// counts as one, and so does a digit of another script, since neither could be a separator.
fn letter_before(line: Str, at: Size) -> Size? {
  claim if 0 < at <= line.size and line[at - 1] < 128 {
    (result is not none) == (line[at - 1] is 'a'..='z' | 'A'..='Z')
  }

  if at == 0 { return none }
  if line[at - 1] < 128 {
    return if is_letter(line[at - 1]) { at - 1 } else { none }
  }

  var before = line[..at]
  last = try before.next_back()
  if unicode.is_word_char(last) and not unicode.is_default_ignorable(last) {
    before.size
  } else {
    none
  }
}

// Finds a label that starts here, and has one character wrong or one too many.
fn spoiled_label(text: Str, start: Size) -> Span? {
  // Most numbers are caption data, with no mark in reach.
  if marks_in(text.bytes[start..].first_items(reach)) < 2 { return none }

  for shape in [full_shape, short_shape] {
    good = fitting(text[start..], shape)
    var rest = text[start + good..]
    if good == shape.size or rest.next_char() is none { continue }

    // An accent is part of the character that it follows.
    rest = unicode.split_prefix_where(rest, it => unicode.mark_category(it) is not none).1
    for missing in [shape[good..], shape[good + 1..]] {
      if starts_with_shape(rest, missing) {
        return Span { start, end: text.size - rest.size + missing.size }
      }
    }
  }

  none
}

// Finds a near miss that starts here, is as long as a label, and may have one byte of any kind.
fn broken_near_miss(text: [u8], start: Size) -> Span? {
  end = min(start + full_shape.size, text.size)
  digits = digits_in(text[start..end])
  if digits == 0 or digits + marks_in(text[start..end]) < full_shape.size - 1 { return none }
  span = digits_within(text, start, end)
  if is_near_miss(text[span.start..span.end]) { span } else { none }
}

// Finds hours, minutes and seconds alone, in a run of label-like bytes.
fn label_without_frames(text: [u8], word: Span) -> Span? {
  written = text[word.start..word.end]
  if marks_in(written) < 2 or digits_in(written) < 5 { return none }
  digits_within(text, word.start, word.end)
}

// Finds 01301000 or 01.30.10.00 in a run of label-like bytes, up to any comma that ends its column.
// A number such as 68547758, which no label could be, doesn't count.
fn label_without_marks(text: [u8], word: Span) -> Span? {
  column = text[word.start..word.end].cut(',').0
  if digits_in(column) != 8 { return none }
  if read_entry(column.utf8_lossy().replace(".", ":"), none) is :refused(_) { return none }
  digits_within(text, word.start, word.start + column.size)
}

// Narrows a part of the text to run from its first digit to its last.
fn digits_within(text: [u8], start: Size, end: Size) -> Span {
  first = text[start..end].find_where(byte => byte.is_digit()) else panic("it has no digits")
  last = text[start..end].find_last_where(byte => byte.is_digit()) else never
  Span { start: start + first, end: start + last + 1 }
}

fn is_letter(byte: u8) -> Bool { byte is 'a'..='z' | 'A'..='Z' }

fn digits_in(text: [u8]) -> Int { text.count(byte => byte.is_digit()) }
