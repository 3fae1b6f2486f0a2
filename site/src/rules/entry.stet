// Reads a label that someone has typed, or says why it's refused.
import ./counting { Counting }
import ./label { Label, has_label_shape }
import ./rate { Rate }

pub type Refusal =
  | blank
  | misshapen
  | too_large
  | out_of_order
  | no_such_frame(Rate)
  | skipped(label: Label, counting: Counting, is_guessed: Bool)

pub type Entry = accepted(Label) | refused(Refusal)

pub fn Entry.label(self) -> Label? {
  :accepted(label) = self else return none
  label
}

pub fn has_semicolon(text: Str) -> Bool { text.has(';') }

// If the rate isn't known, a semicolon is taken at its word, and the label has to be one that
// drop-frame counting uses.
pub fn read_entry(text: Str, rate: Rate?) -> Entry {
  claim if result is :accepted(label) {
    if rate is some(known) {
      known.counting.has(label)
    } else {
      not (has_semicolon(text) and Counting.by_30_drop.is_skipped(label))
    }
  }

  written = spelled_out(text.trim())
  if written.is_empty() { return :refused(:blank) }
  if not has_label_shape(written) { return :refused(:misshapen) }
  label = Label.parse(written) else return :refused(:too_large)

  if rate is some(known) {
    if known.counting.is_skipped(label) { return :refused(:skipped(label, known.counting, false)) }
    if not known.counting.has(label) { return :refused(:no_such_frame(known)) }
  } else if has_semicolon(text) and Counting.by_30_drop.is_skipped(label) {
    return :refused(:skipped(label, :by_30_drop, true))
  }

  :accepted(label)
}

// People leave out the first zero, or type eight bare digits as they would on an editing keypad.
fn spelled_out(text: Str) -> Text {
  if text.size == 8 and text.bytes.all(byte => byte.is_digit()) {
    return "{text[0..2]}:{text[2..4]}:{text[4..6]}:{text[6..8]}"
  }

  if has_label_shape("0{text}") { "0{text}" } else { text }
}

pub fn Refusal.message(self) -> Text {
  match self {
    :blank => "Enter a timecode."
    :misshapen => "Write it as HH:MM:SS:FF, or as eight digits."
    :too_large => "Hours stop at 23, and no other part goes past 59."
    :out_of_order => "The late cue has to come after the early one, by less than 12 hours."
    :no_such_frame(rate) =>
      "At {rate.title}, the frames of a second run from 00 to {rate.counting.base - 1}."
    :skipped(label, counting, is_guessed) => {
      hint = if is_guessed { " If this isn't drop-frame, use colons." } else { "" }
      "Drop-frame skips this label: {describe_skip(label, counting)}.{hint}"
    }
  }
}

fn describe_skip(skipped: Label, counting: Counting) -> Text {
  before = Label.in_second(skipped.whole_seconds() - 1, counting.base - 1)
  after = Label { ..skipped, frames: counting.skips }
  "{counting.write(before)} is followed by {counting.write(after)}"
}
