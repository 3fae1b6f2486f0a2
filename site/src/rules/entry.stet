// Reads a label that someone has typed, or says why it's refused.
//
// Only this file decides when a semicolon refuses a label. A rate that the captioner has chosen
// overrules it. Otherwise it's taken at its word, and refuses a label that drop-frame skips. Frames
// 00 and 01 always count. Only 59.94 skips 02 and 03, so those take some sign of that rate: another
// cue's frames in `read_in_form`, or the row's rate in `read_under_row`.
import ./counting { Counting, label_comes_back_unchanged }
import ./label { Label, has_label_shape, short_shape, starts_with_shape }
import ./rate { Rate }

pub type Refusal =
  | blank
  | misshapen
  | too_large
  | out_of_order
  | out_of_sequence
  | no_such_frame(Rate)
  | skipped(label: Label, counting: Counting, is_guessed: Bool)

pub type Entry = accepted(Label) | refused(Refusal)

pub fn Entry.label(self) -> Label? {
  :accepted(label) = self else return none
  label
}

pub fn is_left_blank(text: Str) -> Bool { text.trim().is_empty() }

pub fn read_entry(text: Str, rate: Rate?) -> Entry {
  // It accepts the label that was typed and no other, and only refuses one that it has to.
  claim every label: Label {
    (result == :accepted(label)) == (spells(text.trim(), label) and is_usable(label, text, rate))
  }

  claim (result == :refused(:blank)) == is_left_blank(text)

  written = spelled_out(text.trim())
  if written.is_empty() { return :refused(:blank) }
  label = Label.parse(written)
    else return :refused(if has_label_shape(written) { :too_large } else { :misshapen })

  known = rate else return heed_semicolon(:accepted(label), text, :by_30_drop)
  if known.counting.is_skipped(label) { return :refused(:skipped(label, known.counting, false)) }
  if not known.counting.has(label) { return :refused(:no_such_frame(known)) }
  :accepted(label)
}

// Reads one of the form's cues. `side` is all that's been typed for the file, or for the picture.
pub fn read_in_form(text: Str, rate: Rate?, side: [Text]) -> Entry {
  entry = read_entry(text, rate)
  if rate is not none { return entry }
  at_59_94 = heed_semicolon(entry, text, :by_60_drop)
  if at_59_94 != entry and side.any(other => counts_past_30(other)) { at_59_94 } else { entry }
}

fn counts_past_30(text: Str) -> Bool {
  read_entry(text, none) is :accepted(label) and label.frames >= Counting.by_30_drop.base
}

// Reads a label at the rate of a row of the ranking, which is only a guess unless it was chosen.
pub fn read_under_row(text: Str, rate: Rate, is_chosen: Bool) -> Entry {
  entry = read_entry(text, rate)
  if is_chosen { return entry }
  heed_semicolon(entry, text, if rate.counting.base == 60 { :by_60_drop } else { :by_30_drop })
}

// The form can take an early cue such as 01:31:00;02, which a guess of 59.94 or 60 would refuse. A
// time from the picture is read as any label is, except that it may always be an early cue.
pub fn read_time_under_row(
  text: Str,
  rate: Rate,
  is_chosen: Bool,
  is_early_cue: fn(Label) -> Bool,
) -> Entry {
  if not is_chosen and read_entry(text, none) is :accepted(time) and is_early_cue(time) {
    return :accepted(time)
  }

  read_under_row(text, rate, is_chosen)
}

fn heed_semicolon(entry: Entry, text: Str, dropping: Counting) -> Entry {
  if entry is :accepted(label) and text.has(';') and dropping.is_skipped(label) {
    return :refused(:skipped(label, dropping, true))
  }

  entry
}

// The ways to type a label: 01004802, 1:00:48:02 and 01:00:48:02, with a semicolon for any colon.
pub spec fn spells(text: [u8], label: Label) -> Bool {
  if text.size == 8 {
    return has_pair(text, 0, label.hours)
      and has_pair(text, 2, label.minutes)
      and has_pair(text, 4, label.seconds)
      and has_pair(text, 6, label.frames)
  }

  has_hours = (text.size == 10 and label.hours < 10 and text[0] == '0' + label.hours)
    or (text.size == 11 and has_pair(text, 0, label.hours))
  has_hours
    and has_marked_pair(text, text.size - 9, label.minutes)
    and has_marked_pair(text, text.size - 6, label.seconds)
    and has_marked_pair(text, text.size - 3, label.frames)
}

spec fn has_pair(text: [u8], at: Int, number: Int) -> Bool {
  0 <= at < text.size - 1 and text[at] == '0' + number / 10 and text[at + 1] == '0' + number % 10
}

spec fn has_marked_pair(text: [u8], at: Int, number: Int) -> Bool {
  0 <= at < text.size and text[at] is ':' | ';' and has_pair(text, at + 1, number)
}

spec fn is_usable(label: Label, text: [u8], rate: Rate?) -> Bool {
  if rate is some(known) { return known.counting.has(label) }
  not (text.has(';') and Counting.by_30_drop.is_skipped(label))
}

// People leave out the first zero, or type eight bare digits as they would on an editing keypad.
fn spelled_out(text: Str) -> Text {
  if text.size == 8 and text.bytes.all(byte => byte.is_digit()) {
    return "{text[0..2]}:{text[2..4]}:{text[4..6]}:{text[6..8]}"
  }

  if text.size == short_shape.size and starts_with_shape(text, short_shape) {
    "0{text}"
  } else {
    text
  }
}

pub fn Refusal.message(self) -> Text {
  match self {
    :blank => "Enter a timecode."
    :misshapen => "Write it as HH:MM:SS:FF, or as eight digits."
    :too_large => "Hours stop at 23, and no other part goes past 59."
    :out_of_order => "The late cue has to come after the early one, by less than 12 hours."
    :out_of_sequence => "It's out of order. Each cue has to come after the one before it, and less than 12 hours after the first."
    :no_such_frame(rate) =>
      "At {rate.title}, the frames of a second run from 00 to {rate.counting.base - 1}."
    :skipped(label, counting, is_guessed) => {
      hint = if is_guessed { " If this isn't drop-frame, use colons." } else { "" }
      "Drop-frame skips this label: {describe_skip(label, counting)}.{hint}"
    }
  }
}

fn describe_skip(skipped: Label, counting: Counting) -> Text {
  before = Label.in_second(skipped.whole_seconds() - 1, counting.base - 1)
  after = Label { ..skipped, frames: counting.skips }
  "{counting.write(before)} is followed by {counting.write(after)}"
}

// From the text that's typed, to a frame, and back to text that reads as the same label.
pub proof fn typed_label_comes_back_unchanged(text: Str, label: Label, rate: Rate) {
  spec counting = rate.counting
  claim if spells(text.trim(), label) and counting.has(label) {
    read_entry(text, rate) is :accepted(typed)
      and counting.frame_of(typed) is some(frame)
      and read_entry(counting.write(counting.label_of(frame)), rate) == :accepted(label)
  }

  label_comes_back_unchanged(counting, label)
  if counting.has(label) { written_label_is_accepted(label, rate) }
}

// Any label that the page writes can be typed in again, whether or not its rate is given.
pub proof fn written_label_is_accepted(label: Label, rate: Rate) {
  require rate.counting.has(label)
  claim spells(rate.counting.write(label), label)
  claim read_entry(rate.counting.write(label), rate) == :accepted(label)
  claim read_entry(rate.counting.write(label), none) == :accepted(label)
}
