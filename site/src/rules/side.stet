// All that has been typed about the file, or about the picture, and which of it is accepted.
import ./counting { Counting }
import ./entry { Entry, has_semicolon, read_entry }
import ./evidence { Clues, is_after, punctuation_in }
import ./label { Label }
import ./rate { Rate }
import ./standard { has_label }

// `texts` are in the form's order: each segment's early cue, and then its late one.
pub data Side { rate: Rate? = none, texts: List<Text> }

pub fn Side.entries(self) -> List<Entry> {
  claim result.size == @texts.size
  claim every i, entry in result {
    if entry is :accepted(label) { @label_at(i) == label }
  }

  claim (every entry in result { entry is :accepted(_) | :refused(:blank) }) == @is_valid()

  read = @texts.map(text => @read(text))
  List.filled_by(read.size, i => {
    if is_in_order(i, read) { return read[i] }
    :refused(if i == 1 { :out_of_order } else { :out_of_sequence })
  })
}

// With no rate, a semicolon means 29.97 DF, unless another cue's frames show that it's 59.94 DF.
fn Side.read(self, text: Str) -> Entry {
  entry = read_entry(text, @rate)
  if @rate is not none or not has_semicolon(text) { return entry }
  label = entry.label() else return entry
  if Counting.by_60_drop.is_skipped(label) and @texts.any(other => counts_past_30(other)) {
    return :refused(:skipped(label, :by_60_drop, true))
  }

  entry
}

fn counts_past_30(text: Str) -> Bool {
  read_entry(text, none) is :accepted(label) and label.frames >= Counting.by_30_drop.base
}

// A cue is only compared with the first and with the one before it, so that one slip doesn't bring
// a complaint about every cue that follows.
fn is_in_order(at: Size, read: [Entry]) -> Bool {
  label = read[at].label() else return true
  first = read[..at].first_where(entry => entry is :accepted(_))?.label() else return true
  previous = read[..at].last_where(entry => entry is :accepted(_))?.label() else never
  is_after(label, first) and is_after(label, previous)
}

pub fn Side.clues(self) -> Clues {
  Clues { rate: @rate, punctuation: punctuation_in(@texts.join("")) }
}

pub spec fn Side.label_at(self, at: Int) -> Label? {
  :accepted(label) = read_entry(try @texts.get(at), @rate) else return none
  label
}

// Each cue is blank or accepted, and comes after all that are before it, by less than 12 hours.
pub spec fn Side.is_valid(self) -> Bool {
  (every i, text in @texts { text.is_blank() or @label_at(i) is not none })
    and (every i in 0..@texts.size {
      every j in 0..@texts.size {
        if @label_at(i) is some(label) and @label_at(j) is some(other) {
          (j >= i or is_after(label, other))
            and (@rate is not none or suits_its_marks(@texts[i], label, other))
        }
      }
    })
}

// A label with a semicolon needs a drop-frame rate that has it, and counts as high as the other.
spec fn suits_its_marks(text: Str, label: Label, other: Label) -> Bool {
  not text.has(';')
    or (has_label(:fps_29_97_df, label) and other.frames <= 29)
    or has_label(:fps_59_94_df, label)
}

// Cues that are written as drop-frame are only accepted if some drop-frame rate has them all.
pub proof fn semicolons_leave_a_drop_frame_rate(side: Side) {
  require side.rate is none and every text in side.texts { text.has(';') or text.is_blank() }

  spec entries = side.entries()
  claim if every entry in entries { entry is :accepted(_) | :refused(:blank) } {
    (every entry in entries {
      if entry is :accepted(label) { has_label(:fps_29_97_df, label) }
    })
      or every entry in entries {
        if entry is :accepted(label) { has_label(:fps_59_94_df, label) }
      }
  }
}
