// All that has been typed about the file, or about the picture, and which of it is accepted.
import ./entry { Entry, is_left_blank, read_entry, read_in_form }
import ./evidence { Clues, is_after, punctuation_in }
import ./label { Label }
import ./rate { Rate }
import ./standard { has_label }

// `texts` are in the form's order: each segment's early cue, and then its late one.
pub data Side { rate: Rate? = none, texts: List<Text> }

pub fn Side.entries(self) -> List<Entry> {
  claim result.size == @texts.size
  claim every i, entry in result {
    if entry is :accepted(_) | :refused(:blank) { entry.label() == @label_at(i) }
  }

  claim every i, entry in result { (entry == :refused(:blank)) == is_left_blank(@texts[i]) }
  claim (every entry in result { entry is :accepted(_) | :refused(:blank) }) == @is_valid()

  read = @texts.map(text => @read(text))
  prove every i, entry in read {
    (entry is :accepted(_) | :refused(:blank)) == @is_readable(i)
      and if @is_readable(i) { entry.label() == @label_at(i) }
  }

  prove every j in 0..read.size {
    every i in 0..j {
      if all_in_order(read) { follows(read[j], read[i]) }
    }
  } by {
    order_carries_over(read, i, j)
  }

  prove if every j in 0..read.size {
    every i in 0..j { follows(read[j], read[i]) }
  } {
    every i in 0..read.size { is_in_order(i, read) }
  }

  List.filled_by(read.size, i => {
    if is_in_order(i, read) { return read[i] }
    :refused(if i == 1 { :out_of_order } else { :out_of_sequence })
  })
}

fn Side.read(self, text: Str) -> Entry {
  claim if read_entry(text, @rate) is :accepted(label) {
    if @rate is not none or @suits_all(text, label) {
      result == :accepted(label)
    } else {
      result is :refused(:skipped(_, _, _))
    }
  } else {
    result == read_entry(text, @rate)
  }

  read_in_form(text, @rate, @texts)
}

// A cue is only compared with the first and with the one before it, so that one slip doesn't bring
// a complaint about every cue that follows.
fn is_in_order(at: Size, read: [Entry]) -> Bool {
  require at < read.size
  claim never panics

  label = read[at].label() else return true
  first = read[..at].first_where(entry => entry is :accepted(_))?.label() else return true
  previous = read[..at].last_where(entry => entry is :accepted(_))?.label() else never
  is_after(label, first) and is_after(label, previous)
}

pub fn Side.clues(self) -> Clues {
  Clues { rate: @rate, punctuation: punctuation_in(@texts.join("")) }
}

pub spec fn Side.label_at(self, at: Int) -> Label? {
  :accepted(label) = read_entry(try @texts.get(at), @rate) else return none
  label
}

// Each cue is blank or accepted, and comes after all that are before it, by less than 12 hours.
pub spec fn Side.is_valid(self) -> Bool {
  (every i in 0..@texts.size { @is_readable(i) }) and every j in 0..@texts.size {
    every i in 0..j {
      if @label_at(i) is some(earlier) and @label_at(j) is some(later) { is_after(later, earlier) }
    }
  }
}

spec fn Side.is_readable(self, at: Int) -> Bool {
  text = @texts.get(at) else return false
  label = @label_at(at) else return is_left_blank(text)
  @rate is not none or @suits_all(text, label)
}

spec fn Side.suits_all(self, text: Str, label: Label) -> Bool {
  every written in @texts {
    if read_entry(written, none) is :accepted(other) { suits_its_marks(text, label, other) }
  }
}

// A label with a semicolon needs a drop-frame rate that has it, and counts as high as the other.
spec fn suits_its_marks(text: Str, label: Label, other: Label) -> Bool {
  not text.has(';')
    or (has_label(:fps_29_97_df, label) and other.frames <= 29)
    or has_label(:fps_59_94_df, label)
}

spec fn all_in_order(read: [Entry]) -> Bool {
  every i in 0..read.size { is_in_order(i, read) }
}

spec fn follows(later: Entry, earlier: Entry) -> Bool {
  if later is :accepted(a) and earlier is :accepted(b) { is_after(a, b) } else { true }
}

// Following the first cue and the previous one is enough to follow them all.
proof fn order_carries_over(read: [Entry], earlier: Size, later: Size) {
  require earlier < later < read.size
  decreases later
  claim if all_in_order(read) { follows(read[later], read[earlier]) }

  if not all_in_order(read) { return }
  if read[earlier] is not :accepted(_) or read[later] is not :accepted(_) { return }
  first = read[..later].find_where(entry => entry is :accepted(_)) else never
  previous = read[..later].find_last_where(entry => entry is :accepted(_)) else never
  if earlier < previous {
    order_carries_over(read, earlier, previous)
    order_carries_over(read, first, previous)
    if first < earlier { order_carries_over(read, first, earlier) }
  }
}

// Cues that are written as drop-frame are only accepted if some drop-frame rate has them all.
pub proof fn semicolons_leave_a_drop_frame_rate(side: Side) {
  require side.rate is none and every text in side.texts { text.has(';') or is_left_blank(text) }

  spec entries = side.entries()
  claim if every entry in entries { entry is :accepted(_) | :refused(:blank) } {
    (every entry in entries {
      if entry is :accepted(label) { has_label(:fps_29_97_df, label) }
    })
      or every entry in entries {
        if entry is :accepted(label) { has_label(:fps_59_94_df, label) }
      }
  }
}
