// A timecode label, such as 01:00:48;02. It is only a name. Which frame it names, if any, depends
// on how the frames are counted.

pub const seconds_per_day = 86_400

pub type Hours = Int where 0 <= it < 24
pub type UnderSixty = Int where 0 <= it < 60

pub data Label { hours: Hours, minutes: UnderSixty, seconds: UnderSixty, frames: UnderSixty }

pub fn Label.in_second(second: Int, frames: UnderSixty) -> Label {
  require 0 <= second < seconds_per_day
  claim result.whole_seconds() == second and result.frames == frames

  Label { hours: second / 3600, minutes: second / 60 % 60, seconds: second % 60, frames }
}

pub fn Label.whole_minutes(self) -> Int { @hours * 60 + @minutes }

pub fn Label.whole_seconds(self) -> Int { @whole_minutes() * 60 + @seconds }

// By custom, a semicolon before the frames marks a drop-frame label.
pub fn Label.write(self, has_semicolon: Bool) -> Text {
  mark = if has_semicolon { ";" } else { ":" }
  "{@clock()}{mark}{@frames.zero_pad(2)}"
}

// Writes the label without its frames.
pub fn Label.clock(self) -> Text {
  "{@hours.zero_pad(2)}:{@minutes.zero_pad(2)}:{@seconds.zero_pad(2)}"
}

// How a label is written. In a shape, 0 stands for any digit, and a colon for either mark. A full
// stop isn't a mark, since 00:00:01.50 is more likely to be a second and a half than frame 50.
pub const full_shape: Str = "00:00:00:00"
pub const short_shape: Str = full_shape[1..]
pub const shape_after_hour: Str = full_shape[2..]

pub fn has_label_shape(text: [u8]) -> Bool {
  text.size == full_shape.size and starts_with_shape(text, full_shape)
}

pub fn starts_with_shape(text: [u8], shape: [u8]) -> Bool { fitting(text, shape) == shape.size }

// How many bytes at the start of the text follow the shape.
pub fn fitting(text: [u8], shape: [u8]) -> Size {
  for i, wanted in shape {
    byte = text.get(i) else return i
    if not (if wanted == '0' { byte.is_digit() } else { is_mark(byte) }) { return i }
  }

  shape.size
}

pub fn Label.parse(text: [u8]) -> Label? {
  if not has_label_shape(text) { return none }
  Label {
    hours: try Hours.of(pair(text, 0)),
    minutes: try UnderSixty.of(pair(text, 3)),
    seconds: try UnderSixty.of(pair(text, 6)),
    frames: try UnderSixty.of(pair(text, 9)),
  }
}

pub fn is_mark(byte: u8) -> Bool { byte is ':' | ';' }

fn pair(text: [u8], at: Int) -> Int { Int(text[at] - '0') * 10 + Int(text[at + 1] - '0') }

pub proof fn written_label_reads_back(label: Label, has_semicolon: Bool) {
  claim Label.parse(label.write(has_semicolon)) == label
}
