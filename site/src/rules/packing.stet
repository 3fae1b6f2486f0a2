// What a file has round its text. A text field would lose this, so it's put aside when the file is
// opened, and put back in the download.

pub const byte_order_mark = "\u{feff}"

table LineEnd | text: Str {
  lf          | "\n"
  cr          | "\r"
  crlf        | "\r\n"
}

type LineEnds = alike(LineEnd) | mixed(List<LineEnd>)

pub type Packing { has_mark: Bool, line_ends: LineEnds }

pub fn Packing.plain() -> Packing { Packing { has_mark: false, line_ends: :alike(:lf) } }

pub fn unpack(file: Str) -> (Text, Packing) {
  // A text field ends a line at a CR, and the rest of the page only at an LF.
  claim not result.0.has('\r')

  text = file.strip_prefix(byte_order_mark) else file
  packing = Packing { has_mark: text.size < file.size, line_ends: line_ends_of(text) }
  (text.replace("\r\n", "\n").replace("\r", "\n"), packing)
}

fn line_ends_of(text: Str) -> LineEnds {
  var ends = List<LineEnd>()
  for at, byte in text.bytes {
    if byte == '\r' {
      ends.push(if text.get(at + 1) == '\n' { :crlf } else { :cr })
    } else if byte == '\n' and text.get(at - 1) != '\r' {
      ends.push(:lf)
    }
  }

  first = ends.first() else LineEnd.lf
  if ends.all(end => end == first) { :alike(first) } else { :mixed(ends) }
}

// After an edit there's no telling which line had which end, so mixed ones all become LF.
pub fn Packing.forget_mixed_ends(edit self) {
  if @line_ends is :mixed(_) { @line_ends = :alike(:lf) }
}

// If the ends are mixed, the text has to have as many lines as the file had.
pub fn Packing.pack(self, text: Str) -> Text {
  var file: Text = if @has_mark { byte_order_mark } else { "" }
  match @line_ends {
    :alike(end) => file.add(text.replace("\n", end.text))
    :mixed(ends) => for i, line in text.split('\n').list() {
      if i > 0 { file.add(ends[i - 1].text) }
      file.add(line)
    }
  }

  file
}
