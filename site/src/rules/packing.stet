// What a file has round its text. A text field would lose this, so it's put aside when the file is
// opened, and put back in the download.

const byte_order_mark = "\u{feff}"

pub type Packing { has_mark: Bool, line_end: Text }

pub fn Packing.plain() -> Packing { Packing { has_mark: false, line_end: "\n" } }

// If the lines don't all end alike, their ends are left as they are.
pub fn unpack(file: Str) -> (Text, Packing) {
  // A text field ends a line at a CR, and the rest of the page only at an LF.
  claim not result.0.has('\r')

  text = file.strip_prefix(byte_order_mark) else file
  line_end = ["\r\n", "\r"].first_where(end => ends_every_line(end, text)) else "\n"
  (text.replace(line_end, "\n"), Packing { has_mark: text.size < file.size, line_end })
}

fn ends_every_line(end: Str, text: Str) -> Bool {
  text.contains(end) and not text.replace(end, "").has('\n')
}

pub fn Packing.pack(self, text: Str) -> Text {
  mark = if @has_mark { byte_order_mark } else { "" }
  "{mark}{text.replace("\n", @line_end)}"
}
