table Piece       | text: Str {
  mark            | "\u{feff}"
  both            | "\r\n"
  carriage_return | "\r"
  line_feed       | "\n"
  word            | "é"
}

test "any file is packed again just as it was" (pieces: List<Piece>) {
  file = pieces.map(piece => piece.text).join("")
  (text, packing) = unpack(file)
  expect packing.pack(text) == file
}

expect unpack("\u{feff}a\r\n\r\nb").0 == "a\n\nb"

type Ending = crlf | cr | lf

test "however its endings are mixed, a file is unpacked into the lines that it was made of" (
  lines: List<(Ending, Bool)>,
) {
  var file = "", expected = ""
  for (ending, is_empty) in lines {
    // A CR and the LF of an empty line would be one CRLF.
    words = if is_empty and not (ending == :lf and file.ends_with("\r")) { "" } else { "é" }
    file.add(words + ["\r\n", "\r", "\n"][Int(ending)])
    expected.add("{words}\n")
  }

  expect unpack(file).0 == expected
}
