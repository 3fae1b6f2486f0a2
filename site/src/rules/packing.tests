table Piece       | text: Str {
  mark            | "\u{feff}"
  both            | "\r\n"
  carriage_return | "\r"
  line_feed       | "\n"
  word            | "é"
}

test "any file is packed again just as it was" (pieces: List<Piece>) {
  file = pieces.map(piece => piece.text).join("")
  (text, packing) = unpack(file)
  expect packing.pack(text) == file
}

expect unpack("\u{feff}a\r\n\r\nb").0 == "a\n\nb"
expect unpack("a\r\nb\nc") == ("a\r\nb\nc", Packing.plain())
