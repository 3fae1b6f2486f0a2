import ./helpers { at }

fn complaint(text: Str, rate: Rate?) -> Text? {
  :refused(refusal) = read_entry(text, rate) else return none
  refusal.message()
}

test "a label can be typed in several ways" {
  text = each("01:02:03:04", " 01:02:03;04 ", "1:02:03:04", "01020304")
  expect read_entry(text, none) == :accepted(at("01:02:03:04"))
}

test "a label that's half typed, or is a time in decimals, isn't guessed at" {
  text = each("01:02:03:4", "0102030", "01:02:03", "00:00:01.50", "00:00:01,500", "éééé")
  expect read_entry(text, none) == :refused(:misshapen)
}

test "a label that's accepted is the one that was typed, in any of its forms" (label: Label) {
  written = label.write(false)
  text = each(
    written,
    written.replace(":", ""),
    written.replace(":", ";"),
    "\t{written.strip_prefix("0") else written} ",
  )
  expect read_entry(text, :fps_60) == :accepted(label)
}

expect read_entry("  ", none) == :refused(:blank)
expect read_entry("24:00:00:00", none) == :refused(:too_large)
expect complaint("00:00:00:25", :fps_25) == "At 25, the frames of a second run from 00 to 24."

test "a skipped label is refused at a drop-frame rate, however it's punctuated" {
  text = each("00:01:00;01", "00:01:00:01", "00010001")
  expect complaint(text, :fps_29_97_df)
    == "Drop-frame skips this label: 00:00:59;29 is followed by 00:01:00;02."
  expect complaint(text, :fps_59_94_df)
    == "Drop-frame skips this label: 00:00:59;59 is followed by 00:01:00;04."
  expect complaint(text, :fps_29_97_ndf) is none
}

test "with no rate, only a semicolon makes a label drop-frame" {
  expect read_entry("00:01:00;00", none) is :refused(:skipped(_, _, true))
  expect read_entry("00:01:00:00", none) is :accepted(_)
}

test "a label is accepted just when its rate has it" (label: Label, rate: Rate) {
  entry = read_entry(rate.counting.write(label), rate)
  expect (entry == :accepted(label)) == rate.counting.has(label)
}
