import ./explanation { Explanation }

test "each tolerance is the number of frames in its title" {
  tolerance = each(Tolerance.all)
  expect tolerance.title.starts_with("{tolerance.frames} frame")
}

test "a semicolon in either cue is a clue" {
  expect Side { early: "01:00:00;00", late: "02000000" }.clues().punctuation == :semicolon
  expect Side { early: "01000000", late: "02:00:00;00" }.clues().punctuation == :semicolon
  expect Side { early: "01000000", late: "02:00:00:00" }.clues().punctuation == :colons
}

test "punctuation counts against a rate just when a mark that was typed disagrees with it" {
  (early, late) =
    (each("01000000", "01:00:00:00", "01:00:00;00"), each("02000000", "02:00:00:00", "02:00:00;00"))
  (side, rate) = (Side { early, late }, each(Rate.all))
  evidence = Sheet { file: side, picture: side }.evidence() else panic("the cues are valid")
  made = evidence.assumptions(Explanation { file: rate, picture: rate, transfer: :same_speed })

  typed = "{early}{late}"
  misleads = if rate.title.ends_with(" DF") {
    typed.has(':') and not typed.has(';')
  } else {
    typed.has(';')
  }

  expect made.has(:file_punctuation) == misleads and made.has(:picture_punctuation) == misleads
}
