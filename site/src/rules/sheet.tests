import ./explanation { Explanation }

test "each tolerance is the number of frames in its title" {
  tolerance = each(Tolerance.all)
  expect tolerance.title.starts_with("{tolerance.frames} frame")
}

test "a semicolon in any cue is a clue" {
  expect Side { texts: ["01:00:00;00", "02000000"] }.clues().punctuation == :semicolon
  expect Side { texts: ["01000000", "02:00:00;00"] }.clues().punctuation == :semicolon
  expect Side { texts: ["01000000", "02:00:00:00"] }.clues().punctuation == :colons
  expect Side { texts: ["01000000", "02:00:00:00", "03:00:00;00", ""] }.clues().punctuation
    == :semicolon
}

test "punctuation counts against a rate just when a mark that was typed disagrees with it" {
  (early, late) =
    (each("01000000", "01:00:00:00", "01:00:00;00"), each("02000000", "02:00:00:00", "02:00:00;00"))
  (pair, rate) = (Pair { early, late }, each(Rate.all))
  evidence = Sheet { segments: [TypedSegment { file: pair, picture: pair }] }.evidence()
    else panic("the cues are valid")
  made = evidence.assumptions(Explanation { file: rate, picture: rate, transfer: :same_speed })

  typed = "{early}{late}"
  misleads = if rate.title.ends_with(" DF") {
    typed.has(':') and not typed.has(';')
  } else {
    typed.has(';')
  }

  expect made.has(:file_punctuation) == misleads and made.has(:picture_punctuation) == misleads
}

test "a late cue counts as blank just when its field says so" {
  (late, gap) = each((" \t", Gap.any_late_cue), ("\u{b}", Gap.half_a_late_cue(0)))
  only = TypedSegment {
    file: Pair { early: "01000000", late },
    picture: Pair { early: "01000000" },
  }

  sheet = Sheet { segments: [only] }
  expect sheet.first_gap() == gap
  expect (sheet.file().entries()[1] == :refused(:blank)) == (gap == :any_late_cue)
}
