test "each tolerance is the number of frames in its title" {
  tolerance = each(Tolerance.all)
  expect tolerance.title.starts_with("{tolerance.frames} frame")
}

test "a semicolon in either cue is a clue" {
  expect Side { early: "01:00:00;00", late: "02000000" }.clues().has_semicolon
  expect Side { early: "01000000", late: "02:00:00;00" }.clues().has_semicolon
  expect not Side { early: "01000000", late: "02:00:00:00" }.clues().has_semicolon
}
