const sample = Label { hours: 1, minutes: 20, seconds: 3, frames: 45 }

expect Label.parse("01:20:03:45") == sample
expect Label.parse("01;20;03;45") == sample
expect sample.write(false) == "01:20:03:45"
expect sample.write(true) == "01:20:03;45"

test "text that isn't a label is refused" {
  text =
    each("", "01:20:03", "01:20:03:4", "01:20:03.45", "01:20:03:450", "0a:20:03:45", "-1:20:03:45")
  expect Label.parse(text) is none
}

test "a part that's too large is refused" {
  expect Label.parse(each("24:00:00:00", "00:60:00:00", "00:00:60:00", "00:00:00:60")) is none
}
