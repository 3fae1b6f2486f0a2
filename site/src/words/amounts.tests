import ../rules/model

// Reads a length such as "2 min 24 s" back as seconds.
fn seconds_in(length: Str) -> F64 {
  var total = 0.0
  for part in length.split(' ').list().chunks(2) {
    unit = match part[1] {
      "h" => 3600.0
      "min" => 60.0
      "s" => 1.0
      else => panic("not a unit")
    }

    total += unit * (part[0].to_float() else panic("not a number"))
  }

  total
}

test "a figure reads back as the time that its frames last, and says which way" (
  rate: Rate,
  size: u32,
  is_early: Bool,
) {
  count = 1 + Int(size) % each(4000, 2_592_000)
  signed = if is_early { -count } else { count }
  (written, way) = lateness(signed, rate).cut_last(' ')
  expect way == if is_early { "early" } else { "late" }
  expect drift(signed, rate) == "{written} {if is_early { "earlier" } else { "later" }}"

  // It's rounded to the thousandth, and from a minute up, that's rounded to the second.
  exact = F64(count) / model.fps(rate)
  expect (seconds_in(written) - exact).abs() <= if exact < 60.0 { 0.000_501 } else { 0.500_501 }
}
