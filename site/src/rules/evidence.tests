import ./helpers { at, seen }

expect is_after(at("01:00:00:01"), at("01:00:00:00"))
expect is_after(at("00:20:00:00"), at("23:30:00:00"))
expect not is_after(at("01:00:00:00"), at("01:00:00:00"))
expect not is_after(at("01:00:00:00"), at("01:50:00:00"))

test "a rate that was given is never an assumption" {
  unknown = seen("01:00:00;00 01:00:00:00 02:00:00;00 02:00:00:00", none)
  odd = Explanation { file: :fps_30, picture: :fps_59_94_df, transfer: :new_speed }
  expect unknown.assumptions(odd) == Assumption.all

  given = Evidence {
    ..unknown,
    file: Clues { rate: :fps_30, has_semicolon: true },
    picture: Clues { rate: :fps_59_94_df },
  }

  expect given.assumptions(odd) == [Assumption.new_rate, Assumption.new_speed]
}
