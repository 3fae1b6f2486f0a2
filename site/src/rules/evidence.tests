import ./explanation { all_explanations }
import ./helpers { at, seen }
import ./model

expect is_after(at("01:00:00:01"), at("01:00:00:00"))
expect is_after(at("00:20:00:00"), at("23:30:00:00"))
expect not is_after(at("01:00:00:00"), at("01:00:00:00"))
expect not is_after(at("01:00:00:00"), at("01:50:00:00"))

test "a rate that was given is never an assumption" {
  unknown = seen("01:00:00;00 01:00:00:00 02:00:00;00 02:00:00:00", none)
  odd = Explanation { file: :fps_30, picture: :fps_59_94_df, transfer: :new_speed }
  expect unknown.assumptions(odd) == Assumption.all

  given = Evidence {
    ..unknown,
    file: Clues { rate: :fps_30, punctuation: :semicolon },
    picture: Clues { rate: :fps_59_94_df },
  }

  expect given.assumptions(odd) == [Assumption.new_rate, Assumption.new_speed]
}

test "each assumption is about its own side, and is made just when it's needed" {
  explanation = each(all_explanations())
  (file, picture) = (explanation.file, explanation.picture)
  common = ["23.976", "24", "25", "29.97 DF", "29.97 NDF"]
  made = seen("01:00:00;00 01:00:00:00 02:00:00;00 02:00:00:00", none).assumptions(explanation)
  expect made.has(:new_rate) == (model.fps(file) != model.fps(picture))
  expect made.has(:new_speed) == (explanation.transfer == :new_speed)
  expect made.has(:rare_file_rate) != common.has(file.title)
  expect made.has(:rare_picture_rate) != common.has(picture.title)
  expect made.has(:file_punctuation) != file.title.ends_with(" DF")
  expect made.has(:picture_punctuation) == picture.title.ends_with(" DF")
}

test "the span is that of the segment whose cues are farthest apart in the file" {
  evidence = seen(
    "01:00:00:00 01:00:00:00 01:00:30:00 01:00:50:00, 01:10:00:00 01:12:00:00 01:10:45:00 01:12:45:00, 02:00:00:00 02:00:00:00",
    none,
  )
  expect evidence.span() == 45
}
