import ./explanation { Explanation, Transfer }
import ./helpers { at, meeting }
import ./rate { Rate }

fn moved(cue: Str, file: Rate, picture: Rate, transfer: Transfer, pin: Meeting) -> Label? {
  correction = try Correction.pinned(Explanation { file, picture, transfer }.scaling(), pin)
  correction.convert(at(cue))?.label
}

test "an hour of non-drop labels is 3 seconds and 18 frames more in drop-frame" {
  pin = meeting("01:00:00:00", "01:00:00;00")
  expect moved("02:00:00:00", :fps_29_97_ndf, :fps_29_97_df, :same_speed, pin) == at("02:00:03;18")
  expect moved("01:01:00:00", :fps_29_97_ndf, :fps_29_97_df, :same_speed, pin) == at("01:01:00;02")
}

test "a film of 100 minutes is over in 96 at 25 fps, unless it keeps its speed" {
  pin = meeting("01:00:00:00", "10:00:00:00")
  expect moved("02:40:00:00", :fps_24, :fps_25, :new_speed, pin) == at("11:36:00:00")
  expect moved("02:40:00:00", :fps_24, :fps_25, :same_speed, pin) == at("11:40:00:00")
  expect moved("02:40:00:00", :fps_23_976, :fps_25, :same_speed, pin) == at("11:40:06:00")
}

test "either side may cross midnight, in either direction" {
  pin = meeting("23:30:00:00", "00:00:10:00")
  expect moved("00:20:00:00", :fps_24, :fps_25, :new_speed, pin) == at("00:48:10:00")
  expect moved("23:29:35:00", :fps_24, :fps_25, :new_speed, pin) == at("23:59:46:00")
}

test "a skipped label can't be converted, or pin a correction" {
  (sound, skipped) = (meeting("00:00:00;00", "00:00:00;00"), meeting("00:00:00;00", "00:01:00;00"))
  expect moved("00:01:00;00", :fps_29_97_df, :fps_29_97_df, :same_speed, sound) is none
  expect moved("00:05:05;00", :fps_29_97_df, :fps_29_97_df, :same_speed, skipped) is none
}
