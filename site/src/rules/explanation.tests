fn ratio_and_speed(file: Rate, picture: Rate, transfer: Transfer) -> Text {
  explanation = Explanation { file, picture, transfer }
  "{explanation.ratio().write()} at {explanation.speed().write()}"
}

expect ratio_and_speed(:fps_29_97_df, :fps_29_97_ndf, :same_speed) == "1 at 1"
expect ratio_and_speed(:fps_25, :fps_29_97_df, :same_speed) == "1200/1001 at 1"
expect ratio_and_speed(:fps_23_976, :fps_29_97_df, :same_speed) == "5/4 at 1"
expect ratio_and_speed(:fps_24, :fps_25, :new_speed) == "1 at 25/24"
expect ratio_and_speed(:fps_23_976, :fps_50, :new_speed) == "2 at 1001/960"
expect ratio_and_speed(:fps_25, :fps_29_97_df, :new_speed) == "5/4 at 960/1001"
expect ratio_and_speed(:fps_24, :fps_59_94_df, :new_speed) == "5/2 at 1000/1001"

test "no explanation changes the speed by as much as 5%" (explanation: Explanation) {
  speed = explanation.speed()
  expect (speed.top - speed.bottom).abs() * 20 < speed.bottom
  expect explanation.is_redundant() == (explanation.transfer == :new_speed and speed.is_one())
}
