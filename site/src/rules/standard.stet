// What each rate really is, written out again from the standards. The claims about rates, ratios
// and speeds are measured against this, so it mustn't use the code's own tables.
import ./label { Label }
import ./rate { Rate }

// Every rate shows a whole number of frames in 1001 seconds.
pub spec fn frames_in_1001s(rate: Rate) -> Int {
  match rate {
    :fps_23_976 => 24_000
    :fps_24 => 24_024
    :fps_25 => 25_025
    :fps_29_97_df | :fps_29_97_ndf => 30_000
    :fps_30 => 30_030
    :fps_50 => 50_050
    :fps_59_94_df | :fps_59_94_ndf => 60_000
    :fps_60 => 60_060
  }
}

// How many images of a film go by in that time, once its speed has been changed to suit the rate.
pub spec fn film_in_1001s(rate: Rate) -> Int {
  match rate {
    :fps_23_976 | :fps_29_97_df | :fps_29_97_ndf | :fps_59_94_df | :fps_59_94_ndf => 24_000
    :fps_24 | :fps_30 | :fps_60 => 24_024
    :fps_25 | :fps_50 => 25_025
  }
}

// How many frames an hour of timecode has, whether or not it keeps pace with the clock.
pub spec fn frames_in_an_hour(rate: Rate) -> Int {
  match rate {
    :fps_23_976 | :fps_24 => 86_400
    :fps_25 => 90_000
    :fps_29_97_df => 107_892
    :fps_29_97_ndf | :fps_30 => 108_000
    :fps_50 => 180_000
    :fps_59_94_df => 215_784
    :fps_59_94_ndf | :fps_60 => 216_000
  }
}

pub spec fn has_label(rate: Rate, label: Label) -> Bool {
  starts_short_minute = label.seconds == 0 and label.minutes is not 0 | 10 | 20 | 30 | 40 | 50
  match rate {
    :fps_23_976 | :fps_24 => label.frames <= 23
    :fps_25 => label.frames <= 24
    :fps_29_97_df => label.frames <= 29 and not (starts_short_minute and label.frames <= 1)
    :fps_29_97_ndf | :fps_30 => label.frames <= 29
    :fps_50 => label.frames <= 49
    :fps_59_94_df => not (starts_short_minute and label.frames <= 3)
    :fps_59_94_ndf | :fps_60 => true
  }
}

pub proof fn rate_follows_its_standard(rate: Rate, label: Label) {
  claim rate.per_second().top * 1001 == frames_in_1001s(rate) * rate.per_second().bottom
  claim rate.counting.has(label) == has_label(rate, label)
  claim rate.counting.frames_per_day() == 24 * frames_in_an_hour(rate)
}
