// Cases to try. Between them, they show each kind of verdict.
import ./rules/rate { Rate }
import ./rules/sheet { Pair, Sheet, TypedSegment }

pub table Example | title: Str               | picture_rate: Rate | cue: Str {
  news            | "The evening news"       | :fps_29_97_ndf     | "01:31:00;02"
  film            | "A film on European TV"  | :fps_25            | "01:52:08:13"
  too_close       | "Cues too close"         | :fps_29_97_ndf     | "01:45:10:05"
  recut           | "A recut episode"        | :fps_29_97_df      | "01:22:30;00"
  breaks          | "An episode with breaks" | :fps_29_97_df      | "01:20:00:02"
}

// For each segment, these are the early cue in the file and in the picture, and then any late one.
table labels(example: Example) -> List<(Str, Str, Str, Str)> {
  :news      => [("01:00:48;02", "01:00:48:02", "01:58:10;27", "01:58:07:11")]
  :film      => [("01:00:31:04", "01:00:29:23", "02:41:17:20", "02:37:14:18")]
  :too_close => [("01:00:05:10", "01:00:06:22", "01:00:35:12", "01:00:36:24")]
  :recut     => [("01:00:20;05", "01:00:20;05", "01:43:12;18", "01:43:24;18")]
  :breaks    => [
    ("01:00:10:00", "01:00:10;00", "01:11:30:12", "01:11:31;05"),
    ("01:12:00:00", "01:14:00;26", "01:28:45:20", "01:30:47;19"),
    ("01:30:00:00", "01:31:31;26", "", ""),
  ]
}

pub fn Example.sheet(self) -> Sheet {
  segments = labels(self).map(((file_early, picture_early, file_late, picture_late)) => {
    TypedSegment {
      file: Pair { early: file_early, late: file_late },
      picture: Pair { early: picture_early, late: picture_late },
    }
  })

  Sheet { segments, picture_rate: @picture_rate }
}
