// The frame rates that the page knows.
import ./counting { Counting }
import ./fraction { Fraction, Term }

// Each rate shows exactly `frames` frames in `seconds` seconds. A title such as 29.97 is only a
// name.
pub table Rate  | title: Str  | frames: Term | seconds: Term | counting: Counting | is_common: Bool {
  fps_23_976    | "23.976"    | 24_000       | 1001          | :by_24             | true
  fps_24        | "24"        | 24           | 1             | :by_24             | true
  fps_25        | "25"        | 25           | 1             | :by_25             | true
  fps_29_97_df  | "29.97 DF"  | 30_000       | 1001          | :by_30_drop        | true
  fps_29_97_ndf | "29.97 NDF" | 30_000       | 1001          | :by_30             | true
  fps_30        | "30"        | 30           | 1             | :by_30             | false
  fps_50        | "50"        | 50           | 1             | :by_50             | false
  fps_59_94_df  | "59.94 DF"  | 60_000       | 1001          | :by_60_drop        | false
  fps_59_94_ndf | "59.94 NDF" | 60_000       | 1001          | :by_60             | false
  fps_60        | "60"        | 60           | 1             | :by_60             | false
}

pub fn Rate.per_second(self) -> Fraction { Fraction { top: @frames, bottom: @seconds } }

// At these rates, a second of labels lasts 1.001 seconds, and nothing is skipped to make up for it.
pub fn Rate.labels_run_slow(self) -> Bool { @seconds != 1 and not @counting.is_drop_frame() }

// How long so many frames last, to the nearest thousandth of a second. This is only for showing.
pub fn Rate.milliseconds(self, count: Int) -> Int {
  claim -@frames <= 2 * (result * @frames - 1000 * count * @seconds) <= @frames

  length = (2000 * count.abs() * @seconds + @frames) / (2 * @frames)
  if count < 0 { -length } else { length }
}

expect Rate.fps_29_97_df.per_second().write() == "30000/1001"
expect Rate.fps_25.per_second().write() == "25"
expect Rate.fps_29_97_ndf.milliseconds(108) == 3604
expect Rate.fps_29_97_ndf.milliseconds(-108) == -3604

test "each rate is the number in its title, and is counted by the nearest whole number" {
  rate = each(Rate.all)
  named = rate.title.cut(' ').0.to_float() else panic("the title isn't a number")
  expect (F64(rate.frames) / F64(rate.seconds) - named).abs() < 0.0001
  expect F64(rate.counting.base) == named.round()
  expect rate.counting.is_drop_frame() == rate.title.ends_with(" DF")
}
