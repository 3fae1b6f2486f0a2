import ./helpers { at }
import ./model
import ./rate { Rate }

expect Counting.by_25.frame_of(at("10:00:00:00")) == 900_000
expect Counting.by_30.frame_of(at("01:00:00:00")) == 108_000
expect Counting.by_30_drop.frame_of(at("01:00:00;00")) == 107_892
expect Counting.by_60_drop.frame_of(at("01:00:00;00")) == 215_784
expect Counting.by_30_drop.label_of(2_589_407) == at("23:59:59;29")

expect Counting.by_25.frame_of(at("00:00:00:25")) is none
expect Counting.by_30_drop.frame_of(at("00:01:00;01")) is none
expect Counting.by_30_drop.frame_of(at("00:01:00;02")) == 1800
expect Counting.by_30_drop.frame_of(at("00:10:00;00")) == 17_982

test "the sums agree with counting the labels one at a time" {
  counting = each(Counting.all)
  var frame = 0
  for second in 0..11 * 60 + 2 {
    first = if second % 60 == 0 and second % 600 != 0 { counting.skips } else { 0 }
    for frames in first..counting.base {
      label = Label.in_second(second, frames)
      expect counting.frame_of(label) == frame and counting.label_of(frame) == label
      frame += 1
    }
  }
}

test "the sums agree with the model at any time of day" (rate: Rate, count: u32) {
  expect rate.counting.label_of(rate.counting.wrap(count)) == model.label_of(count, rate)
}
