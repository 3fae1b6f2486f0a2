// The ways of giving a label to each frame of a day.
import ./fraction { Frames }
import ./label { Label }

// `base` is how many labels a second has. Drop-frame counting leaves out the first `skips` labels
// of each minute, apart from every tenth minute. It never leaves out a frame.
pub table Counting | base: Int | skips: Int {
  by_24            | 24        | 0
  by_25            | 25        | 0
  by_30            | 30        | 0
  by_30_drop       | 30        | 2
  by_50            | 50        | 0
  by_60            | 60        | 0
  by_60_drop       | 60        | 4
}

pub fn Counting.is_drop_frame(self) -> Bool { @skips > 0 }

pub fn Counting.frames_per_day(self) -> Int { 144 * @frames_per_ten_minutes() }

fn Counting.frames_per_ten_minutes(self) -> Int { 600 * @base - 9 * @skips }

pub fn Counting.is_skipped(self, label: Label) -> Bool {
  label.minutes % 10 != 0 and label.seconds == 0 and label.frames < @skips
}

// Whether some frame has this label.
pub fn Counting.has(self, label: Label) -> Bool { label.frames < @base and not @is_skipped(label) }

// How many of the minutes that have begun by this label are ones in which drop-frame skips.
pub fn skipping_minutes(label: Label) -> Int { label.whole_minutes() - label.whole_minutes() / 10 }

// Returns the number of the frame that has this label, counting from 0 at midnight.
pub fn Counting.frame_of(self, label: Label) -> Int? {
  claim (result is not none) == @has(label)
  claim if result is some(frame) { 0 <= frame < @frames_per_day() }

  if not @has(label) { return none }
  label.whole_seconds() * @base + label.frames - @skips * skipping_minutes(label)
}

// Returns the frame that has this label, or the one after the gap if the label is skipped.
pub fn Counting.frame_from(self, label: Label) -> Int {
  require label.frames < @base

  reached = if @is_skipped(label) { Label { ..label, frames: @skips } } else { label }
  @frame_of(reached) else never
}

pub fn Counting.label_of(self, frame: Int) -> Label {
  require 0 <= frame < @frames_per_day()
  claim @frame_of(result) == frame

  (tens, rest) = (frame / @frames_per_ten_minutes(), frame % @frames_per_ten_minutes())

  // The first minute of each ten is longer than the other nine, by the labels that they skip.
  short_minutes = max(rest - @skips, 0) / (60 * @base - @skips)
  position = frame + @skips * (9 * tens + short_minutes)
  Label.in_second(position / @base, position % @base)
}

// Timecode starts again at midnight, so a count beyond either end of the day goes round.
pub fn Counting.wrap(self, count: Int) -> Int {
  claim 0 <= result < @frames_per_day()
  claim (count - result) % @frames_per_day() == 0
  claim if 0 <= count < @frames_per_day() { result == count }

  count.floor_mod(@frames_per_day())
}

// Returns how far on `to` is from `from`, by the shorter way round the clock.
pub fn Counting.distance(self, from: Frames, to: Frames) -> Int {
  claim never panics
  claim result.abs() <= @frames_per_day() / 2
  claim (from + result - to) % @frames_per_day() == 0
  claim if from == to { result == 0 }

  forward = @wrap(to - from)
  if forward > @frames_per_day() / 2 { forward - @frames_per_day() } else { forward }
}

// Returns the frames from one label on to another, as a label that's counted from 00:00:00:00.
pub fn Counting.duration(self, start: Label, end: Label) -> Label? {
  claim (result is not none) == (@has(start) and @has(end))

  // Playing that many frames from the start reaches the end, on that day or the next.
  claim if result is some(length)
      and @frame_of(start) is some(from)
      and @frame_of(end) is some(to) {
    @frame_of(length) == if from <= to { to - from } else { to + @frames_per_day() - from }
  }

  @label_of(@wrap((try @frame_of(end)) - (try @frame_of(start))))
}

pub fn Counting.write(self, label: Label) -> Text { label.write(@is_drop_frame()) }

pub proof fn label_comes_back_unchanged(counting: Counting, label: Label) {
  claim if counting.frame_of(label) is some(frame) { counting.label_of(frame) == label }
}

// The way forward from one frame to another passes midnight once at most.
pub proof fn way_forward(counting: Counting, from: Int, to: Int) {
  spec day = counting.frames_per_day()

  require 0 <= from < day and 0 <= to < day

  claim counting.wrap(to - from) == if from <= to { to - from } else { to + day - from }
}

pub proof fn no_way_is_shorter(counting: Counting, from: Int, to: Int) {
  claim counting.distance(counting.wrap(from), counting.wrap(to)).abs() <= (to - from).abs()
}

// Measuring two frames from a pin keeps the distance between them, if it leaves them within half a
// day.
pub proof fn short_way_is_kept(counting: Counting, pin: Frames, a: Frames, b: Frames) {
  spec apart = (counting.distance(pin, b) - counting.distance(pin, a)).abs()
  claim if apart <= counting.frames_per_day() / 2 { counting.distance(a, b).abs() == apart } by {
    // With the length of the day known, its remainders are quick to prove.
    cases counting
  }
}

// Of two frames that follow a pin, the way from the earlier to the later is forward.
pub proof fn distances_subtract(counting: Counting, pin: Frames, a: Frames, b: Frames) {
  spec (to_a, to_b) = (counting.distance(pin, a), counting.distance(pin, b))
  claim if 0 <= to_a <= to_b { counting.distance(a, b) == to_b - to_a } by { cases counting }
}

pub proof fn short_step_is_its_distance(counting: Counting, from: Frames, step: Int) {
  spec day = counting.frames_per_day()
  claim if 2 * step.abs() < day {
    counting.distance(from, (from + step).floor_mod(day)) == step
  }
}

pub proof fn steps_add_up(counting: Counting, pin: Frames, from: Frames, step: Int) {
  spec day = counting.frames_per_day()
  claim (pin + counting.distance(pin, from) + step).floor_mod(day) == (from + step).floor_mod(day)
}

pub proof fn later_label_is_later_frame(counting: Counting, a: Label, b: Label) {
  claim if counting.frame_of(a) is some(first) and counting.frame_of(b) is some(second) {
    (first < second) == ((a.whole_seconds(), a.frames) < (b.whole_seconds(), b.frames))
  }
}

// This spells out the standard's rule, so that it shares no helper with the code.
pub proof fn skipped_labels_are_refused(label: Label) {
  spec starts_short_minute = label.seconds == 0 and label.minutes is not 0 | 10 | 20 | 30 | 40 | 50
  claim (Counting.by_30_drop.frame_of(label) is none)
    == (label.frames >= 30 or (starts_short_minute and label.frames <= 1))
  claim (Counting.by_60_drop.frame_of(label) is none) == (starts_short_minute and label.frames <= 3)
}
