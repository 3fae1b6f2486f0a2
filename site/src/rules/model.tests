// A slow, plain model of timecode, for other tests to compare with. It takes no number and no sum
// from the code, so that a slip there can't move both sides.
import ./correction { Meeting }
import ./explanation { Explanation }
import ./label { Label }
import ./rate { Rate }

// `film` is how many images of a film are shown each second, before any slowing for NTSC.
data Facts { labels: Int, skips: Int, is_ntsc: Bool, film: Int }

table facts(rate: Rate) -> Facts {
  :fps_23_976    => Facts { labels: 24, skips: 0, is_ntsc: true, film: 24 }
  :fps_24        => Facts { labels: 24, skips: 0, is_ntsc: false, film: 24 }
  :fps_25        => Facts { labels: 25, skips: 0, is_ntsc: false, film: 25 }
  :fps_29_97_df  => Facts { labels: 30, skips: 2, is_ntsc: true, film: 24 }
  :fps_29_97_ndf => Facts { labels: 30, skips: 0, is_ntsc: true, film: 24 }
  :fps_30        => Facts { labels: 30, skips: 0, is_ntsc: false, film: 24 }
  :fps_50        => Facts { labels: 50, skips: 0, is_ntsc: false, film: 25 }
  :fps_59_94_df  => Facts { labels: 60, skips: 4, is_ntsc: true, film: 24 }
  :fps_59_94_ndf => Facts { labels: 60, skips: 0, is_ntsc: true, film: 24 }
  :fps_60        => Facts { labels: 60, skips: 0, is_ntsc: false, film: 24 }
}

fn slowing(rate: Rate) -> F64 {
  if facts(rate).is_ntsc { 1.001 } else { 1.0 }
}

pub fn fps(rate: Rate) -> F64 { F64(facts(rate).labels) / slowing(rate) }

fn film_fps(rate: Rate) -> F64 { F64(facts(rate).film) / slowing(rate) }

// How many seconds it takes to broadcast what so many of the file's frames were timed to.
pub fn seconds_on_air(frames: Int, truth: Explanation) -> F64 {
  seconds = F64(frames) / fps(truth.file)
  if truth.transfer == :same_speed { return seconds }
  seconds * film_fps(truth.file) / film_fps(truth.picture)
}

fn skips_in(minute: Int, rate: Rate) -> Int {
  if minute % 10 == 0 { 0 } else { facts(rate).skips }
}

fn frames_in(minute: Int, rate: Rate) -> Int { 60 * facts(rate).labels - skips_in(minute, rate) }

// How many frames the first so many minutes of the day have.
pub fn frames_before(minutes: Int, rate: Rate) -> Int {
  var frames = 0
  for minute in 0..minutes { frames += frames_in(minute, rate) }
  frames
}

// This takes any count of frames, and goes round at midnight.
pub fn label_of(frame: Int, rate: Rate) -> Label {
  var left = frame.floor_mod(frames_before(24 * 60, rate)), minute = 0
  while left >= frames_in(minute, rate) {
    left -= frames_in(minute, rate)
    minute += 1
  }

  (place, labels) = (left + skips_in(minute, rate), facts(rate).labels)
  Label {
    hours: minute / 60,
    minutes: minute % 60,
    seconds: place / labels,
    frames: place % labels,
  }
}

pub fn frame_of(label: Label, rate: Rate) -> Int? {
  minute = label.hours * 60 + label.minutes
  place = label.seconds * facts(rate).labels + label.frames - skips_in(minute, rate)
  if label.frames >= facts(rate).labels or place < 0 { return none }
  frames_before(minute, rate) + place
}

// Whether a cue is converted when the file is read at this rate, which the captioner may not have
// chosen.
pub fn is_converted(cue: Label, has_semicolon: Bool, rate: Rate, is_chosen: Bool) -> Bool {
  skipped = if facts(rate).labels == 60 { [0, 1, 2, 3][..] } else { [0, 1][..] }
  is_skipped = cue.minutes % 10 != 0 and cue.seconds == 0 and skipped.has(cue.frames)
  frame_of(cue, rate) is not none and (is_chosen or not (has_semicolon and is_skipped))
}

// This goes the shorter way round the clock, and forward if both are as long.
pub fn frames_between(from: Label, to: Label, rate: Rate) -> Int? {
  (gap, day) = ((try frame_of(to, rate)) - (try frame_of(from, rate)), frames_before(24 * 60, rate))
  [gap + day, gap, gap - day].min_by(way => way.abs())
}

// How many of the picture's frames go by in so many of the file's. A half goes up.
pub fn frames_on_air(frames: Int, truth: Explanation) -> Int {
  exact = seconds_on_air(frames, truth) * fps(truth.picture)
  (exact + 0.500_001).floor().to_int() else panic("too large")
}

// How many of the picture's frames may be missed, if so many of the coarser side's may be.
pub fn allowance(chosen: Int, truth: Explanation) -> Int {
  is_file_coarser = seconds_on_air(1, truth) > 1.0 / fps(truth.picture)
  if is_file_coarser { frames_on_air(chosen, truth) } else { chosen }
}

pub fn convert(cue: Label, truth: Explanation, pin: Meeting) -> Label? {
  distance = frames_on_air(try frames_between(pin.file, cue, truth.file), truth)
  label_of((try frame_of(pin.picture, truth.picture)) + distance, truth.picture)
}

// The last segment whose early cue is at or before the cue, or else the first. `pins` are the early
// cues.
pub fn segment_of(cue: Label, truth: Explanation, pins: [Meeting]) -> Int? {
  elapsed = try frames_between(pins[0].file, cue, truth.file)
  starts = pins.filter_map(pin => frames_between(pins[0].file, pin.file, truth.file))
  starts.find_last_where(start => start <= elapsed) else 0
}

// Returns none for a cue that would land after the next segment's early cue.
pub fn convert_among(cue: Label, truth: Explanation, pins: [Meeting]) -> Label? {
  segment = try segment_of(cue, truth, pins)
  pin = pins[segment]
  if pins.get(segment + 1) is some(next) {
    played = frames_on_air(try frames_between(pin.file, cue, truth.file), truth)
    if played > try frames_between(pin.picture, next.picture, truth.picture) { return none }
  }

  convert(cue, truth, pin)
}

// The cues among a line's timecodes. The third of three is a duration instead, if playing that many
// frames from the first reaches the second.
pub fn cues_among(line: [Label], rate: Rate) -> [Label] {
  [start, end, length] = line else return line
  played = [start, length].sum(label => frame_of(label, rate) else panic("it isn't valid"))
  if label_of(played, rate) == end { line[..2] } else { line }
}

// What a line's timecodes become. Returns none if one of its cues was cut.
pub fn convert_line(line: [Label], truth: Explanation, pins: [Meeting]) -> List<Label>? {
  var moved = List<Label>()
  for cue in cues_among(line, truth.file) { moved.push(try convert_among(cue, truth, pins)) }
  if moved.size < line.size {
    (start, end) = (try frame_of(moved[0], truth.picture), try frame_of(moved[1], truth.picture))
    moved.push(label_of(end - start, truth.picture))
  }

  moved
}

// The last segment whose early cue is at or before a time in the picture, or else the first.
pub fn segment_on_air(time: Label, truth: Explanation, pins: [Meeting]) -> Int? {
  elapsed = try frames_between(pins[0].picture, time, truth.picture)
  starts = pins.filter_map(pin => frames_between(pins[0].picture, pin.picture, truth.picture))
  starts.find_last_where(start => start <= elapsed) else 0
}

// The file's nearest frame to a time in the picture, and the later of two that are as near. Returns
// none if the segment's part of the file has all been played, and no cue of it lands there.
pub fn find_among(time: Label, truth: Explanation, pins: [Meeting]) -> Label? {
  segment = try segment_on_air(time, truth, pins)
  pin = pins[segment]
  played = try frames_between(pin.picture, time, truth.picture)
  if pins.get(segment + 1) is some(next) {
    length = try frames_between(pin.file, next.file, truth.file)
    has_cue = played == frames_on_air(length - 1, truth)
    if played >= frames_on_air(length, truth) and not has_cue { return none }
  }

  exact = F64(played) / fps(truth.picture) / seconds_on_air(1, truth)
  frames = (exact + 0.500_001).floor().to_int() else panic("too large")
  label_of((try frame_of(pin.file, truth.file)) + frames, truth.file)
}

// Whether the cue comes before the early one, with midnight between them in the picture alone. Then
// its label is the lower of the two in the file, and the higher in the picture.
pub fn lands_before_zero(cue: Label, truth: Explanation, pin: Meeting) -> Bool {
  landed = convert(cue, truth, pin) else return false
  (frames_between(pin.file, cue, truth.file) else 0) < 0
    and cue.write(false) < pin.file.write(false)
    and landed.write(false) > pin.picture.write(false)
}

// Plays the picture through the cue's second, and stops at the frame that an uncorrected cue falls
// in.
pub fn shown_at(cue: Label, truth: Explanation) -> Label {
  (file, picture) = (facts(truth.file), facts(truth.picture))
  labels = List
    .filled_by(picture.labels, frames => Label { ..cue, frames })
    .filter(label => frame_of(label, truth.picture) is not none)
  labels.last_where(label => label.frames * file.labels <= cue.frames * picture.labels)
    else labels[0]
}
