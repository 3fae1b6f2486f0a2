// What goes on the graph of drift, and where.
import ./correction { Meeting }
import ./drift { drift_between }
import ./evidence { Evidence, seconds_between }
import ./label { Label, seconds_per_day }
import ./pace { is_same_pace }
import ./ranking { Finding }
import ./trial { Trial }

// With this many, the step that drop-frame makes each minute shows on a graph of an hour or two.
const samples = 240

// `seconds` is the file's time since the first early cue, and `drift` is in milliseconds.
pub data Point { seconds: Int, drift: Int }

pub type Standing = chosen | fitting | ruled_out

// `place` is the explanation's place in the ranking, counting from 1.
pub data Curve { key place: Int, standing: Standing, points: List<Point> }

pub data Axis { low: Int, high: Int, step: Int }

// A cue that was entered.
pub data Seen { segment: Size, is_late: Bool, at: Point }

pub data Plot { time: Axis, drift: Axis, curves: List<Curve>, seen: List<Seen> }

pub fn Plot.new(evidence: Evidence, findings: [Finding], chosen: Trial) -> Plot {
  var seen = List<Seen>()
  for segment, cues in evidence.segments {
    seen.push(Seen { segment, is_late: false, at: point_of(cues.early, evidence, chosen) })
    late = cues.late else continue
    seen.push(Seen { segment, is_late: true, at: point_of(late, evidence, chosen) })
  }

  time = time_axis(seen[seen.size - 1].at.seconds)
  curves = places_to_draw(findings, chosen).map(place => {
    trial = findings[place - 1].trial
    Curve { place, standing: standing_of(trial, chosen), points: line_of(trial, evidence, time) }
  })

  // A curve that's ruled out may leave the graph, or it would flatten the ones that matter.
  kept = curves.filter(curve => curve.standing != :ruled_out).flat_map(curve => curve.points)
  drift = drift_axis(kept.map(point => point.drift) + seen.map(cue => cue.at.drift))
  Plot { time, drift, curves, seen }
}

// Returns the places in the ranking of the explanations to draw. Many drift at the same pace, so
// one that's ruled out is only drawn if its pace is new.
pub fn places_to_draw(findings: [Finding], chosen: Trial) -> List<Int> {
  var places = List<Int>()
  for i, finding in findings {
    trial = finding.trial
    is_new_pace = not findings[..i].any(above => is_same_pace(above.trial, trial))
    if trial.fits or trial == chosen or is_new_pace { places.push(i + 1) }
  }

  places
}

fn standing_of(trial: Trial, chosen: Trial) -> Standing {
  if trial == chosen { :chosen } else if trial.fits { :fitting } else { :ruled_out }
}

// Each segment's part runs right up to the next early cue, so that the line steps straight up or
// down there.
fn line_of(trial: Trial, evidence: Evidence, time: Axis) -> List<Point> {
  times = List.filled_by(samples, n => time.high * n / samples)
  ends = evidence.pins().map(pin => pin.file) + [cue_after(time.high, evidence, trial)]
  var points = List<Point>()
  for segment, correction in trial.timeline.corrections {
    (first, last) = (ends[segment], ends[segment + 1])
    (from, to) = (seconds_to(first, evidence), seconds_to(last, evidence))
    between = times.filter(it => from < it < to).map(it => cue_after(it, evidence, trial))
    for cue in [first] + between + [last] {
      moved = correction.convert(cue) else never
      points.push(point_of(Meeting { file: cue, picture: moved.label }, evidence, trial))
    }
  }

  points
}

pub fn seconds_to(cue: Label, evidence: Evidence) -> Int {
  seconds_between(evidence.segments[0].early.file, cue)
}

// Returns the file's label so many seconds after the first early cue, or the next that isn't
// skipped.
pub fn cue_after(seconds: Int, evidence: Evidence, trial: Trial) -> Label {
  (early, counting) = (evidence.segments[0].early.file, trial.timeline.scaling.from)
  label = Label.in_second((early.whole_seconds() + seconds) % seconds_per_day, early.frames)
  counting.label_of(counting.frame_from(label))
}

fn point_of(meeting: Meeting, evidence: Evidence, trial: Trial) -> Point {
  frames = drift_between(trial.timeline.scaling, evidence.segments[0].early, meeting)
  Point {
    seconds: seconds_to(meeting.file, evidence),
    drift: trial.explanation.picture.milliseconds(frames),
  }
}

// Cues that are close together get an hour, to show where their explanations part.
fn time_axis(span: Int) -> Axis {
  wanted = max(span + 1, 3600)
  step = [600, 1200, 1800, 3600].first_where(it => 6 * it >= wanted) else 7200
  Axis { low: 0, high: wanted.ceil_div(step) * step, step }
}

// There's always some room on both sides of zero, so that a frame of rounding doesn't look like
// drift.
fn drift_axis(drifts: [Int]) -> Axis {
  (least, most) = (drifts.min() else 0, drifts.max() else 0)
  margin = max((most - least) / 8, 250)
  Axis {
    low: least - margin,
    high: most + margin,
    step: round_step((most - least + 2 * margin) / 6),
  }
}

// Returns the first of 100, 200, 500, 1000 and so on that's large enough.
fn round_step(least: Int) -> Int {
  var unit = 100
  while 5 * unit < least { unit *= 10 }
  [unit, 2 * unit].first_where(step => step >= least) else (5 * unit)
}

pub fn Axis.ticks(self) -> List<Int> {
  first = @low.ceil_div(@step)
  List.filled_by(@high.floor_div(@step) - first + 1, i => (first + i) * @step)
}

pub fn Axis.has(self, value: Int) -> Bool { @low <= value <= @high }

fn Axis.percent(self, value: Int) -> F64 { 100.0 * F64(value - @low) / F64(@high - @low) }

// These two are percentages, from the left and from the top.
pub fn Plot.x(self, seconds: Int) -> F64 { @time.percent(seconds) }

pub fn Plot.y(self, drift: Int) -> F64 { 100.0 - @drift.percent(drift) }

// Names the curve that ends at `y`, and counts the `others` that end too near to be named.
pub data Tag { key place: Int, others: Int, y: F64 }

const tag_height = 12.0

pub fn Plot.tags(self) -> List<Tag> {
  var tags = List<Tag>()
  for curve in @curves.sorted_by(curve => Int(curve.standing)) {
    drift = curve.points[curve.points.size - 1].drift
    if not @drift.has(drift) { continue }
    match tags.find_where(tag => (tag.y - @y(drift)).abs() < tag_height) {
      some(at) => tags[at].others += 1
      none => tags.push(Tag { place: curve.place, others: 0, y: @y(drift) })
    }
  }

  tags
}
