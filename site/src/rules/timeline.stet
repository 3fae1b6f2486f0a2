// A program in segments, with a break or a cut before each but the first. They share one scaling,
// and each is pinned at its own early cue. Segments count from 0 here, and from 1 on the page.
import ./correction { Conversion, Correction, Meeting }
import ./counting
import ./evidence { are_in_order, order_is_kept }
import ./explanation { Scaling }
import ./label { Label }

pub type Timeline { pub readonly scaling: Scaling, pub readonly corrections: List<Correction> }
  claim not @corrections.is_empty()
  claim every correction in @corrections {
    correction.scaling == @scaling
      and 0 <= correction.file_anchor < @scaling.from.frames_per_day()
      and 0 <= correction.picture_anchor < @scaling.to.frames_per_day()
  }
  // The segments come in the same order on both sides.
  claim every j, later in @corrections {
    every earlier in @corrections[..j] { is_before(earlier, later, @corrections[0]) }
  }

spec fn is_before(a: Correction, b: Correction, first: Correction) -> Bool {
  (from, to) = (first.scaling.from, first.scaling.to)
  from.distance(first.file_anchor, a.file_anchor) < from.distance(first.file_anchor, b.file_anchor)
    and to.distance(first.picture_anchor, a.picture_anchor)
      < to.distance(first.picture_anchor, b.picture_anchor)
}

// `pins` are the early cues. Returns none if either side's counting lacks one of their labels.
pub fn Timeline.pinned(scaling: Scaling, pins: [Meeting]) -> Timeline? {
  require are_in_order(pins)
  claim (result is not none)
    == every pin in pins { scaling.from.has(pin.file) and scaling.to.has(pin.picture) }
  claim if result is some(timeline) {
    timeline.scaling == scaling
      and timeline.corrections.size == pins.size
      and every i, pin in pins { Correction.pinned(scaling, pin) == timeline.corrections[i] }
  }

  var corrections = List<Correction>()
  for done, pin in pins {
    invariant corrections.size == done
    invariant every i, made in corrections { Correction.pinned(scaling, pins[i]) == made }

    corrections.push(try Correction.pinned(scaling, pin))
  }

  prove every j in 0..pins.size {
    every i in 0..j { is_before(corrections[i], corrections[j], corrections[0]) }
  } by {
    order_is_kept(scaling.from, pins[0].file, pins[i].file, pins[j].file)
    order_is_kept(scaling.to, pins[0].picture, pins[i].picture, pins[j].picture)
  }

  Timeline { scaling, corrections }
}

pub fn Timeline.has_several(self) -> Bool { @corrections.size > 1 }

// `time` is a label of the picture's.
pub fn Timeline.has_early_cue_at(self, time: Label) -> Bool {
  frame = @scaling.to.frame_of(time) else return false
  @corrections.any(correction => correction.picture_anchor == frame)
}

// How many of the file's frames a segment starts after the first one does.
pub fn Timeline.file_start(self, segment: Size) -> Int {
  @scaling.from.distance(@corrections[0].file_anchor, @corrections[segment].file_anchor)
}

pub fn Timeline.picture_start(self, segment: Size) -> Int {
  @scaling.to.distance(@corrections[0].picture_anchor, @corrections[segment].picture_anchor)
}

pub type Medium = file | picture

fn Timeline.start(self, medium: Medium, segment: Size) -> Int {
  if medium == :file { @file_start(segment) } else { @picture_start(segment) }
}

// What becomes of a cue. `elapsed` is how many of the file's frames it comes after the first early
// cue, and `moved` is none if it was cut from the picture.
pub data Placement { cue: Label, file_frame: Int, elapsed: Int, segment: Size, moved: Conversion? }

pub fn Timeline.place(self, cue: Label) -> Placement? {
  claim (result is not none) == @scaling.from.has(cue)
  claim if result is some(placed) { @is_placed(cue, placed) }

  file_frame = try @scaling.from.frame_of(cue)
  elapsed = @scaling.from.distance(@corrections[0].file_anchor, file_frame)
  segment = @segment_at(:file, elapsed)
  moved = try @corrections[segment].convert(cue)
  proof if segment + 1 < @corrections.size { starts_differ_by_distance(self, segment) }
  is_cut = segment + 1 < @corrections.size
    and @picture_start(segment) + moved.picture_distance > @picture_start(segment + 1)
  Placement { cue, file_frame, elapsed, segment, moved: if is_cut { none } else { moved } }
}

// A cue belongs to the last segment that starts at or before it, or else to the first. It's moved
// by that one's correction, unless it would land after the next one's early cue.
spec fn Timeline.is_placed(self, cue: Label, placed: Placement) -> Bool {
  (from, to, first) = (@scaling.from, @scaling.to, @corrections[0])
  own = @corrections.get(placed.segment) else return false
  moved = own.convert(cue) else return false
  is_cut = @corrections.get(placed.segment + 1) is some(next)
    and moved.picture_distance > to.distance(own.picture_anchor, next.picture_anchor)
  placed.cue == cue
    and from.frame_of(cue) == placed.file_frame
    and placed.elapsed == from.distance(first.file_anchor, placed.file_frame)
    and (every i in 1..@corrections.size {
      (i <= placed.segment)
        == (from.distance(first.file_anchor, @corrections[i].file_anchor) <= placed.elapsed)
    })
    and placed.moved == if is_cut { none } else { some(moved) }
}

// Only a cue before the first early cue can, so this is the first segment's question.
pub fn Timeline.lands_before_zero(self, placed: Placement) -> Bool {
  placed.segment == 0 and placed.moved is some(moved) and @corrections[0].lands_before_zero(moved)
}

// Finds the last segment that starts at or before a frame, or else the first. `frames` counts from
// the first early cue.
pub fn Timeline.segment_at(self, medium: Medium, frames: Int) -> Size {
  claim never panics
  claim result < @corrections.size
  claim every i in 1..@corrections.size { (i <= result) == (@start(medium, i) <= frames) }

  for segment in reverse 1..@corrections.size {
    if @start(medium, segment) <= frames { return segment }
  }

  0
}

// How many of the picture's frames were added before a segment. It's negative for a cut.
pub fn Timeline.added_before(self, segment: Size) -> Int {
  require 0 < segment < @corrections.size
  spec previous = @corrections[segment - 1]
  spec own = @corrections[segment]
  claim if previous.convert(@scaling.from.label_of(own.file_anchor)) is some(moved) {
    moved.picture_distance + result
      == @scaling.to.distance(previous.picture_anchor, own.picture_anchor)
  }

  proof starts_differ_by_distance(self, segment - 1)
  expected = @scaling.ratio.scale(@file_start(segment) - @file_start(segment - 1))
  @picture_start(segment) - @picture_start(segment - 1) - expected
}

// Twelve hours after the first early cue is also twelve hours before it, so the correction jumps
// there, by a whole day's drift and all that was added or cut. This says whether that's on the
// shorter way from one cue to the other.
pub fn Timeline.jumps_between(self, a: Placement, b: Placement) -> Bool {
  (day, ratio) = (@scaling.from.frames_per_day(), @scaling.ratio)
  drifts = day * ratio.top != @scaling.to.frames_per_day() * ratio.bottom
  (drifts or @has_several()) and (b.elapsed - a.elapsed).abs() > day / 2
}

// Whichever cue comes first, there's a jump just if something drifts or there are several segments,
// and measuring both from the first pin puts them the long way round the clock from each other.
pub proof fn jump_is_found_in_either_order(timeline: Timeline, a: Label, b: Label) {
  spec (from, to, ratio) = (timeline.scaling.from, timeline.scaling.to, timeline.scaling.ratio)
  claim if timeline.place(a) is some(first) and timeline.place(b) is some(second) {
    apart = from.distance(first.file_frame, second.file_frame).abs()
    is_torn = second.elapsed != first.elapsed + apart and first.elapsed != second.elapsed + apart
    is_plain_offset =
      timeline.corrections.size == 1 and ratio.equals(to.frames_per_day(), from.frames_per_day())
    timeline.jumps_between(first, second) == (is_torn and not is_plain_offset)
  }

  first = timeline.place(a) else return
  second = timeline.place(b) else return
  pin = timeline.corrections[0].file_anchor
  counting.short_way_is_kept(from, pin, first.file_frame, second.file_frame)
}

pub proof fn each_early_cue_lands_exactly(scaling: Scaling, pins: [Meeting], at: Size) {
  require are_in_order(pins) and at < pins.size
  claim if Timeline.pinned(scaling, pins) is some(timeline) {
    timeline.place(pins[at].file) is some(placed)
      and placed.segment == at
      and placed.moved?.label == pins[at].picture
  }

  correction.pinned_cue_lands_exactly(scaling, pins[at])
  timeline = Timeline.pinned(scaling, pins) else return
  own = timeline.corrections[at]
  prove Correction.pinned(scaling, pins[at]) == own
  prove own.convert(pins[at].file)?.picture_distance == 0
  if at + 1 < pins.size {
    // It isn't cut, since the next early cue is later in the picture.
    prove is_before(own, timeline.corrections[at + 1], timeline.corrections[0])
  }
}

// With one segment, no cue is cut, and each goes where a lone correction puts it.
pub proof fn one_segment_is_one_correction(scaling: Scaling, pin: Meeting, cue: Label) {
  claim Timeline.pinned(scaling, [pin])?.place(cue)?.moved
    == Correction.pinned(scaling, pin)?.convert(cue)
}

// The segments that follow make no difference to which cues land before zero.
pub proof fn before_zero_goes_by_the_first_pin(timeline: Timeline, cue: Label) {
  spec first = timeline.corrections[0]
  claim if timeline.place(cue) is some(placed) and first.convert(cue) is some(moved) {
    timeline.lands_before_zero(placed) == first.lands_before_zero(moved)
  }
}

// If one cue is no later than another in the file, it's no later in the picture. Both sides are
// measured from the first early cue.
pub proof fn answers_never_swap(timeline: Timeline, a: Label, b: Label) {
  claim if timeline.place(a) is some(first)
      and first.moved is some(first_moved)
      and timeline.place(b) is some(second)
      and second.moved is some(second_moved) {
    sooner = timeline.played(first.segment, first_moved)
    later = timeline.played(second.segment, second_moved)
    timeline.is_reached(first_moved.label, sooner)
      and timeline.is_reached(second_moved.label, later)
      and if first.elapsed <= second.elapsed { sooner <= later }
  }

  answer_stays_in_its_segment(timeline, a)
  answer_stays_in_its_segment(timeline, b)
  first = timeline.place(a) else return
  second = timeline.place(b) else return
  if first.elapsed > second.elapsed { return }
  prove first.segment <= second.segment
  if first.segment == second.segment {
    correction.cues_never_swap(timeline.corrections[first.segment], a, b)
  } else {
    // The one lands by the end of its segment, and the other no sooner than the start of its own.
    prove timeline.picture_start(first.segment + 1) <= timeline.picture_start(second.segment)
  }
}

spec fn Timeline.played(self, segment: Size, moved: Conversion) -> Int {
  require segment < @corrections.size

  @picture_start(segment) + moved.picture_distance
}

// Whether playing so many of the picture's frames from the first early cue reaches this label.
spec fn Timeline.is_reached(self, label: Label, played: Int) -> Bool {
  @scaling.to.frame_of(label)
    == (@corrections[0].picture_anchor + played).floor_mod(@scaling.to.frames_per_day())
}

pub proof fn answer_stays_in_its_segment(timeline: Timeline, cue: Label) {
  claim if timeline.place(cue) is some(placed) and placed.moved is some(moved) {
    played = timeline.played(placed.segment, moved)
    timeline.is_reached(moved.label, played)
      and moved.file_distance == placed.elapsed - timeline.file_start(placed.segment)
      and (placed.segment == 0 or moved.picture_distance >= 0)
      and if placed.segment + 1 < timeline.corrections.size {
        played <= timeline.picture_start(placed.segment + 1)
      }
  }

  placed = timeline.place(cue) else return
  moved = placed.moved else return
  (first, own) = (timeline.corrections[0], timeline.corrections[placed.segment])
  if placed.segment + 1 < timeline.corrections.size {
    starts_differ_by_distance(timeline, placed.segment)
  }

  counting.distances_subtract(
    timeline.scaling.from, first.file_anchor, own.file_anchor, placed.file_frame,
  )
  counting.steps_add_up(
    timeline.scaling.to, first.picture_anchor, own.picture_anchor, moved.picture_distance,
  )
}

pub proof fn starts_differ_by_distance(timeline: Timeline, segment: Size) {
  require segment + 1 < timeline.corrections.size

  spec (from, to) = (timeline.scaling.from, timeline.scaling.to)
  spec (first, own, next) =
    (timeline.corrections[0], timeline.corrections[segment], timeline.corrections[segment + 1])
  claim from.distance(own.file_anchor, next.file_anchor)
    == timeline.file_start(segment + 1) - timeline.file_start(segment)
  claim to.distance(own.picture_anchor, next.picture_anchor)
    == timeline.picture_start(segment + 1) - timeline.picture_start(segment)

  counting.distances_subtract(from, first.file_anchor, own.file_anchor, next.file_anchor)
  counting.distances_subtract(to, first.picture_anchor, own.picture_anchor, next.picture_anchor)
}
