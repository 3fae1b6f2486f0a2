// A program in segments, with a break or a cut before each but the first. They share one scaling,
// and each is pinned at its own early cue. Segments count from 0 here, and from 1 on the page.
import ./correction { Conversion, Correction, Meeting }
import ./counting
import ./evidence { are_in_order }
import ./explanation { Scaling }
import ./label { Label }

pub type Timeline { pub readonly scaling: Scaling, pub readonly corrections: List<Correction> }
  claim not @corrections.is_empty()
  claim every correction in @corrections {
    correction.scaling == @scaling
      and 0 <= correction.file_anchor < @scaling.from.frames_per_day()
      and 0 <= correction.picture_anchor < @scaling.to.frames_per_day()
  }

// `pins` are the early cues. Returns none if either side's counting lacks one of their labels.
pub fn Timeline.pinned(scaling: Scaling, pins: [Meeting]) -> Timeline? {
  require are_in_order(pins)

  var corrections = List<Correction>()
  for pin in pins { corrections.push(try Correction.pinned(scaling, pin)) }
  Timeline { scaling, corrections }
}

pub fn Timeline.has_several(self) -> Bool { @corrections.size > 1 }

// How many of the file's frames a segment starts after the first one does.
fn Timeline.file_start(self, segment: Size) -> Int {
  @scaling.from.distance(@corrections[0].file_anchor, @corrections[segment].file_anchor)
}

fn Timeline.picture_start(self, segment: Size) -> Int {
  @scaling.to.distance(@corrections[0].picture_anchor, @corrections[segment].picture_anchor)
}

// What becomes of a cue. `elapsed` is how many of the file's frames it comes after the first early
// cue, and `moved` is none if it was cut from the picture.
pub data Placement { cue: Label, file_frame: Int, elapsed: Int, segment: Size, moved: Conversion? }

pub fn Timeline.place(self, cue: Label) -> Placement? {
  claim (result is not none) == @scaling.from.has(cue)

  file_frame = try @scaling.from.frame_of(cue)
  elapsed = @scaling.from.distance(@corrections[0].file_anchor, file_frame)
  segment = @segment_at(elapsed)
  moved = try @corrections[segment].convert(cue)
  is_cut = segment + 1 < @corrections.size
    and @picture_start(segment) + moved.picture_distance > @picture_start(segment + 1)
  Placement { cue, file_frame, elapsed, segment, moved: if is_cut { none } else { moved } }
}

// Only a cue before the first early cue can, so this is the first segment's question.
pub fn Timeline.lands_before_zero(self, placed: Placement) -> Bool {
  placed.segment == 0 and placed.moved is some(moved) and @corrections[0].lands_before_zero(moved)
}

fn Timeline.segment_at(self, elapsed: Int) -> Size {
  for segment in reverse 1..@corrections.size {
    if @file_start(segment) <= elapsed { return segment }
  }

  0
}

// How many of the picture's frames were added before a segment. It's negative for a cut.
pub fn Timeline.added_before(self, segment: Size) -> Int {
  require 0 < segment < @corrections.size

  expected = @scaling.ratio.scale(@file_start(segment) - @file_start(segment - 1))
  @picture_start(segment) - @picture_start(segment - 1) - expected
}

// Twelve hours after the first early cue is also twelve hours before it, so the correction jumps
// there, by a whole day's drift and all that was added or cut. This says whether that's on the
// shorter way from one cue to the other.
pub fn Timeline.jumps_between(self, a: Placement, b: Placement) -> Bool {
  (day, ratio) = (@scaling.from.frames_per_day(), @scaling.ratio)
  drifts = day * ratio.top != @scaling.to.frames_per_day() * ratio.bottom
  (drifts or @has_several()) and (b.elapsed - a.elapsed).abs() > day / 2
}

// Whichever cue comes first, there's a jump just if something drifts or there are several segments,
// and measuring both from the first pin puts them the long way round the clock from each other.
pub proof fn jump_is_found_in_either_order(timeline: Timeline, a: Label, b: Label) {
  spec (from, to, ratio) = (timeline.scaling.from, timeline.scaling.to, timeline.scaling.ratio)
  claim if timeline.place(a) is some(first) and timeline.place(b) is some(second) {
    apart = from.distance(first.file_frame, second.file_frame).abs()
    is_torn = second.elapsed != first.elapsed + apart and first.elapsed != second.elapsed + apart
    is_plain_offset =
      timeline.corrections.size == 1 and ratio.equals(to.frames_per_day(), from.frames_per_day())
    timeline.jumps_between(first, second) == (is_torn and not is_plain_offset)
  }

  first = timeline.place(a) else return
  second = timeline.place(b) else return
  pin = timeline.corrections[0].file_anchor
  counting.short_way_is_kept(from, pin, first.file_frame, second.file_frame)
}
