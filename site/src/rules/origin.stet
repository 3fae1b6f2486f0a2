// Runs the correction backward, from a time in the picture to its place in the file.
import ./correction { Correction, Meeting }
import ./counting
import ./evidence { are_in_order }
import ./explanation { Scaling }
import ./fraction
import ./label { Label }
import ./timeline { Timeline, answer_stays_in_its_segment, starts_differ_by_distance }

// `label` is the file's. It's none if the time is in a break that was added after the segment.
pub data Origin { segment: Size, label: Label? }

// Returns none if the picture's counting lacks the label.
pub fn origin_of(time: Label, timeline: Timeline) -> Origin? {
  claim (result is not none) == timeline.scaling.to.has(time)
  claim if result is some(origin) { is_origin(origin, time, timeline) }

  // The captioner would search the file in vain for a label that its rate doesn't have.
  claim if result?.label is some(label) { timeline.scaling.from.has(label) }

  (file, picture) = (timeline.scaling.from, timeline.scaling.to)
  played = picture.distance(timeline.corrections[0].picture_anchor, try picture.frame_of(time))
  segment = timeline.segment_at(:picture, played)
  picture_distance = played - timeline.picture_start(segment)
  proof if segment + 1 < timeline.corrections.size { starts_differ_by_distance(timeline, segment) }
  if is_in_break(picture_distance, segment, timeline) { return Origin { segment, label: none } }

  file_distance = timeline.scaling.ratio.inverse().scale(picture_distance)
  file_frame = file.wrap(timeline.corrections[segment].file_anchor + file_distance)
  Origin { segment, label: file.label_of(file_frame) }
}

// A break starts where the segment would put the next early cue. But if the file has more frames
// than the picture, the segment's last one may land there too, and then it starts a frame later.
fn is_in_break(picture_distance: Int, segment: Size, timeline: Timeline) -> Bool {
  if segment + 1 == timeline.corrections.size { return false }
  length = timeline.file_start(segment + 1) - timeline.file_start(segment)
  ratio = timeline.scaling.ratio
  picture_distance >= ratio.scale(length) and picture_distance > ratio.scale(length - 1)
}

// A time belongs to the last segment that starts at or before it in the picture, or else to the
// first. It has no label just if it's among the frames that were added before the next segment, and
// the last cue before them lands sooner.
spec fn is_origin(origin: Origin, time: Label, timeline: Timeline) -> Bool {
  (to, corrections) = (timeline.scaling.to, timeline.corrections)
  own = corrections.get(origin.segment) else return false
  frame = to.frame_of(time) else return false
  first = corrections[0].picture_anchor
  played = to.distance(first, frame)
  distance = played - to.distance(first, own.picture_anchor)
  is_added = corrections.get(origin.segment + 1) is some(next)
    and to.distance(first, next.picture_anchor) - played
      <= timeline.added_before(origin.segment + 1)
    and distance > timeline.scaling.ratio.scale(
      timeline.scaling.from.distance(own.file_anchor, next.file_anchor) - 1
    )
  (every i in 1..corrections.size {
    (i <= origin.segment) == (to.distance(first, corrections[i].picture_anchor) <= played)
  })
    and (origin.label is none) == is_added
    and if origin.label is some(label) { is_nearest(label, distance, own) }
}

// The label is the file's nearest frame to a time that's `distance` frames of the picture from the
// pin. Of two that are as near, it's the later.
spec fn is_nearest(label: Label, distance: Int, pinned: Correction) -> Bool {
  (from, ratio) = (pinned.scaling.from, pinned.scaling.ratio)
  frames = (2 * distance * ratio.bottom + ratio.top).floor_div(2 * ratio.top)
  -ratio.top < 2 * (frames * ratio.top - distance * ratio.bottom) <= ratio.top
    and from.frame_of(label) == (pinned.file_anchor + frames).floor_mod(from.frames_per_day())
}

pub proof fn each_early_cue_is_found_exactly(scaling: Scaling, pins: [Meeting], at: Size) {
  require are_in_order(pins) and at < pins.size
  claim if Timeline.pinned(scaling, pins) is some(timeline) {
    origin_of(pins[at].picture, timeline) == Origin { segment: at, label: pins[at].file }
  }

  timeline = Timeline.pinned(scaling, pins) else return
  own = timeline.corrections[at]
  prove Correction.pinned(scaling, pins[at]) == own
  prove timeline.segment_at(:picture, timeline.picture_start(at)) == at
  prove not is_in_break(0, at, timeline)
  prove scaling.ratio.inverse().scale(0) == 0
  counting.label_comes_back_unchanged(scaling.from, pins[at].file)
}

// A note about a caption is never turned away as being in a break. The cue has to land within 12
// hours of the first early cue, as the time is taken to be.
pub proof fn time_of_a_cue_has_an_answer(timeline: Timeline, cue: Label) {
  claim if timeline.place(cue) is some(placed) and placed.moved is some(moved) {
    played = timeline.picture_start(placed.segment) + moved.picture_distance
    if 2 * played.abs() < timeline.scaling.to.frames_per_day() {
      origin_of(moved.label, timeline)?.label is not none
    }
  }

  placed = timeline.place(cue) else return
  moved = placed.moved else return
  (to, segment) = (timeline.scaling.to, placed.segment)
  played = timeline.picture_start(segment) + moved.picture_distance
  if 2 * played.abs() >= to.frames_per_day() { return }
  answer_stays_in_its_segment(timeline, cue)
  counting.short_step_is_its_distance(to, timeline.corrections[0].picture_anchor, played)
  if segment + 1 < timeline.corrections.size and played == timeline.picture_start(segment + 1) {
    // It lands on the next early cue, which has an answer of its own.
    prove timeline.segment_at(:picture, played) == segment + 1
    prove not is_in_break(0, segment + 1, timeline)
    return
  }

  if segment + 1 < timeline.corrections.size {
    length = timeline.file_start(segment + 1) - timeline.file_start(segment)
    fraction.scaling_keeps_order(timeline.scaling.ratio, moved.file_distance, length - 1)
  }
}
