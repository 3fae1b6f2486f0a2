// Runs the correction backward, from a time in the picture to its place in the file.
import ./label { Label }
import ./timeline { Timeline }

// `label` is the file's. It's none if the time is in a break that was added after the segment.
pub data Origin { segment: Size, label: Label? }

// Returns none if the picture's counting lacks the label.
pub fn origin_of(time: Label, timeline: Timeline) -> Origin? {
  (file, picture) = (timeline.scaling.from, timeline.scaling.to)
  played = picture.distance(timeline.corrections[0].picture_anchor, try picture.frame_of(time))
  segment = segment_on_air(played, timeline)
  picture_distance = played - timeline.picture_start(segment)
  if is_in_break(picture_distance, segment, timeline) { return Origin { segment, label: none } }

  file_distance = timeline.scaling.ratio.inverse().scale(picture_distance)
  file_frame = file.wrap(timeline.corrections[segment].file_anchor + file_distance)
  Origin { segment, label: file.label_of(file_frame) }
}

// `played` is how many of the picture's frames have gone by since the first early cue.
fn segment_on_air(played: Int, timeline: Timeline) -> Size {
  for segment in reverse 1..timeline.corrections.size {
    if timeline.picture_start(segment) <= played { return segment }
  }

  0
}

// A break starts where the segment would put the next early cue. But if the file has more frames
// than the picture, the segment's last one may land there too, and then it starts a frame later.
fn is_in_break(picture_distance: Int, segment: Size, timeline: Timeline) -> Bool {
  if segment + 1 == timeline.corrections.size { return false }
  length = timeline.file_start(segment + 1) - timeline.file_start(segment)
  ratio = timeline.scaling.ratio
  picture_distance >= ratio.scale(length) and picture_distance > ratio.scale(length - 1)
}
