// Moves cues from the file's timecode to the picture's.
import ./counting { label_comes_back_unchanged, later_label_is_later_frame }
import ./explanation { Explanation, Scaling, half_a_day_scales_to_under_a_day }
import ./fraction { Frames }
import ./label { Label }

// One moment, as the file and the picture label it.
pub data Meeting { file: Label, picture: Label }

// A scaling that's pinned at one moment, which is the frame `file_anchor` of the file and the frame
// `picture_anchor` of the picture.
pub data Correction { scaling: Scaling, file_anchor: Frames, picture_anchor: Frames }

// Each step of a conversion, so that the working on the page is what was really done.
pub data Conversion {
  cue: Label,
  file_frame: Int,
  file_distance: Int,
  picture_distance: Int,
  picture_frame: Int,
  label: Label,
}

// Returns none if either side's counting lacks its label.
pub fn Correction.pinned(scaling: Scaling, at: Meeting) -> Correction? {
  Correction {
    scaling,
    file_anchor: try scaling.from.frame_of(at.file),
    picture_anchor: try scaling.to.frame_of(at.picture),
  }
}

pub fn Correction.convert(self, cue: Label) -> Conversion? {
  claim (result is not none) == @scaling.from.has(cue)

  // A caption that's sent to a label which the picture skips would never be shown.
  claim if result is some(moved) { @scaling.to.has(moved.label) }

  file_frame = try @scaling.from.frame_of(cue)
  file_distance = @scaling.from.distance(@file_anchor, file_frame)
  picture_distance = @scaling.ratio.scale(file_distance)
  picture_frame = @scaling.to.wrap(@picture_anchor + picture_distance)
  label = @scaling.to.label_of(picture_frame)
  Conversion { cue, file_frame, file_distance, picture_distance, picture_frame, label }
}

// Whether the way back from the pin to the cue passes midnight in the picture, and not in the file.
pub fn Correction.lands_before_zero(self, moved: Conversion) -> Bool {
  @picture_anchor + moved.picture_distance < 0 and @file_anchor + moved.file_distance >= 0
}

// Those are just the earlier cues that sort before the pin in the file, and after it in the
// picture.
pub proof fn cue_before_zero_is_out_of_order(explanation: Explanation, at: Meeting, cue: Label) {
  claim if Correction.pinned(explanation.scaling(), at) is some(correction)
      and correction.convert(cue) is some(moved) {
    correction.lands_before_zero(moved)
      == (moved.file_distance < 0
        and sorts_before(cue, at.file)
        and sorts_before(at.picture, moved.label))
  }

  correction = Correction.pinned(explanation.scaling(), at) else return
  moved = correction.convert(cue) else return
  half_a_day_scales_to_under_a_day(explanation, moved.file_distance)
  later_label_is_later_frame(correction.scaling.from, cue, at.file)
  later_label_is_later_frame(correction.scaling.to, at.picture, moved.label)
}

spec fn sorts_before(a: Label, b: Label) -> Bool {
  (a.whole_seconds(), a.frames) < (b.whole_seconds(), b.frames)
}

pub proof fn pinned_cue_lands_exactly(scaling: Scaling, at: Meeting) {
  claim if Correction.pinned(scaling, at) is some(correction) {
    correction.convert(at.file)?.label == at.picture
  }

  prove scaling.ratio.scale(0) == 0

  label_comes_back_unchanged(scaling.to, at.picture)
}

// There's only one rounding, so however long the program is, no error builds up.
pub proof fn cue_lands_within_half_a_frame(correction: Correction, cue: Label) {
  spec scaling = correction.scaling
  claim if correction.convert(cue) is some(moved) and scaling.from.frame_of(cue) is some(frame) {
    exact = scaling.from.distance(correction.file_anchor, frame) * scaling.ratio.top
    error = moved.picture_distance * scaling.ratio.bottom - exact
    landed = scaling.to.wrap(correction.picture_anchor + moved.picture_distance)
    -scaling.ratio.bottom <= 2 * error <= scaling.ratio.bottom
      and scaling.to.frame_of(moved.label) == landed
  }
}

pub proof fn cues_never_swap(correction: Correction, a: Label, b: Label) {
  claim if correction.convert(a) is some(first) and correction.convert(b) is some(second) {
    if first.file_distance <= second.file_distance {
      first.picture_distance <= second.picture_distance
    }
  }
}
