// The labels round one frame, laid out as on a strip of film.
import ./counting { Counting }
import ./label { Label }

pub type Cell =
  | frame(label: Label, is_middle: Bool)
  // So many labels are skipped here. No frame is missing.
  | gap(skips: Int)

// `reach` is how many frames to show on each side.
pub fn strip_around(middle: Int, counting: Counting, reach: Int) -> List<Cell> {
  var cells = List<Cell>()
  for step in -reach..=reach {
    label = counting.label_of(counting.wrap(middle + step))
    follows_gap =
      label.frames > 0 and counting.is_skipped(Label { ..label, frames: label.frames - 1 })
    if follows_gap { cells.push(:gap(counting.skips)) }
    cells.push(:frame(label, step == 0))
  }

  cells
}
