// A frame among its neighbors, which shows where drop-frame counting skips.
import ../rules/counting { Counting }
import ../rules/strip { strip_around }

pub view FilmStrip(frame: Int, counting: Counting, ...ol) {
  <ol class="film-strip" ...>
    for i, cell in strip_around(frame, counting, 2) key i {
      match cell {
        // There's only room for a label's seconds and frames.
        :frame(label, is_middle) => <li class.middle={is_middle}>{counting.write(label)[6..]}</li>
        :gap(skips) => <li class="gap"><s>"00–{(skips - 1).zero_pad(2)}"</s>" skipped"</li>
      }
    }
  </ol>
}
