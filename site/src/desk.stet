// The page's state. Only what the captioner has typed or chosen is kept, and the rest follows.
import widgets/toasts
import ./examples { Example }
import ./rules/correction { Conversion }
import ./rules/entry { read_entry }
import ./rules/explanation { Explanation }
import ./rules/ranking { Finding, gather, rank }
import ./rules/sheet { Sheet }

pub var sheet = Example.news.sheet()
pub var cue: Text = Example.news.cue
var picked: Explanation? = none

pub live evidence = @sheet.evidence()

pub live findings: List<Finding> = if @evidence is some(evidence) {
  gather(rank(evidence))
} else {
  []
}

pub live fitting = @findings.filter(finding => finding.trial.fits)

// The explanation that the page works with is the best one, unless the captioner picks another.
pub live chosen = @findings.get(@findings.find_where(it => it.trial.explanation == @picked) else 0)

pub live cue_entry = read_entry(@cue, @chosen?.trial.explanation.file)
pub live conversion = convert_cue()

fn convert_cue() -> Conversion? {
  (try @chosen).trial.correction.convert(try @cue_entry.label())
}

// A choice that was made on the old evidence mustn't hide what the new evidence says.
pub fn fill_in(changed: Sheet) {
  @sheet = changed
  @picked = none
}

pub action start_over(new_sheet: Sheet, new_cue: Text) {
  overlap if running

  (old_sheet, old_cue) = (@sheet, @cue)
  fill_in(new_sheet)
  type_cue(new_cue)

  was_typed = old_sheet != Sheet {} and Example.all.all(example => example.sheet() != old_sheet)
  if was_typed and await toasts.show_with_button("Your cues were replaced.", "Undo") {
    fill_in(old_sheet)
    type_cue(old_cue)
  }
}

pub fn pick(explanation: Explanation) { @picked = explanation }

pub fn type_cue(text: Str) { @cue = text }

pub fn step_cue(frames: Int) {
  if @chosen is some(chosen) and @conversion is some(conversion) {
    counting = chosen.trial.explanation.file.counting
    @cue = counting.write(counting.label_of(counting.wrap(conversion.file_frame + frames)))
  }
}
