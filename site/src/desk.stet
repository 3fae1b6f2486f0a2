// The page's state. Only what the captioner has typed or chosen is kept, and the rest follows.
import router
import widgets/toasts
import ./aim
import ./examples { Example }
import ./job { Job }
import ./rules/ranking { Finding, diagnose }
import ./rules/sheet { Sheet, TypedSegment }

var state = Job.read(router.url)

// A field keeps its undo steps until its key changes. So each segment has a key of its own.
pub var segment_keys = new_keys(@state.sheet)

fn new_keys(form: Sheet) -> List<Text> { form.segments.map(_ => aim.new_key()) }

task keep_address {
  restart on @state

  if Job.read(router.url) != @state { router.replace(@state.address()) }
}

pub live sheet = @state.sheet
pub live has_several = @sheet.segments.size > 1
pub live cue = @state.cue
pub live time = @state.time
pub live evidence = @sheet.evidence()

pub live findings: List<Finding> = if @evidence is some(evidence) { diagnose(evidence) } else { [] }

pub live fitting = @findings.filter(finding => finding.trial.fits)

// The explanation that the page works with is the best one, unless the captioner picks another.
pub live chosen =
  @findings.get(if 1 <= @state.place <= @findings.size { @state.place - 1 } else { 0 })

pub live placement = @chosen?.trial.place(@cue)
pub live conversion = @placement?.moved

// A choice that was made on the old evidence mustn't hide what the new evidence says.
pub fn fill_in(changed: Sheet) {
  @state.sheet = changed
  @state.place = 1
}

pub fn fill_in_segment(segment: Size, typed: TypedSegment) {
  var changed = copy @sheet
  changed.segments[segment] = typed
  fill_in(changed)
}

pub fn add_segment_after(segment: Size) {
  var changed = copy @sheet
  changed.segments.insert(segment + 1, TypedSegment {})
  @segment_keys.insert(segment + 1, aim.new_key())
  fill_in(changed)
}

pub fn remove_segment(segment: Size) {
  var changed = copy @sheet
  _ = changed.segments.remove(segment)
  _ = @segment_keys.remove(segment)

  // The focus goes to the segment before, but a Ctrl+Z now wouldn't be meant for that one.
  @segment_keys[segment - 1] = aim.new_key()
  fill_in(changed)
}

pub action start_over(new_sheet: Sheet, new_cue: Text) {
  overlap if running

  before = replace_job(Job { sheet: new_sheet, cue: new_cue, place: 1 })
  was_typed =
    before.sheet != Sheet {} and Example.all.all(example => example.sheet() != before.sheet)
  if was_typed and await toasts.show_with_button("Your cues were replaced.", "Undo") {
    _ = replace_job(before)
  }
}

// Returns the job that was there before.
fn replace_job(take next: Job) -> Job {
  @segment_keys = new_keys(next.sheet)
  aim.renew_converter_key()
  replace(edit @state, next)
}

pub fn pick(place: Int) { @state.place = place }

pub fn type_cue(text: Str) { @state.cue = text }

pub fn put_cue(text: Str) {
  @state.cue = text
  aim.renew_converter_key()
}

pub fn type_time(text: Str) { @state.time = text }

pub fn step_cue(frames: Int) {
  if @chosen is some(chosen) and @placement is some(placed) {
    counting = chosen.trial.explanation.file.counting
    put_cue(counting.write(counting.label_of(counting.wrap(placed.file_frame + frames))))
  }
}
