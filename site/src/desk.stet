// The page's state: the job that the captioner has typed and chosen, and what follows from it.
import router
import widgets/toasts
import ./aim
import ./examples { Example }
import ./form { Form }
import ./job { Job }
import ./rules/lookup { place_cue }
import ./rules/ranking { Finding, diagnose }
import ./rules/sheet { Sheet, TypedSegment }

pub var form = Form(job_in_address().sheet)
pub var cue = job_in_address().cue
pub var time = job_in_address().time
var place = job_in_address().place

pub live sheet = @form.sheet()
live job = Job { sheet: @sheet, cue: @cue, time: @time, place: @place }

fn job_in_address() -> Job { Job.read(router.url) }

task keep_address {
  restart on @job

  if job_in_address() != @job { router.replace(@job.address()) }
}

pub live has_several = @sheet.segments.size > 1
pub live evidence = @sheet.evidence()

pub live findings: List<Finding> = if @evidence is some(evidence) { diagnose(evidence) } else { [] }

pub live fitting = @findings.filter(finding => finding.trial.fits)

// The explanation that the page works with is the best one, unless the captioner picks another.
pub live chosen = @findings.get(if 1 <= @place <= @findings.size { @place - 1 } else { 0 })

pub live placement = if @chosen is some(chosen) { place_cue(@cue, chosen.trial) } else { none }
pub live conversion = @placement?.moved

// A choice that was made on the old evidence mustn't hide what the new evidence says.
pub fn fill_in(changed: Form) {
  @form = changed
  @place = 1
}

pub fn fill_in_segment(segment: Size, typed: TypedSegment) {
  var changed = copy @form
  changed.segments[segment].typed = typed
  fill_in(changed)
}

pub fn add_segment_after(segment: Size) {
  var changed = copy @form
  changed.add_segment_after(segment)
  fill_in(changed)
}

pub fn remove_segment(segment: Size) {
  var changed = copy @form
  changed.remove_segment(segment)
  fill_in(changed)
}

pub action start_over(new_sheet: Sheet, new_cue: Text) {
  overlap if running

  before = copy @job
  start(Job { sheet: new_sheet, cue: new_cue, place: 1 })
  was_typed =
    before.sheet != Sheet {} and Example.all.all(example => example.sheet() != before.sheet)
  if was_typed and await toasts.show_with_button("Your cues were replaced.", "Undo") {
    start(before)
  }
}

fn start(next: Job) {
  @form = Form(next.sheet)
  put_cue(next.cue)
  @time = next.time
  @place = next.place
}

pub fn pick(place: Int) { @place = place }

pub fn type_cue(text: Str) { @cue = text }

pub fn put_cue(text: Str) {
  @cue = text
  aim.renew_converter_key()
}

pub fn type_time(text: Str) { @time = text }

pub fn step_cue(frames: Int) {
  if @chosen is some(chosen) and @placement is some(placed) {
    counting = chosen.trial.explanation.file.counting
    put_cue(counting.write(counting.label_of(counting.wrap(placed.file_frame + frames))))
  }
}
