// Finds what's worth checking in a file that can be corrected. None of it stops the download.
import ./problem { Excerpt }
import ./role { cues_in }
import ./scan { Span }
import ./slips { doubtful_spans }
import ./trial { Trial }

// Finds what's left as it is, since it may be dialogue, though it may also be a mistyped cue.
pub fn doubts_in(file: Str) -> List<Excerpt> { excerpts(file, line => doubtful_spans(line)) }

pub fn cues_before_zero(file: Str, trial: Trial) -> List<Excerpt> {
  excerpts(file, line => {
    cues_in(line, trial)
      .filter(cue => trial.timeline.lands_before_zero(cue.placed))
      .map(it => it.span)
  })
}

// Finds each line that would hold a caption through a break, and points out the first two of its
// timecodes that are in different segments.
pub fn lines_across_segments(file: Str, trial: Trial) -> List<Excerpt> {
  if not trial.timeline.has_several() { return [] }
  excerpts(file, line => {
    cues = cues_in(line, trial)
    at = cues.find_where(cue => cue.placed.segment != cues[0].placed.segment) else return []
    [Span { start: cues[at - 1].span.start, end: cues[at].span.end }]
  })
}

fn excerpts(file: Str, spans_in: fn(Str) -> List<Span>) -> List<Excerpt> {
  var found = List<Excerpt>()
  for i, line in file.split('\n').list() {
    for span in spans_in(line) { found.push(Excerpt(i + 1, line, span)) }
  }

  found
}
