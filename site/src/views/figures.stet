// The answer, in figures.
import fields
import extra/data_table { Query, column }
import ../rules/correction { Correction, Meeting }
import ../rules/drift { drift_per_hour, lateness }
import ../rules/evidence { Evidence }
import ../rules/sheet { max_segments }
import ../rules/trial { Trial }
import ../words/amounts
import ./verdict { Caveat }

pub view Figures(evidence: Evidence, trial: Trial) {
  <Caveat trial={trial}/>
  if evidence.segments is [only] and only.late is some(late) {
    <OneSegment early={only.early} late={late} trial={trial}/>
  } else {
    <dl class="figures single"><Mismatch trial={trial}/></dl>
    <EachSegment evidence={evidence} trial={trial}/>
  }
}

view OneSegment(early: Meeting, late: Meeting, trial: Trial) {
  live correction = trial.timeline.corrections[0]
  live rate = trial.explanation.picture
  live offset = lateness(@correction.scaling, early)
  live at_end = lateness(@correction.scaling, late)

  <dl class="figures">
    <Figure title="Offset at the early cue" frames={@offset}>
      {amounts.lateness(@offset, @rate)}
    </Figure>
    <Mismatch trial={trial}/>
    <Figure title="Seen at the late cue" frames={@at_end}>
      {amounts.lateness(@at_end, @rate)}
    </Figure>
    <div class="correction">
      <dt>"Correction"</dt>
      <dd><Formula correction={@correction}/></dd>
      <dd><Midnight segment={0} early={early} trial={trial}/></dd>
    </div>
  </dl>
}

// A row of the table stands for this segment.
data Row { segment: Int }
Row is fields.Fields

view EachSegment(evidence: Evidence, trial: Trial) {
  live rate = trial.explanation.picture
  live rows = List.filled_by(evidence.segments.size, segment => Row { segment })
  live columns = [
    column("number", "Segment", has_data: false),
    column("added", "Before it", cell_class: "wrap", has_data: false),
    column("offset", "Offset", has_data: false),
    column("miss", "Miss", has_data: false),
    column("correction", "Correction", cell_class: "wrap", has_data: false),
  ]

  live table =
    data_table.table(@rows, row => "{row.segment}", @columns, Query { page_size: max_segments })

  <data_table.Table table={@table} label="Segments" class="segments">
    view cell(row, field) {
      early = evidence.segments.get(row.segment)?.early else return
      match field {
        "number" => <b>"Segment {row.segment + 1}"</b>
        "added" => if row.segment > 0 {
          <span class="added">
            {amounts.added(trial.timeline.added_before(row.segment), @rate)}
          </span>
        }
        "offset" => {
          offset = lateness(trial.timeline.scaling, early)
          <div class="offset">
            {amounts.lateness(offset, @rate)}
            " "
            <small class="muted">{amounts.frames(offset.abs())}</small>
          </div>
        }
        "miss" => <span class="segment-miss">
          if trial.checks[row.segment] is some(check) {
            {amounts.miss(check.miss)}
          } else {
            "no late cue"
          }
        </span>
        else => <div>
          <Formula correction={trial.timeline.corrections[row.segment]}/>
          <Midnight segment={row.segment} early={early} trial={trial}/>
        </div>
      }
    }
  </data_table.Table>
}

view Mismatch(trial: Trial) {
  live hourly = drift_per_hour(trial.timeline.scaling)

  <Figure title="Mismatch, each hour" frames={@hourly}>
    {amounts.drift(@hourly, trial.explanation.picture)}
  </Figure>
}

view Figure(title: Str, frames: Int, children: view()) {
  <div>
    <dt>{title}</dt>
    <dd class="figure">children()</dd>
    <dd class="in-frames muted">{amounts.frames(frames.abs())}</dd>
  </div>
}

view Formula(correction: Correction) {
  <p class="formula timecode">
    <span class="timecode of-picture">"picture frame"</span>
    " = ("
    <span class="timecode of-file">"file frame"</span>
    " − {correction.file_anchor.with_commas()}) × {correction.scaling.ratio.write()}"
    " + {correction.picture_anchor.with_commas()}"
  </p>
}

// Only the first segment has cues that come before its early one.
view Midnight(segment: Int, early: Meeting, trial: Trial) {
  live day = trial.timeline.scaling.from.frames_per_day().with_commas()

  if early.file.hours >= 12 {
    <p class="midnight muted">"After midnight, first add {@day} to the file frame."</p>
  } else if segment == 0 {
    <p class="midnight muted">"Before midnight, first take {@day} from the file frame."</p>
  }
}
