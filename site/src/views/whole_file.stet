// Shows what the correction makes of a whole caption file, or what has to be mended first.
import icons { Icon }
import uploads { DropZone, FileButton }
import extra/code_view { Code }
import ../aim
import ../rules/label { Label }
import ../rules/problem { Excerpt, Problem }
import ../rules/retime { retime }
import ../rules/trial { Trial }
import ../rules/warnings { cues_before_zero, doubts_in, lines_across_segments }
import ./captions

const max_listed = 5

pub view WholeFile(trial: Trial) {
  live retimed = retime(captions.text, trial)
  live is_corrected = @retimed is :corrected(_, _)

  // This has its own live value so that it isn't worked out again when another row is chosen.
  live doubts = doubts_in(captions.text)
  live warnings: List<Warning> = if @is_corrected {
    [
      Warning { concern: :doubt, excerpts: @doubts },
      Warning { concern: :before_zero, excerpts: cues_before_zero(captions.text, trial) },
      Warning { concern: :spanning, excerpts: lines_across_segments(captions.text, trial) },
    ]
  } else {
    []
  }

  live flagged = match @retimed {
    :refused(problems) => problems.map(problem => problem.excerpt)
    else => @warnings.flat_map(it => it.excerpts).sorted_by(it => (it.line, it.start))
  }

  <DropZone class="whole-file stack {aim.undo_scope}" on.files={captions.open_first(value)}>
    <header>
      <p class="muted">
        "Paste or drop any text with HH:MM:SS:FF timecodes, such as an SCC file or a cue list. Only the timecodes change, and the file never leaves your browser."
      </p>
      <FileButton multiple={false} on.files={captions.open_first(value)}>
        <Icon name={icons.folder_open}/>"Open a file"
      </FileButton>
    </header>
    <captions.Editor flagged={@flagged}/>
    match @retimed {
      :corrected(text, count) => {
        for warning in @warnings {
          if not warning.excerpts.is_empty() { <WarningList warning={warning}/> }
        }
        <Corrected text={text} count={count} trial={trial}/>
      }
      :refused(problems) => <Problems problems={problems}/>
      :out_of_reach(before, after) => <OutOfReach before={before} after={after} trial={trial}/>
      :no_timecodes => if not captions.text.is_blank() {
        <p class="alert warning" role="alert">
          "There are no HH:MM:SS:FF timecodes here. Times in thousandths, as in SRT and WebVTT, aren't converted."
        </p>
      }
    }
  </DropZone>
}

view Corrected(text: Str, count: Int, trial: Trial) {
  <Code text={text} title={captions.download_name}/>
  <div class="row">
    <button class="primary" on.click={captions.download(text)}>
      <Icon name={icons.download}/>"Download"
    </button>
    <span class="tally muted">
      "{count.with_noun("timecode", "timecodes")}, now at {trial.explanation.picture.title}. If a header names the rate, change that by hand."
    </span>
  </div>
}

view Problems(problems: [Problem]) {
  live slips = problems.filter(it => not it.is_cut())
  live cuts = problems.filter(it => it.is_cut())

  <div role="alert">
    <p class="tally">
      "Nothing was corrected."
      if not @slips.is_empty() {
        " Mend {@slips.size.with_noun("timecode", "timecodes")} first."
      }
      if not @cuts.is_empty() { " Delete {@cuts.size.with_noun("cut cue", "cut cues")}." }
    </p>
    <Complaints problems={@slips}/>
    <Complaints problems={@cuts}/>
  </div>
}

view Complaints(problems: [Problem]) {
  for i, problem in problems.first_items(max_listed) key i {
    <p class="complaint">"{cited(problem.excerpt)}. {problem.reason.message()}"</p>
  }
}

table Concern | class: Literal {
  doubt       | "doubt"
  before_zero | "before-zero"
  spanning    | "spanning"
}

data Warning { key concern: Concern, excerpts: List<Excerpt> }

fn Warning.advice(self) -> Text {
  count = @excerpts.size
  match @concern {
    :doubt => "Check {count.with_noun("time", "times")} that went uncorrected. If one is a cue and not dialogue, write it as HH:MM:SS:FF."
    :before_zero => "Check {count.with_noun("cue that lands", "cues that land")} before the picture's zero, on the day before. If the picture starts at 00:00:00, that puts the file out of order."
    :spanning => "Check {count.with_noun("line that spans", "lines that span")} segments. A caption that starts in one and ends in another is held through the break."
  }
}

view WarningList(warning: Warning) {
  <div role="alert">
    <p class="alert warning">{warning.advice()}</p>
    for i, excerpt in warning.excerpts.first_items(max_listed) key i {
      <p class={warning.concern.class}>{cited(excerpt)}</p>
    }
  </div>
}

fn cited(excerpt: Excerpt) -> Text { "Line {excerpt.line}, {excerpt.written}" }

view OutOfReach(before: Label, after: Label, trial: Trial) {
  live counting = trial.explanation.file.counting
  live (pin, advice) = if trial.timeline.has_several() {
    ("first early cue", "Correct the parts on each side of that separately.")
  } else {
    ("early cue", "Choose an early cue nearer the middle of the file.")
  }

  <p class="alert warning" role="alert">
    "Nothing was corrected. A correction reaches 12 hours each way from the {@pin}, and that runs out between {@counting.write(before)} and {@counting.write(after)}. {@advice}"
  </p>
}
