import site
import widgets/toasts
import ./aim
import ./desk
import ./views/converter { Converter }
import ./views/cue_form { CueForm }
import ./views/example_bar { ExampleBar }
import ./views/figures { Figures }
import ./views/graph { Graph }
import ./views/ranking_table { RankingTable }
import ./views/verdict { Verdict }

// The page can be served from any folder.
const config = site.Config { base: "./" }

view Page() {
  <div class="page dark" on.beforeinput={aim.keep_undo_at_focus(event.handle)}>
    <Masthead/>
    <main>
      <ExampleBar/>
      <CueForm/>
      <div class="results">
        if desk.evidence is some(evidence) and desk.chosen is some(chosen) {
          <section class="panel" aria-label="Diagnosis">
            <Verdict evidence={evidence}/>
            <Figures evidence={evidence} trial={chosen.trial}/>
            <Graph evidence={evidence} trial={chosen.trial}/>
          </section>
          <RankingTable evidence={evidence} chosen={chosen}/>
          <Converter trial={chosen.trial}/>
        } else {
          <StandBy/>
        }
      </div>
    </main>
    <toasts.ToastList/>
  </div>
}

view Masthead() {
  <header class="masthead">
    <h1><span>"Why the Captions"</span>" "<span class="drifting">"Drift"</span></h1>
    <p>
      "On time at the start, seconds out by the end? Two cues are enough to work out the offset, the mismatch and the correction."
    </p>
  </header>
}

view StandBy() {
  live awaited: Text = match desk.sheet.first_gap() {
    _ if not desk.has_several => "The diagnosis appears once all four timecodes are valid."
    some(:early_cue(segment)) =>
      "Enter segment {segment + 1}'s early cue, in the file and in the picture."
    some(:half_a_late_cue(segment)) =>
      "Segment {segment + 1} has half a late cue. Enter it on both sides, or clear it."
    some(:any_late_cue) => "Enter a late cue in at least one segment."
    none => "The diagnosis appears once every timecode is valid."
  }

  <section class="stand-by">
    <h2>"Please stand by"</h2>
    <p>{@awaited}</p>
  </section>
}
