import site
import widgets/toasts
import ./desk
import ./views/converter { Converter }
import ./views/cue_form { CueForm }
import ./views/example_bar { ExampleBar }
import ./views/graph { Graph }
import ./views/ranking_table { RankingTable }
import ./views/verdict { Figures, Verdict }

// The page can be served from any folder.
const config = site.Config { base: "./" }

view Page() {
  <div class="page dark">
    <Masthead/>
    <main>
      <ExampleBar/>
      <CueForm/>
      <div class="results">
        if desk.evidence is some(evidence) and desk.chosen is some(chosen) {
          <section class="panel" aria-label="Diagnosis">
            <Verdict evidence={evidence}/>
            <Figures evidence={evidence} trial={chosen.trial}/>
            <Graph evidence={evidence} trial={chosen.trial}/>
          </section>
          <RankingTable evidence={evidence} chosen={chosen}/>
          <Converter trial={chosen.trial}/>
        } else {
          <StandBy/>
        }
      </div>
    </main>
    <toasts.ToastList/>
  </div>
}

view Masthead() {
  <header class="masthead">
    <h1><span>"Why the Captions"</span>" "<span class="drifting">"Drift"</span></h1>
    <p>
      "On time at the start, seconds out by the end? Two cues are enough to work out the offset, the mismatch and the correction."
    </p>
  </header>
}

view StandBy() {
  <section class="stand-by">
    <h2>"Please stand by"</h2>
    <p>"The diagnosis appears once all four timecodes are valid."</p>
  </section>
}
