// The explanations, best first.
import fields
import extra/data_table { Query, column }
import ../desk
import ../rules/evidence { Evidence }
import ../rules/plot { places_to_draw }
import ../rules/ranking { Finding }
import ../words/explanations

// Everything that fits or is on the graph is always listed, and so are this many of the nearest
// misses.
const near_misses = 3

// A row of the table stands for the finding in this place of the ranking, counting from 1.
data Row { place: Int }
Row is fields.Fields

pub view RankingTable(evidence: Evidence, chosen: Finding) {
  var shows_all = false

  live drawn = places_to_draw(desk.findings, chosen.trial)
  live all_rows = List.filled_by(desk.findings.size, i => Row { place: i + 1 })
  live main_rows =
    @all_rows.filter(row => row.place <= desk.fitting.size + near_misses or @drawn.has(row.place))
  live rows = if @shows_all { @all_rows } else { @main_rows }

  live columns = [
    column("explanation", "Explanation (file → picture)", cell_class: "wrap", has_data: false),
    column("predicted", "Puts the late cue at", has_data: false),
    column("miss", if desk.has_several { "Largest miss" } else { "Miss" }, has_data: false),
    column("result", "Result", has_data: false),
  ]

  live table =
    data_table.table(@rows, row => "{row.place}", @columns, Query { page_size: max(@rows.size, 1) })

  <section class="ranking panel">
    <hgroup>
      <h2>"The explanations, ranked"</h2>
      <p>
        if desk.has_several {
          "Each is lined up at every early cue, and judged by the late cue that it misses most."
        } else {
          "Each is lined up at the early cue and tested at the late one."
        }
        " Those that fit come first. After that, each frame missed and each assumption counts one against it. Choose any to see it at work."
      </p>
    </hgroup>
    <data_table.Table table={@table} label="Explanations">
      view cell(row, field) {
        finding = desk.findings.get(row.place - 1) else return
        trial = finding.trial
        match field {
          "explanation" => <Choice
            place={row.place}
            finding={finding}
            evidence={evidence}
            is_chosen={finding == chosen}
          />
          "predicted" => <span class="predicted timecode of-picture">
            {trial.explanation.picture.counting.write(trial.worst.predicted)}
          </span>
          "miss" => <span class="miss">{explanations.largest_miss(trial)}</span>
          else => <span class="badge" class.success={trial.fits}>
            if trial.fits { "Fits" } else { "Ruled out" }
          </span>
        }
      }
    </data_table.Table>
    if @all_rows.size > @main_rows.size {
      <button class="small" aria-expanded={@shows_all} on.click={@shows_all = not @shows_all}>
        if @shows_all { "Show fewer" } else { "Show all that were ruled out" }
      </button>
    }
    for sentence in explanations.untried(evidence) { <p class="untried muted">{sentence}</p> }
  </section>
}

view Choice(place: Int, finding: Finding, evidence: Evidence, is_chosen: Bool) {
  live explanation = finding.trial.explanation
  live assumed = evidence.assumptions(@explanation).map(it => it.words).join(", ")

  <label class="choice">
    <input
      type="radio"
      name="explanation"
      aria-label={explanations.name(@explanation)}
      checked={is_chosen}
      on.change={desk.pick(place)}
    />
    <span>
      <span class="name">
        <span class="place muted">"No. {place} "</span>
        <b>"{explanations.rates(@explanation)}"</b>
        ", {explanations.cause(@explanation)}"
      </span>
      if not @assumed.is_empty() { <small class="assumed">"Assumes {@assumed}."</small> }
      if explanations.larger_allowance(finding.trial, evidence) is some(note) {
        <small class="allowance">{note}</small>
      }
      if not finding.twins.is_empty() {
        <small class="twins">{explanations.twins(finding.twins)}</small>
      }
    </span>
  </label>
}
