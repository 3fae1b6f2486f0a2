// Where the explanations that fit would put one cue.
import ./ranking { Finding }

// `label` is none for those whose file has no such cue. `places` count from 1, as the ranking's do.
pub data Answer { label: Text?, places: List<Int> }

pub fn answers_for(cue: Str, findings: [Finding]) -> List<Answer> {
  var places = Map<Text?, List<Int>>()
  for i, finding in findings {
    picture = finding.trial.explanation.picture.counting
    label = finding.trial.place(cue)?.moved.map(moved => picture.write(moved.label))
    places.get_or_insert(label, []).push(i + 1)
  }

  places.map((label, found) => Answer { label, places: found })
}
