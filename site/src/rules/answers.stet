// Where the explanations that fit would put one cue.
import ./lookup { place_cue }
import ./ranking { Finding }
import ./trial { Trial }

pub type Landing = at(Text) | cut | no_such_cue

// `places` count from 1, as the ranking's do.
pub data Answer { landing: Landing, places: List<Int> }

pub fn answers_for(cue: Str, findings: [Finding]) -> List<Answer> {
  var places = Map<Landing, List<Int>>()
  for i, finding in findings {
    places.get_or_insert(landing_of(cue, finding.trial), []).push(i + 1)
  }

  places.map((landing, found) => Answer { landing, places: found })
}

fn landing_of(cue: Str, trial: Trial) -> Landing {
  placed = place_cue(cue, trial) else return :no_such_cue
  moved = placed.moved else return :cut
  :at(trial.explanation.picture.counting.write(moved.label))
}
