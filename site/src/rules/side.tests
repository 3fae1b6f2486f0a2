import ./entry { Refusal }
import ./helpers { at }

// The places of the cues that get a complaint. A dash stands for a blank.
fn refused(cues: Str) -> List<(Int, Refusal)> {
  var found = List<(Int, Refusal)>()
  for i, entry in Side { texts: cues.split(' ').list().map(it => it.replace("-", "")) }.entries() {
    if entry is :refused(refusal) and refusal != :blank { found.push((i, refusal)) }
  }

  found
}

test "each cue has to come after the one before it, past any blank" {
  expect refused("23:50:00:00 23:58:00:00 00:02:00:00 - 00:02:00:01").is_empty()
  expect refused("01:00:00:00 01:10:00:00 01:10:00:00") == [(2, Refusal.out_of_sequence)]
  expect refused("01:00:00:00 - 01:20:00:00 - 01:19:00:00") == [(4, Refusal.out_of_sequence)]
}

test "each cue has to be less than 12 hours after the first" {
  expect refused("01:00:00:00 07:00:00:00 12:59:59:00").is_empty()
  expect refused("01:00:00:00 07:00:00:00 13:00:00:00") == [(2, Refusal.out_of_sequence)]
}

test "a cue that's typed an hour late doesn't bring a complaint about all that follow" {
  expect refused("01:00:00:00 02:10:00:00 01:20:00:00 01:30:00:00 01:40:00:00")
    == [(2, Refusal.out_of_sequence)]
}

test "a high frame in any segment shows that a semicolon means 59.94" {
  expect refused("01:01:00;02 01:10:00;00 01:20:00;29").is_empty()
  expect refused("01:01:00;02 01:10:00;00 01:20:00;30")
    == [(0, Refusal.skipped(at("01:01:00;02"), :by_60_drop, true))]
}
