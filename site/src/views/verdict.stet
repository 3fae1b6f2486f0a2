// The answer, in a sentence.
import ../desk
import ../rules/evidence { Evidence }
import ../rules/pace { all_share_a_pace }
import ../rules/ranking { Finding }
import ../rules/trial { Trial }
import ../words/amounts
import ../words/explanations
import ./cue_form { AddSegment }

pub view Verdict(evidence: Evidence) {
  <div class="verdict" role="status">
    match desk.fitting {
      [] => <NothingFits/>
      [only] => <OneFits finding={only}/>
      else => <SeveralFit evidence={evidence}/>
    }
  </div>
}

view OneFits(finding: Finding) {
  live rivals = desk.findings.filter(it => not it.trial.fits)

  <p class="status success">"One correction fits"</p>
  <h2 class="headline">{explanations.headline(finding.trial.explanation)}</h2>
  <p class="story">
    {explanations.story(finding.trial)}
    if not finding.twins.is_empty() { " {explanations.twins(finding.twins)}" }

    // A narrow win is only as good as the captioner's eye, so they're told how narrow it was.
    if @rivals.map(it => it.trial.worst.miss.abs()).min() is some(miss) {
      " The nearest rival misses by {amounts.frames(miss)}."
    }
  </p>
}

view SeveralFit(evidence: Evidence) {
  live count = desk.fitting.sum(finding => 1 + finding.twins.size)
  live trials = desk.fitting.map(finding => finding.trial)

  <p class="status warning">
    if all_share_a_pace(@trials) { "The cues can't settle the rates" } else { "Too close to call" }
  </p>
  <h2 class="headline">
    "{@count} explanations fit, and call for {desk.fitting.size} corrections."
  </h2>
  <p class="story">
    {explanations.advice(@trials, evidence)}
    " All that fit are ranked below."
  </p>
}

view NothingFits() {
  // If there's a break, it's likeliest to be where the nearest miss is largest.
  live segment = desk.findings.first()?.trial.worst.segment else 0
  live cues = if desk.has_several { "segment {@segment + 1}'s cues" } else { "the cues" }

  <p class="status danger">"Nothing fits"</p>
  <h2 class="headline">"None of the rates that were tried explains this."</h2>
  <p class="story">
    "Check the timecodes and the rates, or allow a larger miss. If they're right, there may be a break or a cut between {@cues}. Add a segment that starts with the first cue after it, and move the late cue to that segment."
  </p>
  <AddSegment after={@segment}>"Add a segment"</AddSegment>
}

// Goes above anything that's worked out from an explanation, unless that's the only one that fits.
pub view Caveat(trial: Trial) {
  live name = explanations.name(trial.explanation)

  if not trial.fits {
    <p class="caveat alert danger">
      "Using {@name}, which is ruled out. It puts the late cue {explanations.largest_miss(trial)}."
    </p>
  } else if desk.fitting.size > 1 {
    <p class="caveat alert warning">
      "Using {@name}, which is one of {desk.fitting.size} corrections that fit."
    </p>
  }
}
