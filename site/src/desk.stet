// The page's state. Only what the captioner has typed or chosen is kept, and the rest follows.
import ./rules/ranking { Finding, gather, rank }
import ./rules/sheet { Sheet }

pub var sheet = Sheet {}

pub live evidence = @sheet.evidence()

pub live findings: List<Finding> = if @evidence is some(evidence) {
  gather(rank(evidence))
} else {
  []
}

pub live fitting = @findings.filter(finding => finding.trial.fits)

pub fn fill_in(changed: Sheet) { @sheet = changed }
