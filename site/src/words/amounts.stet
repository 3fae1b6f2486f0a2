// Puts numbers of frames and lengths of time into words.
import ../rules/rate { Rate }

pub fn frames(count: Int) -> Text { count.with_noun("frame", "frames") }

pub fn miss(count: Int) -> Text {
  if count == 0 { "exact" } else { "{frames(count.abs())} {direction(count)}" }
}

pub fn lateness(count: Int, rate: Rate) -> Text {
  if count == 0 { "on time" } else { "{length(count, rate)} {direction(count)}" }
}

pub fn drift(count: Int, rate: Rate) -> Text {
  if count == 0 { return "none" }
  "{length(count, rate)} {if count < 0 { "earlier" } else { "later" }}"
}

pub fn added(count: Int, rate: Rate) -> Text {
  if count == 0 { return "nothing" }
  "{frames(count.abs())} ({length(count, rate)}) {if count < 0 { "cut" } else { "added" }}"
}

fn direction(count: Int) -> Text {
  if count < 0 { "early" } else { "late" }
}

// From a minute up, this is rounded to the second.
fn length(count: Int, rate: Rate) -> Text {
  thousandths = rate.milliseconds(count.abs())
  if thousandths >= 60_000 { return seconds((thousandths + 500) / 1000) }
  "{thousandths / 1000}.{(thousandths % 1000).zero_pad(3)} s"
}

pub fn seconds(total: Int) -> Text {
  if total == 0 { return "0 s" }
  parts = [(total / 3600, "h"), (total / 60 % 60, "min"), (total % 60, "s")]
  parts.filter(((count, _)) => count > 0).map(((count, unit)) => "{count} {unit}").join(" ")
}

expect [0, 1, -4399].map(count => miss(count)) == ["exact", "1 frame late", "4,399 frames early"]
expect [0, 59, 3600, 3725].map(total => seconds(total)) == ["0 s", "59 s", "1 h", "1 h 2 min 5 s"]
expect lateness(-1, :fps_25) == "0.040 s early"
expect drift(2999, :fps_25) == "2 min later"

expect [0, 1, -25].map(count => added(count, :fps_25))
  == ["nothing", "1 frame (0.040 s) added", "25 frames (1.000 s) cut"]
