// Puts numbers of frames and lengths of time into words.

pub fn frames(count: Int) -> Text { count.with_noun("frame", "frames") }

pub fn miss(count: Int) -> Text {
  if count == 0 { "exact" } else { "{frames(count.abs())} {direction(count)}" }
}

fn direction(count: Int) -> Text {
  if count < 0 { "early" } else { "late" }
}

expect [0, 1, -4399].map(count => miss(count)) == ["exact", "1 frame late", "4,399 frames early"]
