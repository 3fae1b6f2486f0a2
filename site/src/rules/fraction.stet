// Positive fractions, for frame rates and the ratios between them.

// The largest term that one rate divided by another can have is 60,000 × 1001.
pub type Term = Int where 1 <= it <= 60_060_000

// A number of frames, forward or back. No counting has as many as this in a day.
pub type Frames = Int where -6_000_000 <= it <= 6_000_000

pub data Fraction { top: Term, bottom: Term }

// Returns the fraction in its lowest terms, so that equal ratios compare as equal.
pub fn Fraction.reduced(top: Term, bottom: Term) -> Fraction {
  claim result.top * bottom == top * result.bottom

  common = top.gcd(bottom)
  Fraction { top: top / common, bottom: bottom / common }
}

pub fn Fraction.is_one(self) -> Bool { @top == @bottom }

// Multiplies, and rounds to the nearest whole number. A half goes up.
pub fn Fraction.scale(self, count: Frames) -> Int {
  claim -@bottom < 2 * (result * @bottom - count * @top) <= @bottom

  (2 * count * @top + @bottom).floor_div(2 * @bottom)
}

pub fn Fraction.write(self) -> Text {
  if @bottom == 1 { "{@top}" } else { "{@top}/{@bottom}" }
}

pub proof fn scaling_keeps_order(fraction: Fraction, a: Frames, b: Frames) {
  claim if a <= b { fraction.scale(a) <= fraction.scale(b) }
}
