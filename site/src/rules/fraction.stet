// Positive fractions, for frame rates and the ratios between them.

// The largest term that one rate divided by another can have is 60,000 × 1001.
pub type Term = Int where 1 <= it <= 60_060_000

// A number of frames, forward or back. No counting has as many as this in a day.
pub type Frames = Int where -6_000_000 <= it <= 6_000_000

pub data Fraction { top: Term, bottom: Term }

// Returns the fraction in its lowest terms, so that equal ratios compare as equal.
pub fn Fraction.reduced(top: Term, bottom: Term) -> Fraction {
  claim result.top * bottom == top * result.bottom

  common = top.gcd(bottom)
  Fraction { top: top / common, bottom: bottom / common }
}

pub fn Fraction.is_one(self) -> Bool { @top == @bottom }

pub fn Fraction.inverse(self) -> Fraction { Fraction { top: @bottom, bottom: @top } }

// Multiplies, and rounds to the nearest whole number. A half goes up.
pub fn Fraction.scale(self, count: Frames) -> Int {
  claim -@bottom < 2 * (result * @bottom - count * @top) <= @bottom

  (2 * count * @top + @bottom).floor_div(2 * @bottom)
}

pub fn Fraction.write(self) -> Text {
  if @bottom == 1 { "{@top}" } else { "{@top}/{@bottom}" }
}

pub proof fn scaling_keeps_order(fraction: Fraction, a: Frames, b: Frames) {
  claim if a <= b { fraction.scale(a) <= fraction.scale(b) }
}

// A count that's out by less than one scales to a number that's out by no more than one does.
pub proof fn error_scales(fraction: Fraction, count: Frames, exact: Frames) {
  require (count * fraction.top - exact * fraction.bottom).abs() < fraction.top
  claim (fraction.scale(count) - exact).abs() <= fraction.scale(1)
}

// Whether the fraction has the value top / bottom.
pub spec fn Fraction.equals(self, top: Int, bottom: Int) -> Bool { @top * bottom == top * @bottom }

pub proof fn equal_values_chain(fraction: Fraction, a: Int, b: Int, c: Int, d: Int) {
  require b > 0 and fraction.equals(a, b) and a * d == c * b
  claim fraction.equals(c, d)
}

// A fraction has only one form in its lowest terms.
pub proof fn equal_values_reduce_alike(a: Term, b: Term, c: Term, d: Term) {
  require a * d == c * b
  claim Fraction.reduced(a, b) == Fraction.reduced(c, d)

  common_factor_scales(a, b, d)
  common_factor_scales(c, d, b)
  (g, h) = (a.gcd(b), c.gcd(d))
  prove g * d == h * b
  prove b == b / g * g and d == d / h * h
  prove b / g == d / h
  (first, second) = (Fraction.reduced(a, b), Fraction.reduced(c, d))
  equal_values_chain(first, a, b, c, d)
  prove first.top * d == second.top * d
}

proof fn common_factor_scales(a: Term, b: Term, times: Term) {
  claim (a * times).gcd(b * times) == a.gcd(b) * times

  (small, large) = (a.gcd(b), (a * times).gcd(b * times))
  factor = large / (small * times) * small
  prove large == factor * times and factor >= small
  divides_when_scaled(a, factor, times)
  divides_when_scaled(b, factor, times)
}

proof fn divides_when_scaled(number: Int, factor: Int, times: Int) {
  require number > 0 and factor > 0 and times > 0
  claim (number * times % (factor * times) == 0) == (number % factor == 0)
}
