// Exact fractions. With floats, two lines that tie could be put in order by a rounding error, and
// then be reported as a reversal.
import big { Integer }
import ./ratios { Ratio }

// It isn't kept in lowest terms, so compare two with `is_below`.
pub type Fraction { pub readonly top: Integer, pub readonly bottom: Integer }
  claim @bottom.value() > 0

pub spec fn Fraction.value(self) -> Ratio { Ratio(@top.value(), @bottom.value()) }

pub spec fn Fraction.sign(self) -> Int {
  if @top.value() > 0 { 1 } else if @top.value() == 0 { 0 } else { -1 }
}

pub fn Fraction.new(top: Int, bottom: Int) -> Fraction {
  require bottom > 0
  claim result.value() == Ratio(top, bottom)

  Fraction { top: Integer.from_int(top), bottom: Integer.from_int(bottom) }
}

pub fn Fraction.plus(self, other: Fraction) -> Fraction {
  claim if @sign() >= 0 and other.sign() >= 0 { result.sign() == max(@sign(), other.sign()) }
  claim result.value() == @value().plus(other.value())

  top = @top.mul(other.bottom).add(other.top.mul(@bottom))
  Fraction { top, bottom: @bottom.mul(other.bottom) }
}

pub fn Fraction.minus(self, other: Fraction) -> Fraction {
  claim result.value() == @value().minus(other.value())

  @plus(Fraction { top: other.top.neg(), bottom: other.bottom })
}

// The difference, times the denominator of `other`.
pub fn Fraction.scaled_minus(self, other: Fraction) -> Fraction {
  claim result.value() == Ratio(@value().minus(other.value()).top, @bottom.value())

  Fraction { top: @top.mul(other.bottom).sub(other.top.mul(@bottom)), bottom: @bottom }
}

pub fn Fraction.times(self, other: Fraction) -> Fraction {
  claim if @sign() >= 0 and other.sign() >= 0 { result.sign() == min(@sign(), other.sign()) }
  claim result.value() == @value().times(other.value())

  Fraction { top: @top.mul(other.top), bottom: @bottom.mul(other.bottom) }
}

pub fn Fraction.per(self, pieces: Int) -> Fraction {
  require pieces > 0
  claim result.value() == @value().per(pieces)

  Fraction { top: @top, bottom: @bottom.mul_int(pieces) }
}

// Returns none unless the divisor is above zero.
pub fn Fraction.over(self, divisor: Fraction) -> Fraction? {
  claim (result is none) == (divisor.sign() <= 0)
  claim if result is some(quotient) { quotient.value() == @value().over(divisor.value()) }

  if not divisor.is_positive() { return none }
  @times(Fraction { top: divisor.bottom, bottom: divisor.top })
}

pub fn Fraction.is_positive(self) -> Bool { @top.sign() > 0 }

pub fn Fraction.is_below(self, other: Fraction) -> Bool {
  claim result == @value().is_below(other.value())

  @top.mul(other.bottom).compare(other.top.mul(@bottom)) < 0
}

pub spec fn is_rounded_from(float: F64, exact: Ratio) -> Bool {
  any it: Fraction {
    it.value() == exact and identical(it.top.divide_to_float(it.bottom), some(float))
  }
}

pub fn Fraction.to_float(self) -> F64 {
  claim is_rounded_from(result, @value())

  @top.divide_to_float(@bottom) else panic("a rate fits in a float")
}

// Each product of each reversed pair has a score, and comparing two multiplies by their
// denominators. So those mustn't grow with the workshop. This has room for four Ints multiplied.
pub type Score = Fraction where it.bottom.magnitude.bit_length() <= 256

// Returns the position of the first of the highest scores, or none if no score is above zero.
pub fn find_greatest(scores: [Score]) -> Int? {
  claim is_greatest(result, scores)

  var best: Int? = none, best_score = Fraction(0, 1)
  for at, score in scores {
    invariant is_greatest(best, scores[..at])
    invariant best_score.value() == if best is some(it) { scores[it].value() } else { Ratio(0, 1) }

    if best_score.is_below(score) { (best, best_score) = (at, score) }
  }

  best
}

spec fn is_greatest(found: Int?, scores: [Score]) -> Bool {
  at = found else return every score in scores { score.sign() <= 0 }
  scores.get(at) is some(best)
    and best.sign() > 0
    and every score in scores { score.value().is_at_most(best.value()) }
}
