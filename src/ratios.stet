// The rational numbers that claims are written in. None of this is built into the program.

// It has no limit on its size, and isn't kept in lowest terms, so compare two with `equals`.
pub spec data Ratio { top: Int, bottom: Int } where bottom > 0

pub spec fn Ratio.new(top: Int, bottom: Int) -> Ratio {
  require bottom > 0

  Ratio { top, bottom }
}

pub spec fn Ratio.equals(self, other: Ratio) -> Bool { @top * other.bottom == other.top * @bottom }
pub spec fn Ratio.is_below(self, other: Ratio) -> Bool { @top * other.bottom < other.top * @bottom }
pub spec fn Ratio.is_at_most(self, other: Ratio) -> Bool { not other.is_below(self) }

pub spec fn Ratio.plus(self, other: Ratio) -> Ratio {
  Ratio(@top * other.bottom + other.top * @bottom, @bottom * other.bottom)
}

pub spec fn Ratio.minus(self, other: Ratio) -> Ratio {
  Ratio(@top * other.bottom - other.top * @bottom, @bottom * other.bottom)
}

pub spec fn Ratio.times(self, other: Ratio) -> Ratio {
  Ratio(@top * other.top, @bottom * other.bottom)
}

pub spec fn Ratio.per(self, pieces: Int) -> Ratio {
  require pieces > 0

  Ratio(@top, @bottom * pieces)
}

pub spec fn Ratio.over(self, divisor: Ratio) -> Ratio {
  require divisor.top > 0

  Ratio(@top * divisor.bottom, @bottom * divisor.top)
}

pub proof fn order_is_transitive(a: Ratio, b: Ratio, c: Ratio) {
  claim if a.is_at_most(b) and b.is_below(c) { a.is_below(c) }
  claim if a.is_below(b) and b.is_at_most(c) { a.is_below(c) }
}

pub proof fn at_most_carries(a: Ratio, b: Ratio, c: Ratio) {
  require a.is_at_most(b), b.is_at_most(c)
  claim a.is_at_most(c)

  order_is_transitive(b, c, a)
}

pub proof fn plus_keeps_order(a: Ratio, b: Ratio, c: Ratio, d: Ratio) {
  require a.is_at_most(b), c.is_at_most(d)
  claim a.plus(c).is_at_most(b.plus(d))
}

pub proof fn minus_keeps_order(a: Ratio, b: Ratio, c: Ratio, d: Ratio) {
  require a.is_at_most(b), d.is_at_most(c)
  claim a.minus(c).is_at_most(b.minus(d))

  plus_keeps_order(a, b, Ratio(-c.top, c.bottom), Ratio(-d.top, d.bottom))
}

// This is easier to check than `equals`, which multiplies two long expressions together.
pub proof fn same_when_scaled(a: Ratio, m: Int, b: Ratio, n: Int) {
  require m > 0, a.top * m == b.top * n, a.bottom * m == b.bottom * n
  claim a.equals(b)
}

pub proof fn times_keeps_order(a: Ratio, b: Ratio, factor: Ratio) {
  require factor.top > 0
  claim a.times(factor).is_below(b.times(factor)) == a.is_below(b)

  scaling_keeps_order(a.top * b.bottom, b.top * a.bottom, factor.top * factor.bottom)
}

proof fn scaling_keeps_order(a: Int, b: Int, factor: Int) {
  require factor > 0
  claim (a * factor < b * factor) == (a < b)
}
