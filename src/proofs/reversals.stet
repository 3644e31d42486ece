// Why costs can be compared with their common denominator left out.
part of reversals

import ../ratios { Ratio }

spec fn is_scaled_cost(scaled: Ratio, work: Work, instead: Ratio) -> Bool {
  scaled.times(Ratio(1, instead.bottom)) == work.cost(instead)
}

proof fn scaled_costs_keep_order(x: Ratio, y: Ratio, a: Work, b: Work, instead: Ratio) {
  require is_scaled_cost(x, a, instead), is_scaled_cost(y, b, instead)
  claim x.is_below(y) == a.cost(instead).is_below(b.cost(instead))

  ratios.times_keeps_order(x, y, Ratio(1, instead.bottom))
}
