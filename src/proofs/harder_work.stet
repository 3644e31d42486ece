// Why costs can be added and compared with the easier rate's denominator left until last.
part of blame

import ../blame_rules { harder_among }
import ../ratios { Ratio, at_most_carries, same_when_scaled }

proof fn adds_a_cost(
  total: Ratio,
  share: Ratio,
  faults: Ratio,
  extra: Ratio,
  rate: Ratio,
  instead: Ratio,
) {
  spec before = faults.minus(share.times(instead))
  spec after = faults.plus(extra.times(rate)).minus(share.plus(extra).times(instead))
  spec cost = extra.times(rate.minus(instead))

  require before.equals(total)

  claim after.equals(total.plus(cost))

  same_when_scaled(after, instead.bottom, before.plus(cost), extra.bottom)
  ratios.plus_keeps_order(before, total, cost, cost)
  ratios.plus_keeps_order(total, before, cost, cost)
  at_most_carries(after, before.plus(cost), total.plus(cost))
  at_most_carries(total.plus(cost), before.plus(cost), after)
}

proof fn keeps_the_harder(loads: [Load], instead: Ratio) {
  claim values_of(loads.filter(load => load.value().is_harder_than(instead)))
    == harder_among(values_of(loads), instead)

  if loads.size > 0 { keeps_the_harder(loads[..loads.size - 1], instead) }
}

spec fn is_scaled_cost(scaled: Ratio, work: Work, instead: Ratio) -> Bool {
  scaled.times(Ratio(1, instead.bottom)) == work.cost(instead)
}

proof fn scaled_costs_keep_order(x: Ratio, y: Ratio, a: Work, b: Work, instead: Ratio) {
  require is_scaled_cost(x, a, instead), is_scaled_cost(y, b, instead)
  claim x.is_below(y) == a.cost(instead).is_below(b.cost(instead))

  ratios.times_keeps_order(x, y, Ratio(1, instead.bottom))
}
