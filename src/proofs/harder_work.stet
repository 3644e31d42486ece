// Why costs can be added and compared with the easier rate's denominator left until last.
part of blame

import ../ratios { Ratio }

proof fn keeps_the_harder(loads: [Load], easier_rate: Ratio) {
  claim values_of(loads.filter(load => load.value().is_harder_than(easier_rate)))
    == blame_rules.harder_among(values_of(loads), easier_rate)

  if loads.size > 0 { keeps_the_harder(loads[..loads.size - 1], easier_rate) }
}

spec fn is_scaled_cost(scaled: Ratio, work: Work, easier_rate: Ratio) -> Bool {
  scaled.times(Ratio(1, easier_rate.bottom)) == work.cost(easier_rate)
}

proof fn scaled_costs_keep_order(x: Ratio, y: Ratio, a: Work, b: Work, easier_rate: Ratio) {
  require is_scaled_cost(x, a, easier_rate), is_scaled_cost(y, b, easier_rate)
  claim x.is_below(y) == a.cost(easier_rate).is_below(b.cost(easier_rate))

  ratios.times_keeps_order(x, y, Ratio(1, easier_rate.bottom))
}
